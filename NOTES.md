# Notes

## Open questions
- SPEC.md gives no input format. A line holds a time in seconds and a strength.
- SPEC.md doesn't say how close "nearly alike" is. Meters score from 0 to 100, and any that is
  within 8 points of the best is reported with it.

## Rules that must always hold
1. Every drip sounds at the time that I noted. Finding a beat never moves one.
2. Every drip is in the chart exactly once, on a subdivision or marked as stray.
3. A drip that's shown on a subdivision really fell close to it, and a stray really didn't.
4. Every full bar has the same number of beats: two, three or four.
5. When two meters score nearly alike, I'm told of both.
6. The bass and chords keep to the drips' beat as it drifts.
7. My list of drips is never overwritten.
