# Notes

## Rules that must always hold
1. Every drip, even a splash or a double, sounds at the time that I noted. Finding a beat never
   moves one.
2. Every drip, even a splash or a double, is in the chart exactly once, on a subdivision or marked as
   stray.
3. A drip that's shown on a subdivision really fell close to it, and a stray really didn't.
4. Every full bar has the same number of beats: two, three or four.
5. When two meters score nearly alike, I'm told of both.
6. The bass and chords keep to the drips' beat as it drifts.
7. My list of drips is never overwritten, by any output, however I feed it in.
8. A list that could be just times with decimal commas is never read as times and strengths, within
   the limit that README.md gives.
9. Splashes, with `--splash`, and faint drips within 37.5 ms of stronger ones that carry the pulse,
   never change the tempos weighed or the meter. Nor does a splash ever move a beat.
10. Played by its own tempo map, every note and bar line in the MIDI file is within a millisecond of
    its time in the WAV, however long the piece.
11. Every drip has exactly one note in the MIDI file, and sounds in no stem but the drips'.
12. If a run succeeds, every drip that I named with `--downbeat` is on count 1 of a bar.
13. A tap that keeps one tempo apart from its pauses is said to start and end at that tempo, if it
    has enough drips to find that tempo by. README.md gives that limit.

## Other rules

### The list
- If every drip's line could be just a time, a comma in a form such as `1,5E+00` or `+1,5` is refused
  as `1,5` is. Any other bad line is reported before a doubtful comma.

### The pulse
- The pulse that's followed has beats of 0.15 seconds to 10 minutes. A single beat can fall outside
  that, to meet its drip or to fit a pause.
- A beat that a drip was matched to starts exactly with that drip. The first beat may start before 0.
- A tempo is marked down for its distance from 100 bpm, and more steeply if it's fast. So a steady
  tap of over about 200 drips a minute may be heard as subdivisions, though clear accents in threes
  can still make each drip a beat.
- A tempo is listed by its median, with decimals below 10 bpm.
- If the best tempo scores under 1, the report says that there's no clear pulse, and goes on with it.
  A slow pulse scores lower than a quick one, so ten even drips that are 20 to 40 seconds apart
  usually have none, even when their beats are found.
- A hesitation's long beat counts in its own bar's bpm. A gap that also has beats with no drip shares
  the extra time among them. One that's under a tenth of a beat too long is taken as unevenness.
- A double ahead of the first beat starts that beat, or has a beat added before it if it's too early
  for that. One beyond the last beat has a beat added too.
- A beat that's added to reach a splash counts in its own bar's bpm. The band treats it like any
  other, so the ending can come later.

### The tempos that the pulse starts and ends at
- They're measured on stretches, which are the runs of beats between pauses and hesitations. Such a
  pause runs from one drip that the beat was matched to until the next, whereas even a stray ends the
  pause between two phrases. Beats that were added for a double or a splash don't count.
- The pulse starts at the tempo of its first full bar, and ends at that of its last. If the first or
  last stretch has no full bar, its own average is used. But if that stretch is the whole tap, its
  short bars are used.
- A stretch that's under two beats long is passed over, unless none is longer. If every drip is
  alone, both tempos are the best that was weighed.

### The meter and the bars
- The meter comes from the strengths of the drips on the beats, and from beats that have none. Meters
  score from 0 to 100, and a tie goes to threes, then twos.
- The pause between two phrases is given a beat less, or up to two more, so that the later phrase's
  named drips, or else its accents, fall on downbeats. A splash that falls in the pause is charted by
  those new beats, but no other drip changes its subdivision or the grid.
- A double doesn't end a pause or move a bar line, but it counts in choosing the grid, and
  `--downbeat` can name it.
- A `--downbeat` time is rounded to the microsecond, as the list's times are. One that's past the end
  of the list, however far, has no drip near it, so its exit code is 1.
- Only one unusable downbeat is reported: the earliest that has no drip near it, or else the earliest
  that can't begin a bar. Of two that aren't a whole number of bars apart, that's the later one. A bad
  line or too few drips is reported first.

### The chart
- One grid serves the whole piece: halves, or else thirds, quarters or sixths if the drips clearly
  use them. "Close" is 1/12 of a beat for halves and thirds, 1/16 for quarters and 1/24 for sixths.
- Thirds give way to quarters if those hold every drip that thirds do, and those drips' distances
  from them, in seconds, add up to less. So thirds win a tie, or if they hold even one drip that
  quarters don't.
- A drip is printed as `O` if it's over 5% stronger than the average, which counts doubles but not
  splashes.
- Several drips can share a subdivision. The printed chart has room for two in a column, and puts
  the rest on lines below. The SVG stacks drops that would hide one another, and the row grows.

### The music
- The music is in D minor. The bass plays on the downbeat, and on the third beat of four, and chords
  play on the other beats. The last bar has just a held chord with its bass, on its first beat that
  isn't before time 0.
- With eight bars or more, counting a pickup, the bass enters in bar 2 and the chords in bar 3. They
  rest on a beat that starts before 0, and in a pickup or a bar with no drips unless it's the last.
- A drip rings on a note of its bar's chord, and a stronger one is lower and louder. A stray slides
  in pitch. A drip of strength 0 is still heard.

### The files
- The WAV is 16-bit mono at 44.1 kHz.
- Outputs replace any earlier files. But a list that's piped in, or given by `<<<` or `<<`, could be
  from any file, so that run only replaces one that's empty or begins with `RIFF`, `<svg` or `MThd`,
  as the outputs do. With `- < FILE`, neither that file nor a copy of it is replaced.
- Two outputs that name one file, by any path or link, are refused before the drips are parsed. But on
  a disk that ignores case, two new names that differ only in case are noticed only once the outputs
  are saved.
- The MIDI file has 19,200 ticks to a quarter note. A gap that's too long for MIDI to count in one
  step is bridged by empty text events.
- A MIDI note's velocity is 127 times its loudness, so a drip of strength 0 has 32.
- Of the MIDI notes that start together on one track and pitch, the loudest keeps its length.
- If the chart has no downbeat at or after time 0, all of it is in the MIDI file's lead-in. A beat
  that's too long for MIDI is refused even if it's in the lead-in.
