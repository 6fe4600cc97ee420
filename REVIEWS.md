# Reviews

## 2027-01-07, of 254a881

Two bugs, both in what the program says of the pulse. Nothing crashed, and no drip or list was lost.
Below, `waltz` stands for `tmp/main - --wav /dev/null`.

### Bug 1. Drips within 37.5 ms of one another change the tempo and the meter

    for i in $(seq 12); do echo "$i 1"; echo "$i.02 0.2"; done | waltz

That's one drip a second, each with a faint one 20 ms later.

- **Right:** 60 bpm, in "threes, but twos and fours score nearly alike", as without the faint drips or
  with `--splash 0.03`. NOTES.md says, "Even without `--splash`, several drips within 37.5 ms of one
  another don't upset the pulse."
- **Seen:** "The pulse starts at 120 bpm and ends at 120. The beats group in twos.", with a score of
  100, no rival and no warning. Every second beat has no drip. A tap with 3 seconds between drips
  doubles too.

The same rule fails in two more ways:
- A tap in fours at 150 bpm, with each drip tripled 18 ms apart, becomes "no clear pulse", at about
  75 bpm in twos. With `k<1` it's 150 bpm in fours.

      awk 'BEGIN{for(i=0;i<24;i++)for(k=0;k<3;k++)print 1+i*.4+k*.018, i%4?(i%2?.5:.7):1}' | waltz

- `cat examples/slowing-tap.txt examples/slowing-tap.txt | waltz` says "There's no clear pulse". The
  tempo's score falls from 3.5 to 0.9.

### Bug 2. A steady tap is said to speed up or slow down if a pause is near either end

    { seq 1 0.5 6.5; echo 9.5; } | waltz

Every drip is exactly on a beat of 120 bpm, and the last comes after a pause.

- **Right:** "The pulse starts at 120 bpm and ends at 120." No drip suggests another tempo, and the
  chart's own last bar says 120. NOTES.md lets a pause's beats be stretched to fit, but not stand for
  the tap's tempo. A last late drip is an ordinary end for a tap that's being turned off.
- **Seen:** "The pulse starts at 120 bpm and ends at 144", or 96 with `--meter 2` or `--meter 4`.

It also happens at the start, and through `--downbeat`:
- `{ echo 1; seq 4 0.5 9.5; } | waltz --meter 4` "starts at 153 bpm".
- `{ seq 1 0.5 6.5; seq 9.5 0.5 10.5; } | waltz` ends at 120, but with `--downbeat 10.5` at 111.

### For the owner to decide
1. **Should one faint drip undo a pause?** `{ seq 1 0.5 6.5; seq 11.5 0.5 15; }` takes `--downbeat 1
   --downbeat 12`. Add the line `9 0.1`, and it's refused, since neither half of the silence is six
   beats. So is `{ seq 1 0.5 6.5; echo 9.48 0.1; seq 9.5 0.5 15; }` with `--downbeat 1 --downbeat 9.5`,
   where the extra drip is only 20 ms early and is on the named drip's own beat.
2. **Should times with a comma for thousands be refused?** In a column that runs `999.5`, `1,000.0`,
   `1,000.5`, every drip from 1,000 seconds on sounds at 1 second, with no warning. README.md names
   only `1.000,5` and `time, in seconds`. Those move drips silently too, as you've accepted.
3. **Should a heading with another unit be refused?** Under `time (ms),strength`, `500,9` is a drip at
   500 seconds.
4. **Should a failed save leave the other outputs alone?** `--midi m.mid --svg missing/x.svg` exits 2
   after saving the MIDI file and the WAV, so the files that are left can be from different runs.
5. **Should README.md give a limit for smooth slowing?** Taps whose beats grow by 10% each were
   followed. At 15% none was, though the report does say that there's no clear pulse.
6. **Is a tap that's doubled by a few strays acceptable?** With even drips 1.5 or 3 seconds apart, and a
   faint stray in one beat in seven, up to 3 lists in 10 came out at twice the tempo, with no warning.
7. **Should a sudden jump get a warning?** As README.md says, a waltz that jumps from 120 to 67 bpm has
   its first half heard as subdivisions. So it "starts at 60 bpm and ends at 67", as if it sped up.
8. **Which is right of a fast waltz?** NOTES.md says that over about 200 drips a minute are heard as
   subdivisions, even in threes. 36 drips at 240 a minute, of strengths 1, 0.4 and 0.4, are heard as
   beats, which seems the better answer.

### What else was tried, and held
- 5,796 random lists, with pauses, doubles, strays, `--meter` and `--splash`, each with up to three of
  its on-beat drips named in turn. Every drip was in the SVG once, and in the MIDI file within a
  millisecond by a separate player. Every named drip was on count 1.
- About 1,100 taps with known beats: 10 to 190 bpm, in every meter, slowing, and with pauses of 6 to
  600 beats. Apart from item 5, the only misses were fours at 150 bpm or more, heard as twos at half that.
- On one example, each drip's click is on its sample, and the stems add up to the mix. The SVG's
  longest headline fits in a browser. Nothing was listened to, and no editor was tried.
- Odd `--downbeat` values, line endings, headings and extreme strengths. Folders and devices as
  outputs, and the program's own outputs as input.
- 400,000 drips over 13 hours with `--midi` took 79 seconds, and 100,000 drips at one time took 20.
