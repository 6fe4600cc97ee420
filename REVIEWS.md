# Reviews

## 2027-01-07, of 254a881

Two bugs, both in what the program says of the pulse. Nothing crashed, and no drip or list was lost.
Below, `waltz` stands for `tmp/main - --wav /dev/null`.

### Bug 1. Drips within 37.5 ms of one another change the tempo and the meter

    for i in $(seq 12); do echo "$i 1"; echo "$i.02 0.2"; done | waltz

That's one drip a second, each with a faint one 20 ms later.

- **Right:** 60 bpm, in "threes, but twos and fours score nearly alike", as without the faint drips or
  with `--splash 0.03`. NOTES.md says, "Even without `--splash`, several drips within 37.5 ms of one
  another don't upset the pulse."
- **Seen:** "The pulse starts at 120 bpm and ends at 120. The beats group in twos.", with a score of
  100, no rival and no warning. Every second beat has no drip. A tap with 3 seconds between drips
  doubles too.

The same rule fails in two more ways:
- A tap in fours at 150 bpm, with each drip tripled 18 ms apart, becomes "no clear pulse", at about
  75 bpm in twos. With `k<1` it's 150 bpm in fours.

      awk 'BEGIN{for(i=0;i<24;i++)for(k=0;k<3;k++)print 1+i*.4+k*.018, i%4?(i%2?.5:.7):1}' | waltz

- `cat examples/slowing-tap.txt examples/slowing-tap.txt | waltz` says "There's no clear pulse". The
  tempo's score falls from 3.5 to 0.9.

### Bug 2. A steady tap is said to speed up or slow down if a pause is near either end

    { seq 1 0.5 6.5; echo 9.5; } | waltz

Every drip is exactly on a beat of 120 bpm, and the last comes after a pause.

- **Right:** "The pulse starts at 120 bpm and ends at 120." No drip suggests another tempo, and the
  chart's own last bar says 120. NOTES.md lets a pause's beats be stretched to fit, but not stand for
  the tap's tempo. A last late drip is an ordinary end for a tap that's being turned off.
- **Seen:** "The pulse starts at 120 bpm and ends at 144", or 96 with `--meter 2` or `--meter 4`.

It also happens at the start, and through `--downbeat`:
- `{ echo 1; seq 4 0.5 9.5; } | waltz --meter 4` "starts at 153 bpm".
- `{ seq 1 0.5 6.5; seq 9.5 0.5 10.5; } | waltz` ends at 120, but with `--downbeat 10.5` at 111.

### For the owner to decide
1. **Should one faint drip undo a pause?** `{ seq 1 0.5 6.5; seq 11.5 0.5 15; }` takes `--downbeat 1
   --downbeat 12`. Add the line `9 0.1`, and it's refused, since neither half of the silence is six
   beats. So is `{ seq 1 0.5 6.5; echo 9.48 0.1; seq 9.5 0.5 15; }` with `--downbeat 1 --downbeat 9.5`,
   where the extra drip is only 20 ms early and is on the named drip's own beat.
2. **Should times with a comma for thousands be refused?** In a column that runs `999.5`, `1,000.0`,
   `1,000.5`, every drip from 1,000 seconds on sounds at 1 second, with no warning. README.md names
   only `1.000,5` and `time, in seconds`. Those move drips silently too, as you've accepted.
3. **Should a heading with another unit be refused?** Under `time (ms),strength`, `500,9` is a drip at
   500 seconds.
4. **Should a failed save leave the other outputs alone?** `--midi m.mid --svg missing/x.svg` exits 2
   after saving the MIDI file and the WAV, so the files that are left can be from different runs.
5. **Should README.md give a limit for smooth slowing?** Taps whose beats grow by 10% each were
   followed. At 15% none was, though the report does say that there's no clear pulse.
6. **Is a tap that's doubled by a few strays acceptable?** With even drips 1.5 or 3 seconds apart, and a
   faint stray in one beat in seven, up to 3 lists in 10 came out at twice the tempo, with no warning.
7. **Should a sudden jump get a warning?** As README.md says, a waltz that jumps from 120 to 67 bpm has
   its first half heard as subdivisions. So it "starts at 60 bpm and ends at 67", as if it sped up.
8. **Which is right of a fast waltz?** NOTES.md says that over about 200 drips a minute are heard as
   subdivisions, even in threes. 36 drips at 240 a minute, of strengths 1, 0.4 and 0.4, are heard as
   beats, which seems the better answer.

### What else was tried, and held
- 5,796 random lists, with pauses, doubles, strays, `--meter` and `--splash`, each with up to three of
  its on-beat drips named in turn. Every drip was in the SVG once, and in the MIDI file within a
  millisecond by a separate player. Every named drip was on count 1.
- About 1,100 taps with known beats: 10 to 190 bpm, in every meter, slowing, and with pauses of 6 to
  600 beats. Apart from item 5, the only misses were fours at 150 bpm or more, heard as twos at half that.
- On one example, each drip's click is on its sample, and the stems add up to the mix. The SVG's
  longest headline fits in a browser. Nothing was listened to, and no editor was tried.
- Odd `--downbeat` values, line endings, headings and extreme strengths. Folders and devices as
  outputs, and the program's own outputs as input.
- 400,000 drips over 13 hours with `--midi` took 79 seconds, and 100,000 drips at one time took 20.

## 2027-01-07, a second review, of 3e97802

Three more bugs. The code is as it was for the review above, so its two bugs and its questions stand.
Below, `waltz` again stands for `tmp/main - --wav /dev/null`.

### Bug 3. A long list that bash feeds in with `<<<` or `<<` can be overwritten

    seq -f '%.3f 0.5' 1 0.5 3000 > list.txt
    waltz --svg list.txt <<< "$(cat list.txt)"

- **Right:** exit code 2 and the list untouched, as with `cat list.txt | waltz --svg list.txt`. NOTES.md's
  rule 7 is "My list of drips is never overwritten, by any output", and a piped run is only to replace
  an empty file or an earlier output.
- **Seen:** exit code 0, and list.txt is now the SVG. `--wav` and `--midi` destroy it too.

It takes a slip in an output's name, and a long list. In bash 5.2 this one, of 76 KB, is lost. With
`2000` for `3000` it's 50 KB, and the same command is refused.

### Bug 4. One hesitation gives steady drips elsewhere the wrong tempo

    awk 'BEGIN{for(i=0;i<48;i++)print 1+i+(i>=24)*.5, i%3?.4:1}' | waltz

That's a waltz of exactly one drip a second, but for one gap of 1.5 seconds in the middle.

- **Right:** 60 bpm from the start, as its first 24 drips are by themselves. The first seven are a
  second apart like the rest, and are 18 seconds or more from the hesitation. The band has to keep to
  the drips' beat (rule 6).
- **Seen:** "The pulse starts at 90 bpm and ends at 60", with no warning. Bars 1 to 3 are at 90 bpm,
  with three drips on an `&` and a strong one on count 2, and bar 4 jumps to 60.

The same waltz "starts at" 103 for 80 bpm, 51 for 40 and 45 for 30. More often, a hesitation halves the
whole piece, again with no warning:
- `awk 'BEGIN{for(i=0;i<48;i++)print 1+i*.5+(i>=24)*.25, i%3?.4:1}' | waltz` is at 60 bpm for 120. Its
  bars are `O o o O o o` against `1 & 2 & 3 &`, so every second accent is between beats, though threes
  score 100. `--downbeat 2.5`, a strong drip, is refused as "between beats".
- `awk 'BEGIN{for(i=0;i<48;i++)print 1+i*.5+(i>=24)*.2, i%4?(i%2?.4:.6):1}' | waltz` is at 60 bpm in twos.
  Without the hesitation it's at 120 in fours.

It doesn't need exact times. Of uneven, slowing taps with one gap of 1.35 to 1.65 beats, 23 in 60 had
the wrong tempo in fours, and 2 or 3 in 60 in threes, in twos or with no accents. Without such a gap,
none of 240 had.

### Bug 5. Drips that are exactly on quarters of a beat are charted as thirds

    awk 'BEGIN{for(i=0;i<24;i++){t=1+i*.6; print t, i%3?.6:1; if(i%3==0)print t+.45, .2}}' | waltz

That's a dotted rhythm at 100 bpm. Each faint drip is exactly three quarters of the way through a beat.

- **Right:** "on beats or their quarters", with bars of `O . . o o . . . o . . .`. NOTES.md gives the
  grid that the drips "clearly use". These fit quarters exactly, and none is nearer a third than 50 ms.
- **Seen:** "on beats or their thirds", with bars of `O . o o . . o . .`, just as for real triplets
  (`t+.4`). With `t+.451`, a millisecond less exact, it's right.

All 72 steady lists with drips at exactly 1/4, 3/4 or both were charted in thirds. With any slowing,
all were right, so it's a typed or quantized list that suffers. The sound isn't affected.

### For the owner to decide
9. **Should a gap of under six beats be able to move the bar line?** If a waltz waits one extra beat,
   as in `awk 'BEGIN{for(i=0;i<48;i++)print 1+i*.5+(i>=24)*.5, i%3?.4:1}'`, the accents of its first half
   are all on count 3. Threes score 7, "nearly alike" with twos and fours at 0. `--downbeat 1 --downbeat
   13.5` is refused, as README.md says, so only editing the times can mend it.
10. **Should a handful of drips get a warning?** Drips at random times had a pulse, with no warning, in
    29 of 40 lists of six, and in 19 of 40 lists of eight. No list of 20 or more had one.
11. **Is a slow waltz with faint halves in twos?** At 40 bpm, with strengths 1, 0.5 and 0.5 and a drip of
    0.2 on each half, it's 80 bpm in twos, with threes at 8. No option asks for the runner-up tempo.
12. **Should Ctrl-C clean up?** Three seconds into an 11-hour piece, it left a hidden file of 1 GB,
    `.waltz.wav.*.saving~`. The earlier WAV was kept, and the next save of that name removed the file.
13. **Should a bare carriage return end a comment?** `1 1\n2 1\n3 1 # door\r4 1\r5 1\n6 1\n` is read as four
    drips of the six, with no warning. Lists with only that line ending were refused.

### What else was tried, and held
- The list reached by a hard or soft link, `..`, a named pipe, `<(…)` and `/dev/stdin` was never
  overwritten. Names that aren't UTF-8, two runs at once and a full output device did no harm.
- Without `--downbeat`, 120 lists gave the same report, WAV, SVG, MIDI file and stems as 51f54e0, the
  last commit before its ticket.
- 300 lists of up to four stretches, with `--splash`, `--meter` and several downbeats at once, in any
  order and up to 49 ms off. None was refused, and each named drip began a bar.
- Taps that slow from 375 to 30 bpm or speed up from 6 to 120, jumps of tempo short of README.md's
  limits, and times rounded to 0.1 seconds were followed. A jump of 60% at once can already halve what
  came before, where README.md says about 70%. Most taps from 500 bpm up stay halved as they slow.
- Reversing the lines or adding a second to each time changed no tempo or meter, in 150 lists with ties.
- On one example, the stems' pitches are the MIDI file's, but for one drip that another overlaps, which
  couldn't be measured. An SVG with a pickup, a pause and stacked drops looks right in a browser.
  Nothing was listened to, and no editor was tried.
