#!/bin/sh
# Runs the built program on half an hour of drips, and checks its outputs.
set -eu

# A waltz that slows from 150 to 60 bpm, with a stray in every tenth bar. The strays are
# scattered, or they'd be a subdivision.
awk 'BEGIN {
  split("0.14 0.22 0.39 0.65 0.82 0.9", offsets)
  for (beat = 0; beat < 2700; beat++) {
    period = 0.4 + 0.6 * beat / 2700
    printf "%.3f %s\n", time + period * 0.02 * (1 + sin(beat * 7.3)), beat % 3 ? 0.4 : 0.9
    if (beat % 30 == 1) printf "%.3f 0.2\n", time + period * offsets[1 + strays++ % 6]
    time += period
  }
}' > drips.txt
drips=$(wc -l < drips.txt)

"$PROGRAM" drips.txt > report.txt
grep -qx 'The beats group in threes.' report.txt
[ "$(grep -c '| O \. o \. o \. |' report.txt)" -eq 900 ]
[ "$(sed 1,7d report.txt | tr -cd Oox | wc -c)" -eq "$drips" ]
[ "$(grep -c '<title>drip ' waltz.svg)" -eq "$drips" ]

data_bytes=$(od -An -j40 -N4 -tu4 waltz.wav)
[ "$(wc -c < waltz.wav)" -eq $((data_bytes + 44)) ]
[ $((data_bytes / 88200)) -eq 1889 ]

# The band is still playing near the end. A beat is about a second there and a drip lasts half of
# one, so what's left 0.6 s after a bar's first drip is the bass, and after its last, a chord.
for time in $(awk '$2 > 0.3 { print $1 }' drips.txt | tail -n 15 | head -n 12); do
  offset=$(awk "BEGIN { print 44 + 2 * int(($time + 0.6) * 44100) }")
  od -An -v -j"$offset" -N8820 -td2 -w2 waltz.wav | awk '$1 > 500 { heard = 1 } END { exit !heard }'
done

# The MIDI file and the stems change nothing else, and can go outside the working folder.
elsewhere=$(mktemp -d)
trap 'rm -r "$elsewhere"' EXIT
"$PROGRAM" drips.txt --wav again.wav --svg again.svg --midi "$elsewhere/tap.mid" \
  --stems "$elsewhere/tap" > again.txt
cmp waltz.wav again.wav
cmp waltz.svg again.svg
grep -q '^MIDI notes: drips 2700, strays 90, ' again.txt
grep -v '^MIDI notes: ' again.txt | cmp - report.txt
[ "$(grep -ao 'Bar [0-9]' "$elsewhere/tap.mid" | wc -l)" -eq 900 ]
for stem in drips bass chords; do
  cmp -n 44 waltz.wav "$elsewhere/tap-$stem.wav"
  [ "$(wc -c < "$elsewhere/tap-$stem.wav")" -eq $((data_bytes + 44)) ]
done

# With two splashes after each drip, the findings are the same, and every splash is charted.
awk '{ print; printf "%.3f 0.1\n%.3f 0.05\n", $1 + 0.02, $1 + 0.04 }' drips.txt > splashing.txt
"$PROGRAM" splashing.txt --splash 0.04 > splashing-report.txt
grep -qx "Splashes left out of the pulse: $((2 * drips))." splashing-report.txt
[ "$(sed -n 3,6p splashing-report.txt)" = "$(sed -n 2,5p report.txt)" ]
[ "$(sed 1,8d splashing-report.txt | tr -cd Oox | wc -c)" -eq $((3 * drips)) ]
[ "$(grep -c '<title>drip ' waltz.svg)" -eq $((3 * drips)) ]

# Without --splash, a double on each side of every drip changes none of the findings either.
awk '{ printf "%s\n%.3f 0.1\n%.3f 0.05\n", $0, $1 + 0.02, ($1 > 0.03 ? $1 - 0.03 : 0) }' drips.txt > doubled.txt
"$PROGRAM" doubled.txt > doubled-report.txt
[ "$(sed -n 2,5p doubled-report.txt)" = "$(sed -n 2,5p report.txt)" ]
[ "$(grep -c '<title>drip ' waltz.svg)" -eq $((3 * drips)) ]

# The count runs on through a hesitation every minute or so.
awk '$2 > 0.3 { if (++beat % 100 == 17) late += 0.2 } { printf "%.3f %s\n", $1 + late, $2 }' drips.txt > late.txt
"$PROGRAM" late.txt > late-report.txt
[ "$(grep -c '| O \. o \. o \. |' late-report.txt)" -eq 900 ]

# Naming the weak drip after each strong one, last first, moves every bar line by a beat.
weak=$(awk '$2 == 0.4 && ++seen % 2 { print $1 }' drips.txt)
"$PROGRAM" drips.txt $(printf -- '--downbeat %s\n' $weak | tac) > named-report.txt
[ "$(sed -n 4p named-report.txt)" = "Downbeats as you asked: $(echo $weak | sed 's/ /, /g')." ]
[ "$(grep -c '| o \. o \. O \. |' named-report.txt)" -eq 899 ]
[ "$(sed -n 5,6p named-report.txt)" = "$(sed -n 4,5p report.txt)" ]

# The list is safe when it's redirected to standard input, or behind a link.
cp drips.txt original.txt
ln -s drips.txt link.txt
ln -s drips.txt link-chords.wav
for command in '- --svg drips.txt' 'link.txt --wav drips.txt' 'drips.txt --wav link.txt' \
  '- --midi link.txt' 'drips.txt --stems link'; do
  code=0
  "$PROGRAM" $command < drips.txt 2> error.txt || code=$?
  [ "$code" -eq 2 ]
  grep -q 'would overwrite' error.txt
  cmp drips.txt original.txt
done

# It's also safe behind a pipe, whether or not the pipe has a name.
for name in - /dev/stdin; do
  code=0
  grep -v '#' drips.txt | "$PROGRAM" "$name" --wav drips.txt > report.txt 2> error.txt || code=$?
  cmp drips.txt original.txt
  [ "$code" -eq 2 ]
done

# Two outputs can't share a file through links, even if it's still to be saved.
mkdir folder
ln -s folder linked-folder
ln -s ../new folder/near
ln -s folder/near far
ln -s new far-bass.wav
ln waltz.svg hard
for outputs in '--wav new --svg far' '--wav far --svg folder/near' '--wav hard' \
  '--wav folder/new --svg linked-folder/new' '--midi new --stems far'; do
  code=0
  "$PROGRAM" drips.txt $outputs 2> error.txt || code=$?
  [ "$code" -eq 2 ]
  grep -q 'need different files' error.txt
  [ ! -e new ]
  [ ! -e folder/new ]
done
