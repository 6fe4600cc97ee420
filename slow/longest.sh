#!/bin/sh
# Runs the built program, $PROGRAM, on 13 hours of drips. With the stems, it takes a few minutes
# and 17 GB of disk.
set -eu
folder=$(mktemp -d)
trap 'rm -r "$folder"' EXIT
cd "$folder"

awk 'BEGIN { for (beat = 0; beat <= 93600; beat++) printf "%.1f %s\n", beat / 2, beat % 3 ? 4 : 9 }' > drips.txt
"$PROGRAM" drips.txt --midi tap.mid --stems tap > report.txt
[ "$(grep -c '| O \. o \. o \. |' report.txt)" -eq 31200 ]
[ "$(wc -c < waltz.wav)" -eq $((44 + (46800 + 3) * 88200)) ]
[ "$(sed 1,7d report.txt | awk '{ print index($0, "|") }' | sort -u)" -eq 21 ]
grep -q '^MIDI notes: drips 93601, strays 0, ' report.txt
[ "$(grep -ao 'Bar [0-9]' tap.mid | wc -l)" -eq 31201 ]
for stem in drips bass chords; do
  [ "$(wc -c < "tap-$stem.wav")" -eq "$(wc -c < waltz.wav)" ]
done

# Every bar can be named, here a beat after the accent.
rm ./*.wav
"$PROGRAM" drips.txt --midi tap.mid $(seq -f '--downbeat %.1f' 0.5 1.5 46800) > report.txt
[ "$(grep '^Downbeats as you asked: ' report.txt | tr , '\n' | wc -l)" -eq 31200 ]
[ "$(grep -c '| o \. o \. O \. |' report.txt)" -eq 31200 ]
