#!/bin/sh
# Runs the built program, $PROGRAM, on 13 hours of drips. It takes about a minute and 4 GB of disk.
set -eu
folder=$(mktemp -d)
trap 'rm -r "$folder"' EXIT
cd "$folder"

awk 'BEGIN { for (beat = 0; beat <= 93600; beat++) printf "%.1f %s\n", beat / 2, beat % 3 ? 4 : 9 }' > drips.txt
"$PROGRAM" drips.txt > report.txt
[ "$(grep -c '| O \. o \. o \. |' report.txt)" -eq 31200 ]
[ "$(wc -c < waltz.wav)" -eq $((44 + (46800 + 3) * 88200)) ]
[ "$(sed 1,6d report.txt | awk '{ print index($0, "|") }' | sort -u)" -eq 21 ]
