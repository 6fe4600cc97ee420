#!/usr/bin/env bash
# Feeds a list to the built program, with an output that names the list by mistake.
set -eu

# Beyond 64 KB, bash passes the text in a temporary file, and not through a pipe.
seq -f '%.3f 0.5' 1 0.5 3000 > original.txt
cp original.txt list.txt
code=0
"$PROGRAM" - --wav /dev/null --svg list.txt <<< "$(cat list.txt)" > report.txt 2>&1 || code=$?
cmp list.txt original.txt
[ "$code" -eq 2 ]
