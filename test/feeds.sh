#!/usr/bin/env bash
# However a list is fed to the built program, an output that names the list by mistake is refused.
set -eu

# The list has a stem's name, so that every output can name it.
list=tap-bass.wav

# Each of these is given the list's name for the program, and then the other arguments. Beyond 64 KB,
# bash passes the text of `<<<` and `<<` in a temporary file, and not through a pipe.
redirected() { "$PROGRAM" "$@" < $list; }
piped() { cat $list | "$PROGRAM" "$@"; }
substituted() { "$PROGRAM" "$@" < <(cat $list); }
here_string() { "$PROGRAM" "$@" <<< "$(cat $list)"; }
filtered() { "$PROGRAM" "$@" <<< "$(sed 1d $list)"; }
here_document() {
  "$PROGRAM" "$@" << END
$(cat $list)
END
}

# Some disks let a temporary file keep a name for as long as it's open.
copied() {
  echo "$(cat $list)" > copy.txt
  "$PROGRAM" "$@" < copy.txt
}

failures=0
expect_refused() {
  for output in "--wav $list" "--svg $list" "--midi $list" '--stems tap'; do
    cp original.txt $list
    code=0
    "$@" $output > report.txt 2> error.txt || code=$?
    if ! { [ $code -eq 2 ] && grep -q 'would overwrite' error.txt && cmp -s $list original.txt; }; then
      echo "not refused: $* $output, with $(wc -c < $list) bytes left of $(wc -c < original.txt)"
      failures=$((failures + 1))
    fi
  done
}

for comments in 0 10000; do
  { seq 1 0.5 6; seq -f '# note %.0f' $comments; echo; } > original.txt
  for feed in redirected piped substituted here_string filtered here_document; do
    for name in - /dev/stdin /dev/fd/0; do expect_refused $feed $name; done
  done

  expect_refused copied -
done

[ $failures -eq 0 ]

# A long list is still read, and may replace earlier outputs.
cp original.txt $list
"$PROGRAM" $list --midi tap.mid > expected.txt
here_string - --midi tap.mid | cmp - expected.txt

# If the list's own file is redirected, any other file may be replaced.
seq 12 > other.txt
redirected - --svg other.txt > report.txt
cmp other.txt waltz.svg
