#!/bin/sh
# Skips thousands of inks in jobs that have millions of orders, with the built program, $PROGRAM.
set -eu

size=2000

# Writes a list such as "a1, a2, a3", or uses $2 between the names.
group() { seq -s "${2:-, }" -f "$1%.0f" $size; }

a=$(group a) s=$(group s) b=$(group b)

# Plans groups a, s and b, with s skipped and these lines added. That should take under a second.
run() {
  printf '%s\n' 'stations: 8000' 'dryers: 1' "inks: $b, $s, $a" "skip: $s" "$@" > job
  code=0
  timeout 10 "$PROGRAM" job > out 2> err || code=$?
  [ $code != 124 ] || { echo "too slow: $shape"; exit 1; }
}

expect_a_then_b() {
  run "$@"
  [ $code = 0 ]
  { seq -f 'a%.0f' $size; seq -f 'b%.0f' $size; } > expected
  sed -n 's/.*  print //p' out | cmp - expected
}

shape='one skipped group between two printed ones'
expect_a_then_b "order: $a < $s < $b"
