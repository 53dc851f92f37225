#!/bin/sh
# Skips thousands of inks in jobs that have millions of orders, with the built program, $PROGRAM.
set -eu

size=2000

# Writes a list such as "a1, a2, a3", or uses $2 between the names.
group() { seq -s "${2:-, }" -f "$1%.0f" $size; }

a=$(group a) s=$(group s) b=$(group b)

# Plans groups a, s and b, with s skipped and these lines added. That should take under a second.
run() {
  printf '%s\n' 'stations: 8000' 'dryers: 1' "inks: $b, $s, $a" "skip: $s" "$@" > job
  code=0
  timeout 10 "$PROGRAM" job > out 2> err || code=$?
  [ $code != 124 ] || { echo "too slow: $shape"; exit 1; }
}

expect_a_then_b() {
  run "$@"
  [ $code = 0 ]
  { seq -f 'a%.0f' $size; seq -f 'b%.0f' $size; } > expected
  sed -n 's/.*  print //p' out | cmp - expected
}

shape='one skipped group between two printed ones'
expect_a_then_b "order: $a < $s < $b"

shape='each group also in a chain of its own'
expect_a_then_b "order: $a < $s < $b" \
  "order: $(group a ' < ')" "order: $(group s ' < ')" "order: $(group b ' < ')"

shape='two skipped groups in a row'
t=$(group t)
expect_a_then_b "inks: $t" "skip: $t" "order: $a < $s < $t < $b"

shape='one skipped ink on top of the skipped group'
expect_a_then_b 'inks: t' 'skip: t' "order: $a < $s < t < $b"

shape='circles in the skipped group'
expect_a_then_b "order: $a < $s < $s < $b"

shape='each printed ink repeats a different one of its orders'
expect_a_then_b "$(seq $size | sed 's/.*/order: s& < b&/')" "order: $a < $s < $b"

shape='a long circle on top of the skipped group'
run "order: $a < $s < $b" "order: $(group b ' < ') < b1"
[ $code = 1 ]
[ "$(cat err)" = "carousel: the job can't fit: its ink order goes in a circle: $(group b ' < ') < b1" ]
