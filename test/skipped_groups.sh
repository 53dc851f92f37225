#!/bin/sh
# Skips thousands of inks in jobs that have millions of orders, with the built program, $PROGRAM.
set -eu
. "$(dirname "$0")/checks.sh"

size=2000

# Writes a list such as "a1, a2, a3", or uses $2 between the names.
group() { seq -s "${2:-, }" -f "$1%.0f" $size; }

a=$(group a) s=$(group s) b=$(group b)

# Plans groups a, s and b, with s skipped. Takes the exit code to expect, and then lines to add to the
# job. That should take under a second.
plan_groups() {
  exit_code=$1
  shift
  printf '%s\n' 'stations: 8000' 'dryers: 1' "inks: $b, $s, $a" "skip: $s" "$@" > job
  expect_exit "$exit_code" timeout 10 "$PROGRAM" job
}

expect_a_then_b() {
  plan_groups 0 "$@"
  { seq -f 'a%.0f' $size; seq -f 'b%.0f' $size; } | expect_prints
}

checking 'one skipped group between two printed ones'
expect_a_then_b "order: $a < $s < $b"

checking 'each group also in a chain of its own'
expect_a_then_b "order: $a < $s < $b" \
  "order: $(group a ' < ')" "order: $(group s ' < ')" "order: $(group b ' < ')"

checking 'two skipped groups in a row'
t=$(group t)
expect_a_then_b "inks: $t" "skip: $t" "order: $a < $s < $t < $b"

checking 'one skipped ink on top of the skipped group'
expect_a_then_b 'inks: t' 'skip: t' "order: $a < $s < t < $b"

checking 'circles in the skipped group'
expect_a_then_b "order: $a < $s < $s < $b"

checking 'each printed ink repeats a different one of its orders'
expect_a_then_b "$(seq $size | sed 's/.*/order: s& < b&/')" "order: $a < $s < $b"

checking 'a long circle on top of the skipped group'
plan_groups 1 "order: $a < $s < $b" "order: $(group b ' < ') < b1"
expect_equal 'the message' "$(cat err)" \
  "carousel: the job can't fit: its ink order goes in a circle: $(group b ' < ') < b1"
