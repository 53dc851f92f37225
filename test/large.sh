#!/bin/sh
# Runs jobs far larger than any real press through the built program, $PROGRAM.
set -eu

inks=100000

# Writes a job in which every ink is flashed, and goes down before the one that's listed above it.
chain() {
  awk -v stations="$1" -v dryers="$2" -v inks=$inks 'BEGIN {
    print "stations: " stations "\ndryers: " dryers
    for (i = 1; i <= inks; i++) {
      print "inks: ink" i "\nflash: ink" i
      if (i > 1) print "order: ink" i " < ink" i - 1
    }
  }'
}

expect_summary() {
  chain "$1" "$2" | "$PROGRAM" > out
  [ "$(head -n 1 out)" = "$3" ] || { echo "expected '$3', but got '$(head -n 1 out)'"; exit 1; }
  [ "$(grep -c '  print ' out)" = $inks ]
}

most=9223372036854775807
expect_summary 100001 1 '100,000 revolutions, with 100,000 screens and 1 dryer'
expect_summary 200000 100000 '2 revolutions, with 100,000 screens and 50,000 dryers'
expect_summary $most $most '1 revolution, with 100,000 screens and 100,000 dryers'

# The same job, with nine coats of each ink.
expect_summary_with_coats() {
  { chain "$1" "$2"; seq -f 'coats: 9 of ink%.0f' $inks; } | "$PROGRAM" > out
  [ "$(head -n 1 out)" = "$3" ] || { echo "expected '$3', but got '$(head -n 1 out)'"; exit 1; }
  [ "$(grep -c '  print ' out)" = $((9 * inks)) ]
}

expect_summary_with_coats 100001 1 '900,008 revolutions, with 100,000 screens and 1 dryer'
expect_summary_with_coats $most $most '800,001 revolutions, with 100,000 screens and 100,000 dryers'

# Skips each ink whose number isn't a multiple of $1. The rest still go down from last to first.
expect_order_with_skips() {
  { chain $most $most; seq $inks | awk -v step="$1" '$1 % step { print "skip: ink" $1 }'; } |
    "$PROGRAM" > out
  seq -f 'ink%.0f' $inks "-$1" 1 > expected
  sed -n 's/.*  print //p' out | cmp - expected
  [ "$(sed -n 's/^Skipped: //p' out | wc -w)" -eq $((inks - inks / $1)) ]
}

expect_order_with_skips 2
expect_order_with_skips 50000

# A circle goes through all the inks, and only one of them is printed.
code=0
{ chain $most 1; echo "order: ink1 < ink$inks"; seq -f 'skip: ink%.0f' 2 $inks; } |
  "$PROGRAM" 2> err || code=$?
[ $code = 1 ]
grep -q "goes in a circle: ink1 < ink$inks < ink$((inks - 1)) < " err

# One ink pulls all the others ahead of it, and its order names them from last to first.
awk -v most=$most -v inks=$inks 'BEGIN {
  print "stations: " most "\ndryers: 0\ninks: top"
  for (i = 1; i <= inks; i++) print "inks: ink" i
  printf "order: ink" inks
  for (i = inks - 1; i >= 1; i--) printf ", ink" i
  print " < top"
}' | "$PROGRAM" > out
{ seq -f 'ink%.0f' $inks; echo top; } > expected
sed -n 's/.*  print //p' out | cmp - expected

code=0
{ chain $most 1; echo "order: ink1 < ink$inks"; } | "$PROGRAM" 2> err || code=$?
[ $code = 1 ]
grep -q 'goes in a circle' err

# The first ink is typed another way on the last line.
code=0
{ chain $most 1; echo "inks: INK1"; } | "$PROGRAM" > out 2> err || code=$?
[ $code = 2 ]
[ ! -s out ]
grep -qF "line $((3 * inks + 2)): \"INK1\" is listed twice, first as \"ink1\"" err
