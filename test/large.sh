#!/bin/sh
# Runs jobs far larger than any real press through the built program, $PROGRAM.
set -eu
. "$(dirname "$0")/checks.sh"

inks=100000
most=9223372036854775807

# Writes a job in which every ink is flashed, and goes down before the one that's listed above it.
chain() {
  awk -v stations="$1" -v dryers="$2" -v inks=$inks 'BEGIN {
    print "stations: " stations "\ndryers: " dryers
    for (i = 1; i <= inks; i++) {
      print "inks: ink" i "\nflash: ink" i
      if (i > 1) print "order: ink" i " < ink" i - 1
    }
  }'
}

# Takes the stations, the dryers, the coats that each ink gets, and the sheet's first line.
expect_summary() {
  checking "a chain with stations: $1, dryers: $2 and coats: $3"
  { chain "$1" "$2"; [ "$3" = 1 ] || seq -f "coats: $3 of ink%.0f" $inks; } |
    expect_exit 0 "$PROGRAM"
  expect_equal 'the first line' "$(head -n 1 out)" "$4"
  expect_equal 'the number of prints' "$(grep -c '  print ' out)" $(($3 * inks))
}

expect_summary 100001 1 1 '100,000 revolutions, with 100,000 screens and 1 dryer'
expect_summary 200000 100000 1 '2 revolutions, with 100,000 screens and 50,000 dryers'
expect_summary $most $most 1 '1 revolution, with 100,000 screens and 100,000 dryers'
expect_summary 100001 1 9 '900,008 revolutions, with 100,000 screens and 1 dryer'
expect_summary $most $most 9 '800,001 revolutions, with 100,000 screens and 100,000 dryers'

# Skips each ink whose number isn't a multiple of $1. The rest still go down from last to first.
expect_order_with_skips() {
  checking "a chain with one ink in $1 printed"
  { chain $most $most; seq $inks | awk -v step="$1" '$1 % step { print "skip: ink" $1 }'; } |
    expect_exit 0 "$PROGRAM"
  seq -f 'ink%.0f' $inks "-$1" 1 | expect_prints
  skipped=$(sed -n 's/^Skipped: //p' out | wc -w)
  expect_equal 'the number of skipped inks' $((skipped)) $((inks - inks / $1))
}

expect_order_with_skips 2
expect_order_with_skips 50000

checking 'a circle through all the inks'
{ chain $most 1; echo "order: ink1 < ink$inks"; } | expect_exit 1 "$PROGRAM"
expect_text err 'goes in a circle'

checking 'a circle through all the inks, of which only one is printed'
{ chain $most 1; echo "order: ink1 < ink$inks"; seq -f 'skip: ink%.0f' 2 $inks; } |
  expect_exit 1 "$PROGRAM"
expect_text err "goes in a circle: ink1 < ink$inks < ink$((inks - 1)) < "

checking 'one ink that pulls all the others ahead of it, and names them from last to first'
awk -v most=$most -v inks=$inks 'BEGIN {
  print "stations: " most "\ndryers: 0\ninks: top"
  for (i = 1; i <= inks; i++) print "inks: ink" i
  printf "order: ink" inks
  for (i = inks - 1; i >= 1; i--) printf ", ink" i
  print " < top"
}' | expect_exit 0 "$PROGRAM"
{ seq -f 'ink%.0f' $inks; echo top; } | expect_prints

checking 'the first ink typed another way on the last line'
{ chain $most 1; echo "inks: INK1"; } | expect_exit 2 "$PROGRAM"
expect_empty out
expect_text err "line $((3 * inks + 2)): \"INK1\" is listed twice, first as \"ink1\""
