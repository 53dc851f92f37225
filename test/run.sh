#!/bin/sh
# Tests the output and exit codes of the built program, $PROGRAM. It runs in an empty folder.
set -eu
. "$(dirname "$0")/checks.sh"

printf 'stations: 4\ndryers: 1\ninks: white, red\nflash: white\n' > shirt.job
cat > expected <<'END'
1 revolution, with 2 screens and 1 dryer

Layout
  1  screen: white
  2  dryer
  3  empty
  4  screen: red

Revolution 1 (other stations idle)
  1  print white
  2  flash
  4  print red
END

checking 'a job in a file'
expect_exit 0 "$PROGRAM" shirt.job
expect_same expected out

checking 'a job on standard input'
expect_exit 0 "$PROGRAM" < shirt.job
expect_same expected out

checking 'a job with too few stations'
sed 's/stations: 4/stations: 2/' shirt.job > crowded.job
expect_exit 1 "$PROGRAM" crowded.job
expect_text err 'it needs 3 stations'

checking 'a missing file'
expect_exit 2 "$PROGRAM" missing
expect_text err 'no such file or folder'

if [ -w /dev/full ]; then
  checking 'a full disk'
  expect_exit 3 sh -c '"$PROGRAM" shirt.job > /dev/full'
  expect_text err 'the output is incomplete'
fi

checking 'the help'
expect_exit 0 "$PROGRAM" --help
expect_text out usage
