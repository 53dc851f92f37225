#!/bin/sh
# Tests the output and exit codes of the built program, $PROGRAM. It runs in an empty folder.
set -eu

# Runs a command, saves what it prints in the files out and err, and checks its exit code.
expect_exit() {
  expected_code=$1
  shift
  code=0
  "$@" > out 2> err || code=$?
  if [ "$code" != "$expected_code" ]; then
    echo "$*: expected exit code $expected_code, but got $code: $(cat err)"
    exit 1
  fi
}

expect_text() {
  grep -qF -- "$2" "$1" || { echo "expected '$2' in $1, but got: $(cat "$1")"; exit 1; }
}

printf 'stations: 4\ndryers: 1\ninks: white, red\nflash: white\n' > shirt.job
cat > expected <<'END'
1 revolution, with 2 screens and 1 dryer

Layout
  1  screen: white
  2  dryer
  3  empty
  4  screen: red

Revolution 1 (other stations idle)
  1  print white
  2  flash
  4  print red
END
expect_exit 0 "$PROGRAM" shirt.job
diff expected out
expect_exit 0 "$PROGRAM" < shirt.job
diff expected out

sed 's/stations: 4/stations: 2/' shirt.job > crowded.job
expect_exit 1 "$PROGRAM" crowded.job
expect_text err 'it needs 3 stations'

expect_exit 2 "$PROGRAM" missing
expect_text err 'no such file or folder'

if [ -w /dev/full ]; then
  expect_exit 3 sh -c '"$PROGRAM" shirt.job > /dev/full'
  expect_text err 'the output is incomplete'
fi

expect_exit 0 "$PROGRAM" --help
expect_text out usage
