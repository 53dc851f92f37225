# The checks that the scripts in this folder share. This file has no #! line, so it isn't run itself.

# Names what the checks below it are about, for a failure to report.
checking() { subject=$1; }

fail() {
  echo "$subject: $1" >&2
  exit 1
}

# The start of a file, which may be huge.
start_of() { head -c 500 "$1"; }

# Runs a command, saves what it prints in the files out and err, and checks its exit code.
expect_exit() {
  expected_code=$1
  shift
  code=0
  "$@" > out 2> err || code=$?
  [ $code != 124 ] || fail 'too slow'  # That code comes from `timeout`.
  [ $code = "$expected_code" ] ||
    fail "expected exit code $expected_code, but got $code: $(start_of err)"
}

# Takes what's being compared, its value, and the value that it should have.
expect_equal() { [ "$2" = "$3" ] || fail "expected $1 to be '$3', but got '$2'"; }

expect_text() { grep -qF -- "$2" "$1" || fail "expected '$2' in $1, but got: $(start_of "$1")"; }

expect_empty() { [ ! -s "$1" ] || fail "expected nothing in $1, but got: $(start_of "$1")"; }

expect_same() { diff "$1" "$2" > changes || fail "$1 and $2 differ: $(start_of changes)"; }

# Checks that the sheet in out prints just the inks on standard input, in that order.
expect_prints() {
  cat > expected_inks
  sed -n 's/.*  print //p' out > printed_inks
  expect_same expected_inks printed_inks
}
