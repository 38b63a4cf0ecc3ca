#!/bin/sh
# Tests the output and exit codes of the built program, $PROGRAM. It runs in an empty folder.
set -eu

# Runs a command, saves what it prints in the files out and err, and checks its exit code.
expect_exit() {
  expected_code=$1
  shift
  code=0
  "$@" > out 2> err || code=$?
  if [ "$code" != "$expected_code" ]; then
    echo "$*: expected exit code $expected_code, but got $code: $(cat err)"
    exit 1
  fi
}

expect_text() {
  grep -qF -- "$2" "$1" || { echo "expected '$2' in $1, but got: $(cat "$1")"; exit 1; }
}

# The example in README.md.
original=$(dirname "$0")/../example
mkdir example
cp "$original"/* example
set -- example/stores.rules example/stores.csv example/sales.csv --out fixed
expect_exit 1 "$PROGRAM" "$@" --show-unknowns
diff - out <<'END'
3 cells filled
1 placeholder created
5 blanks left, standing for 3 unknowns
1 contradiction
  1. "East" (region of stores row 4) against "West" (region of sales row 4)
END
diff - fixed/repaired/stores.csv <<'END'
code,name,region
S1,Harbour,North
S2,Market,South
S3,Station,East
S9,?1,?2
END
expect_exit 2 "$PROGRAM" "$@"
expect_exit 1 "$PROGRAM" "$@" --replace
diff "$original" example

# Repairing the repaired files changes nothing.
expect_exit 1 "$PROGRAM" example/stores.rules fixed/repaired/*.csv --out again
diff fixed/repaired again/repaired

expect_exit 2 "$PROGRAM" example/stores.rules missing --out other
expect_text err 'no such file or folder'

expect_exit 2 "$PROGRAM" example/stores.rules example/*.csv --out missing/fixed
expect_text err "missing/fixed can't be created"

expect_exit 0 "$PROGRAM" --help
expect_text out usage
