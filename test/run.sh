#!/bin/sh
# Tests the output and exit codes of the built program, $PROGRAM. It runs in an empty folder.
set -eu

# Runs a command, saves what it prints in the files out and err, and checks its exit code.
expect_exit() {
  expected_code=$1
  shift
  code=0
  "$@" > out 2> err || code=$?
  if [ "$code" != "$expected_code" ]; then
    echo "$*: expected exit code $expected_code, but got $code: $(cat err)"
    exit 1
  fi
}

expect_text() {
  grep -qF -- "$2" "$1" || { echo "expected '$2' in $1, but got: $(cat "$1")"; exit 1; }
}

printf 'period: 2028-01-01..2028-12-31\ntrain 1: 2028-02-29\n' > in
expect_exit 0 "$PROGRAM" in
expect_text out '1  A  Runs 29 Feb'

printf 'period: 2027-01-01..2027-12-31\ntrain 1: 2027-02-29\n' > wrong
expect_exit 1 "$PROGRAM" wrong
expect_text err 'line 2'

expect_exit 3 sh -c '"$PROGRAM" in > /dev/full'
expect_text err 'the output is incomplete'

expect_exit 2 "$PROGRAM" missing
expect_text err 'no such file or folder'

"$PROGRAM" in > first
expect_exit 0 sh -c 'cat first | "$PROGRAM" --previous /dev/stdin in'
expect_text out 'No train has changed.'

mkdir folder
expect_exit 2 "$PROGRAM" --previous folder in
expect_text err folder

expect_exit 0 "$PROGRAM" --help
expect_text out usage
