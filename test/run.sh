#!/bin/sh
# Tests the output and exit codes of the built program, $PROGRAM. It runs in an empty folder.
set -eu

# Runs a command, saves what it prints in the files out and err, and checks its exit code.
expect_exit() {
  expected_code=$1
  shift
  code=0
  "$@" > out 2> err || code=$?
  if [ "$code" != "$expected_code" ]; then
    echo "$*: expected exit code $expected_code, but got $code: $(cat err)"
    exit 1
  fi
}

expect_text() {
  grep -qF -- "$2" "$1" || { echo "expected '$2' in $1, but got: $(cat "$1")"; exit 1; }
}

expect_exit 0 "$PROGRAM"
expect_text out 'synced'
mv out first
expect_exit 0 "$PROGRAM"
diff first out

expect_exit 1 "$PROGRAM" --drift 100000
expect_text out 'WRONG'

expect_exit 2 "$PROGRAM" --nodes 0
expect_text err '--nodes'

expect_exit 0 "$PROGRAM" --help
expect_text out usage

to_full_disk() { "$@" > /dev/full; }

for option in --help -h -q; do
  expect_exit 3 to_full_disk "$PROGRAM" $option
  expect_text err 'the output is incomplete'
  expect_text err 'the disk is full'
done
