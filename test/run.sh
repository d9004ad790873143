#!/bin/sh
# Tests the output and exit codes of the built program, $PROGRAM. It runs in an empty folder.
set -eu

# Runs the program, saves what it prints in the file out, and checks its exit code.
expect_exit() {
  expected_code=$1
  shift
  code=0
  "$PROGRAM" "$@" > out 2>&1 || code=$?
  if [ "$code" != "$expected_code" ]; then
    echo "$*: expected exit code $expected_code, but got $code: $(cat out)"
    exit 1
  fi
}

expect_text() {
  grep -qF -- "$1" out || { echo "expected '$1', but got: $(cat out)"; exit 1; }
}

expect_exit 2 missing
expect_text 'no such file or folder'

expect_exit 0 --help
expect_text usage

expect_exit 0 --loss 10 --crashes 20
expect_text 'Every broker is within the limit.'

printf 'audit: a\norders: a b\nclicks: b c\n' > layout
expect_exit 1 layout --down c
expect_text "b -> c: the successor didn't answer"
