#!/bin/sh
# Tests the output and exit codes of the built program, $PROGRAM. It runs in an empty folder.
set -eu

# Runs the program, saves what it prints in the file out, and checks its exit code.
expect_exit() {
  expected_code=$1
  shift
  code=0
  "$PROGRAM" "$@" > out 2>&1 || code=$?
  if [ "$code" != "$expected_code" ]; then
    echo "$*: expected exit code $expected_code, but got $code: $(cat out)"
    exit 1
  fi
}

expect_text() {
  grep -qF -- "$1" out || { echo "expected '$1', but got: $(cat out)"; exit 1; }
}

expect_exit 2 missing
expect_text 'no such file or folder'

expect_exit 0 --help
expect_text usage

expect_exit 0 --loss 10 --crashes 20
expect_text 'Every broker is within the limit.'

printf 'audit: a\norders: a b\nclicks: b c\n' > layout
expect_exit 1 layout --down c
expect_text "b -> c: the successor didn't answer"

# Two brokers are restarted in turn, each from the layout that the last run saved.
expect_exit 0 --brokers 12 --partitions 1200 --save cluster.txt
expect_exit 1 cluster.txt --down b0
expect_text "100 partitions have a leader that's down"
for broker in b0 b1; do
  expect_exit 0 cluster.txt --drain "$broker" --save cluster.txt
  expect_text "Safe to stop: $broker"
  expect_exit 0 cluster.txt --drain "$broker" --down "$broker"
done

expect_exit 0 cluster.txt --save cluster.txt
test "$(awk '/^b[0-9]/ && $4 == 100' out | wc -l)" -eq 12

mkdir folder
expect_exit 2 layout --save folder
expect_text "the layout wasn't saved"
