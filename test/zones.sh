#!/bin/sh
# Runs the built program, $PROGRAM, on 10,000 partitions with many brokers down.
set -eu

# The checksums are of the reports from a simulation that delivered every packet, in minutes.
expect_report() {
  seconds=$1
  expected=$2
  shift 2
  code=0
  timeout "$seconds" "$PROGRAM" "$@" > out || code=$?
  test "$code" -eq 1 || { echo "$1 $2 $3: exit code $code"; exit 1; }
  test "$(cksum < out)" = "$expected" || { echo "$1 $2 $3: the report has changed"; exit 1; }
}

seq 0 9999 |
  awk '{ print "p" $1 ": x" $1 % 50, "y" int($1 / 50) % 50, "z" $1 * $1 % 10007 % 50 }' > zones
expect_report 60 '2762249964 23226' zones $(seq -f '--down z%g' 0 49)

# Zone x leads every partition, so the controller soon has thousands of orders to repeat.
expect_report 180 '816534350 22123' zones $(seq -f '--down x%g' 0 49)
