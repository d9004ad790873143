#!/bin/sh
# Runs the built program, $PROGRAM, on large clusters and on many seeds, with the audit watching.
set -eu

"$PROGRAM" --brokers 100 --partitions 10000 --loss 10 --crashes 10 > out
test "$(awk '/^b[0-9]/ && $4 == 100' out | wc -l)" -eq 100

# Only one chain can relieve the first of these brokers, and it passes through all of them.
awk 'BEGIN { print "extra: b0"; for (i = 0; i < 1000; i++) print "p" i ": b" i " b" i + 1 }' > row
"$PROGRAM" row > out
grep -qF '0 direct, 1 longer (up to 1000 handovers), 0 interrupted' out

# The limit leaves room for only 40 of the 48 partitions, so the exit code is always 1.
for seed in $(seq 100); do
  code=0
  "$PROGRAM" --seed "$seed" --replicas $((2 + seed % 4)) --limit 5 --down b0 --slow b3 \
    --loss $((seed % 50)) --delay "$((1 + seed % 40))ms" --crashes 50 > out || code=$?
  test "$code" -eq 1 || { echo "seed $seed: exit code $code"; exit 1; }
  if grep 'Still paused' out; then echo "seed $seed"; exit 1; fi
done

# Each partition has four copies in a row of a ring, and every other broker is down.
awk 'BEGIN { for (i = 0; i < 10000; i++) print "p" i ": b" i % 100 " b" (i + 1) % 100 \
  " b" (i + 2) % 100 " b" (i + 3) % 100 }' > ring
code=0
"$PROGRAM" ring $(seq -f '--down b%g' 0 2 98) > out || code=$?
test "$code" -eq 1
grep -qxF "  5,000 partitions have a leader that's down: p0, p2, p4, p6, p8, p10, and 4994 more" out
grep -qF '  5,000 partitions have too few copies up for a majority: p1, p3, ' out

# Ten brokers of the ring are drained, and ten are three times as big, under loss and crashes.
"$PROGRAM" ring $(seq -f '--drain b%g' 0 10 90) $(seq -f '--size b%g=3' 5 10 95) \
  --loss 10 --crashes 10 --save ring > out
grep -qxF 'Safe to stop: b0, b10, b20, b30, b40, b50, and 4 more' out
test "$(wc -l < ring)" -eq 10000
test "$(awk '$2 ~ /0$/' ring | wc -l)" -eq 0
test "$(awk '$2 ~ /5$/' ring | wc -l)" -ge 2700

# Each partition of a fresh ring prefers its second broker, under loss and crashes.
awk 'BEGIN { for (i = 0; i < 10000; i++) print "p" i ": b" i % 100 " b" (i + 1) % 100 \
  " b" (i + 2) % 100 }' > ring
"$PROGRAM" ring $(awk '{ sub(":", "", $1); print "--prefer", $1 "=" $3 }' ring) --limit 101 \
  --loss 10 --crashes 10 --save moved > out
test "$(awk '{ print $1, $3 }' ring)" = "$(awk '{ print $1, $2 }' moved)"

# The row's one chain has to undo every preference, and gets through though it's often interrupted.
code=0
"$PROGRAM" row $(seq 0 999 | awk '{ print "--prefer p" $1 "=b" $1 }') --writes 10 \
  --loss 10 --crashes 10 > out || code=$?
test "$code" -eq 1
grep -qxF 'Every broker is within the limit.' out
grep -qF 'Handovers  1000 completed' out
test "$(grep -c 'has no room within its limit of 1$' out)" -eq 1000

# Each of 3,000 partitions prefers the hub that leads it, which has room for the 30 given first.
awk 'BEGIN { for (i = 0; i < 3000; i++) print "p" i ": hub b" i % 99 " b" (i + 1) % 99 }' > hub
code=0
"$PROGRAM" hub $(seq -f '--prefer p%g=hub' 2999 -1 0) --save moved > out || code=$?
test "$code" -eq 1
test "$(awk '$2 == "hub" { print $1 }' moved)" = "$(seq -f 'p%g:' 2970 2999)"
