# Reviews

## 2027-01-09, at a492b85

Two bugs, both in `--prefer`. Neither loses a write or hides a failure, since the run exits with 1.

**Tried.** 40,000 drawn clusters with sizes, drains, limits, preferences and every kind of fault.
A separate model checked each timeline, saved layout, verdict, list of unmet preferences and exit
code, and found no panic, hang or broken rule. 40,000 more were compared with every choice of
leaders, to see which preferences are undone. By hand: odd names and line endings, empty input, the
options' extremes, and saving over the input, through a link, to a full device and into a pipe.
The largest runs were 100,000 partitions (41 s), 10,000 with `--crashes 100` (13 s), and 10,000 that
each have a preference (3 s).

### Bug 1: a chain gives the preferred broker's room to another partition

    printf 'clicks: a c\norders: a c\naudit: c b\n' | tmp/main - --prefer orders=c --timeline

- **Right answer:** c leads `orders`, and the exit code is 0. The chain a -> c -> b makes room on c
  and passes it one of a's partitions, and `orders` does that just as well as `clicks`. It takes no
  extra handover and breaks no limit, so this isn't the open question about making room. The ticket
  says that preferences are seen to first.
- **What it did:** passed `audit` to b and then `clicks` to c, printed "orders is led by a, not c:
  c has no room within its limit of 1", and exited with 1. With the first two lines swapped, the
  same chain meets the preference.

It happens on the default cluster too: `tmp/main --seed 2 --prefer p37=b0` passes p36 from b7 to b0,
and then says that b0 has no room for p37, which b7 leads.

### Bug 2: preferences are undone needlessly, and not the last given first

    printf 'w: d a c\nx: a\ny: d b\nz: a d c\n' |
      tmp/main - --prefer y=d --prefer w=d --prefer z=a

- **Right answer:** `w` stays on d. Passing `y` to b and `z` to c brings every broker within its
  limit of 1, and those two have to move in any case. README.md says that a partition leaves its
  preferred broker "if no other chain can relieve" one that's over its limit.
- **What it did:** undid all three. It moved `w` and `y` off d, gave d `z`, which prefers a, and
  said that d has no room for `w`. Without `--prefer y=d`, it finds the right answer.

The order is broken in the same way:

    printf 'w: c d\nx: a d c\ny: c b\nz: a c\n' | tmp/main - --prefer y=c --prefer w=c --prefer x=a

- **Right answer:** `y` goes to b and `x` to d, and `w` stays on c. README.md says "The preferences
  that were given last are the first to be undone."
- **What it did:** undid the first two, and kept the last.

This one is rare: 24 of the 40,000 small clusters, with preferences for the leaders that they had.

### For the owner to decide

These follow NOTES.md or README.md, but could hurt.
- **A preference can cost a drain its room.** Give `x: a c d`, `y: b c d`, `z: b` and `w: d` with
  `--limit 1 --drain a`, and it's "Safe to stop: a". Add `--prefer y=c`, or `--prefer x=a`, and b's
  partition takes the last room, so it's "Not safe to stop". Should a drain come first?
- **A preference that the limits will undo is carried out anyway.** With `x: c b`, `y: a b`, `z: a`
  and `--prefer x=b`, `x` goes to b and straight back, and pauses twice. With `--slow c` it can't
  get back, so a stays over its limit, though it's relieved if there's no preference.
- **A full broker gets no preferred partition** (the first open question). On the default cluster,
  with seeds 1 to 10, 266 of the 1,440 single preferences for a broker with a copy were unmet. Bug 1
  fits 28 of those.
- **A reason may be another partition's.** With `x: a b`, `y: a b` and `--limit 2 --slow b --prefer
  x=b --prefer y=b`, the line for `y` says "the successor lagged", though `y` was never tried.
- **A layout with no partitions is accepted, and saved.** So if a command that's piped in fails,
  `--save` empties the old file, and the exit code is 0. A file whose lines end with a lone CR, and
  that begins with a comment, is read as one comment, and is emptied if it's saved over itself.

## 2027-01-09, at 3d0a253

A second look, where the first didn't go. One new bug, which costs time and gives no wrong answer.
The code hasn't changed, so bugs 1 and 2 are still open.

**Tried.** Clusters of 10,000 partitions whose copies are scattered, not on a ring, with brokers
down, slow or drained, long delays and loss. Up to a million writes a second. 40,000 small drawn
clusters, half with faults, for the report's statistics against the timeline, the terms and the
rests. Those without faults were also rerun from their final leaders, and none moved again. Those
with neither faults nor preferences were checked for the shortest chain and the right receiver.
Saving through hard, dangling and looping links, to standard output, and from 20 runs at once.
1,800 runs with heavy loss or delay left no partition still paused.

### Bug 3: with a zone down, a run takes minutes

150 brokers are in three zones, and 10,000 partitions have a copy in each. Zone z is down:

    seq 0 9999 |
      awk '{ print "p" $1 ": x" $1 % 50, "y" int($1 / 50) % 50, "z" $1 * $1 % 10007 % 50 }' > zones
    tmp/main zones $(seq -f '--down z%g' 0 49)

- **Right answer:** the report within seconds. README.md says that 10,000 partitions "take about a
  second", and doesn't name `--down` among the things that are slow. Losing a zone is an ordinary
  thing to ask about. With every broker up, this file takes 0.8 s.
- **What it did:** printed nothing for 158 s, and then reported 3,350 completed handovers and 25,908
  failed ones. With `--writes 0` it took 108 s.

With the copies and leaders drawn at random in the same zones, it took 199 s, against 0.1 s with all
up. On 100 brokers with random copies, it took 14 s with 10 down, and 92 s with 34 down.

### For the owner to decide

These follow NOTES.md or README.md, but could hurt.
- **A preference can be lost for a relief that never happens.** Give `w: b`, `x: e d`, `y: b e` and
  `z: d c` with `--down b --prefer z=d`. The chain b -> e -> d -> c moves `z` off d and `x` onto it,
  and then fails at b. So b is no better off, e leads nothing, and the report says that d "has no
  room" for `z`, which it led at the start. Should such a chain be put back?
- **The order of the lines can decide whether a broker is safe to stop,** with no fault or
  preference. Give `y: d c`, `z: d c`, `v: a b e`, `w: b c`, `x: b c` and `s: e` with `--drain a
  --limit 1 --size c=2`. It's "Not safe to stop", since d, which isn't in a's way, takes the room
  that a needs. With the lines for `y` and `z` moved to the end, it's "Safe to stop".
- **One failed handover can cost a drain its room.** Give `x: a c d`, `y: b c d`, `z: b` and `w: d`
  with `--limit 1 --drain a --crashes 30 --seed 16`. While a's link rests, b takes the last room, and
  the report blames a lack of room. A preference keeps its room during a rest, but a drain doesn't.
- **A broker that's down is still given a share.** After `--replicas 5 --drain b1 --save five`, the
  run `five --drain b0 --down b1` can't move any of b0's partitions, and says "Not safe to stop".
  With `--drain b1` as well, it's safe to stop both.
- **A `#` inside a word begins a comment.** `x: kafka#1 kafka#2 kafka#3` is read as one copy on a
  broker named `kafka`, with exit code 0. Saving over the input then leaves just `x: kafka`.
