# Reviews

## 2027-01-09, at a492b85

Two bugs, both in `--prefer`. Neither loses a write or hides a failure, since the run exits with 1.

**Tried.** 40,000 drawn clusters with sizes, drains, limits, preferences and every kind of fault.
A separate model checked each timeline, saved layout, verdict, list of unmet preferences and exit
code, and found no panic, hang or broken rule. 40,000 more were compared with every choice of
leaders, to see which preferences are undone. By hand: odd names and line endings, empty input, the
options' extremes, and saving over the input, through a link, to a full device and into a pipe.
The largest runs were 100,000 partitions (41 s), 10,000 with `--crashes 100` (13 s), and 10,000 that
each have a preference (3 s).

### Bug 1: a chain gives the preferred broker's room to another partition

    printf 'clicks: a c\norders: a c\naudit: c b\n' | tmp/main - --prefer orders=c --timeline

- **Right answer:** c leads `orders`, and the exit code is 0. The chain a -> c -> b makes room on c
  and passes it one of a's partitions, and `orders` does that just as well as `clicks`. It takes no
  extra handover and breaks no limit, so this isn't the open question about making room. The ticket
  says that preferences are seen to first.
- **What it did:** passed `audit` to b and then `clicks` to c, printed "orders is led by a, not c:
  c has no room within its limit of 1", and exited with 1. With the first two lines swapped, the
  same chain meets the preference.

It happens on the default cluster too: `tmp/main --seed 2 --prefer p37=b0` passes p36 from b7 to b0,
and then says that b0 has no room for p37, which b7 leads.

### Bug 2: preferences are undone needlessly, and not the last given first

    printf 'w: d a c\nx: a\ny: d b\nz: a d c\n' |
      tmp/main - --prefer y=d --prefer w=d --prefer z=a

- **Right answer:** `w` stays on d. Passing `y` to b and `z` to c brings every broker within its
  limit of 1, and those two have to move in any case. README.md says that a partition leaves its
  preferred broker "if no other chain can relieve" one that's over its limit.
- **What it did:** undid all three. It moved `w` and `y` off d, gave d `z`, which prefers a, and
  said that d has no room for `w`. Without `--prefer y=d`, it finds the right answer.

The order is broken in the same way:

    printf 'w: c d\nx: a d c\ny: c b\nz: a c\n' | tmp/main - --prefer y=c --prefer w=c --prefer x=a

- **Right answer:** `y` goes to b and `x` to d, and `w` stays on c. README.md says "The preferences
  that were given last are the first to be undone."
- **What it did:** undid the first two, and kept the last.

This one is rare: 24 of the 40,000 small clusters, with preferences for the leaders that they had.

### For the owner to decide

These follow NOTES.md or README.md, but could hurt.
- **A preference can cost a drain its room.** Give `x: a c d`, `y: b c d`, `z: b` and `w: d` with
  `--limit 1 --drain a`, and it's "Safe to stop: a". Add `--prefer y=c`, or `--prefer x=a`, and b's
  partition takes the last room, so it's "Not safe to stop". Should a drain come first?
- **A preference that the limits will undo is carried out anyway.** With `x: c b`, `y: a b`, `z: a`
  and `--prefer x=b`, `x` goes to b and straight back, and pauses twice. With `--slow c` it can't
  get back, so a stays over its limit, though it's relieved if there's no preference.
- **A full broker gets no preferred partition** (the first open question). On the default cluster,
  with seeds 1 to 10, 266 of the 1,440 single preferences for a broker with a copy were unmet. Bug 1
  fits 28 of those.
- **A reason may be another partition's.** With `x: a b`, `y: a b` and `--limit 2 --slow b --prefer
  x=b --prefer y=b`, the line for `y` says "the successor lagged", though `y` was never tried.
- **A layout with no partitions is accepted, and saved.** So if a command that's piped in fails,
  `--save` empties the old file, and the exit code is 0. A file whose lines end with a lone CR, and
  that begins with a comment, is read as one comment, and is emptied if it's saved over itself.
