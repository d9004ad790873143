# Spreading the Leaders

After a round of restarts, a message cluster's data may be evenly spread while a few machines handle
nearly all of its writes. This program simulates such a cluster, and a controller that evens out the
work without moving the data. It reports where the work ends up, how long writes were paused, and
which machines couldn't be relieved. It can also tell you whether a machine is safe to stop. It
never connects to a real cluster.

## A first run

The machines are called *brokers*. The data is divided into *partitions*, and each partition has
copies on one or more brokers. One of those is its *leader*, which takes all of its writes.

Build the program with `stet build`, which writes tmp/main. Then give it a *layout*, which has a
line for each partition and the brokers that hold it, leader first:

    $ printf 'audit: a\norders: a b\nclicks: b c\n' | tmp/main - --timeline
      500.0 ms  plan: a -> b -> c
      500.0 ms  clicks: b -> c begins
      510.2 ms  clicks: b -> c is complete, in term 2
      510.2 ms  orders: a -> b begins
      514.3 ms  clicks: c takes writes, after a pause of 8.7 ms
      517.1 ms  orders: a -> b is complete, in term 2
      517.2 ms  orders: b takes writes, after a pause of 1.8 ms

    3 brokers, 3 partitions, leader limit 1

    broker  copies  led before  leads now
    a            2           2          1
    b            2           1          1
    c            1           0          1

    Chains     0 direct, 1 longer (up to 2 handovers), 0 interrupted
    Handovers  2 completed, 0 failed
    Pauses     2, median 5.2 ms, longest 8.7 ms
    Writes     515 acknowledged, 6 refused, 0 unanswered

    Every broker is within the limit.

Each broker has a *limit*, which is the most partitions that it should lead. Here that's 1, and
broker a leads 2. A *handover* passes the leadership of one partition to another broker that already
has a copy, and pauses that partition's writes for a moment.

Broker a can only pass a partition to b, which is full. So b first passes `clicks` to c, and then a
passes `orders` to b. Such a series of handovers is a *chain*, and a chain of one is *direct*. A
chain runs from its receiving end, so no broker is pushed over its limit if it stops partway.

The `-` stands for standard input, and you can name a file instead. `--timeline` prints the events
above the report. Times are simulated, and the same options always give the same run.

With no layout, the program makes up a cluster that has just restarted. It has 8 brokers unless you
say otherwise, and any run can have lost packets, crashes and lag. `tmp/main --help` lists the
options.

    $ tmp/main | head -1
    8 brokers, 48 partitions, leader limit 6
    $ tmp/main --brokers 20 --partitions 500 --seed 7 | tail -1
    Every broker is within the limit.
    $ tmp/main --loss 20 --crashes 30 | tail -1
    Every broker is within the limit.

## Limits, sizes and draining

A broker's limit is its share of the partitions. That's the number of partitions times its size,
divided by the total size of the brokers that aren't drained, and rounded up.
- `--size BROKER=N` gives a broker a size from 1 to 1000, in place of 1. It's split at the last `=`.
- `--limit N` makes each limit N times the broker's size, in place of its share.
- `--drain BROKER` gives a broker a limit of 0, so that it's emptied and can be stopped. It stays up
  and keeps its copies, unless it's `--down` too.

`--size` and `--drain` can be repeated. An unknown broker, a bad size, two sizes for one broker
(even equal ones), or draining every broker is refused.

## Brokers that are down

`--down BROKER` names a broker that never starts, and can be repeated. A partition is *unavailable*
if its leader at the end of the run is down, or else if no more than half of its copies are on
brokers that are up. Crashes, lag and loss play no part in that. The report lists any such
partitions:

    $ printf 'x: a b\ny: b a\n' | tmp/main - --down a | tail -3
    Unavailable:
      1 partition has a leader that's down: x
      1 partition has too few copies up for a majority: y

**A broker that's down still gets a share of the partitions,** though it can't take them. The others
then have too little room, and end up uneven. Drain it as well to leave it out:

    $ printf 'p%s: a b c\n' 1 2 3 4 5 6 > cluster.txt
    $ tmp/main cluster.txt --down c | sed -n 3,6p
    broker  copies  led before  leads now
    a            6           6          4
    b            6           0          2
    c            6           0          0
    $ tmp/main cluster.txt --down c --drain c | sed -n 3,6p
    broker  copies  led before  leads now  limit
    a            6           6          3      3
    b            6           0          3      3
    c            6           0          0      0

It's the same on a large cluster. Take 10,000 partitions on 150 brokers in three zones, where one
zone leads them all. With another zone of 50 down, the other brokers end at about 133 and 67. If
that zone is also drained, they end at 100 each.

With `--drain`, the report ends with a *verdict* on stopping all the drained brokers together.
That's safe if no partition would be unavailable with them and the `--down` brokers down.

## Restarting two brokers in turn

`--save FILE` writes the final layout, so that one run can start from where another ended. Start
from an even cluster, and empty b0:

    $ tmp/main --brokers 4 --partitions 12 --save cluster.txt | tail -1
    Every broker is within the limit.
    $ tmp/main cluster.txt --drain b0 --save cluster.txt
    4 brokers, 12 partitions

    broker  copies  led before  leads now  limit
    b1           9           3          4      4
    b0           9           3          0      0
    b2           9           3          4      4
    b3           9           3          4      4

    Chains     2 direct, 1 longer (up to 2 handovers), 0 interrupted
    Handovers  4 completed, 0 failed
    Pauses     4, median 8.0 ms, longest 10.3 ms
    Writes     546 acknowledged, 5 refused, 0 unanswered

    Every broker is within the limit.

    Safe to stop: b0

Stop b0. Once it's back, do the same for b1, and then even the leaders out again:

    $ tmp/main cluster.txt --drain b0 --down b0 | tail -1
    Safe to stop: b0
    $ tmp/main cluster.txt --drain b1 --save cluster.txt | tail -1
    Safe to stop: b1
    $ tmp/main cluster.txt --drain b1 --down b1 | tail -1
    Safe to stop: b1
    $ tmp/main cluster.txt --save cluster.txt | tail -1
    Every broker is within the limit.

The two can't be stopped together:

    $ tmp/main cluster.txt --drain b0 --drain b1 | tail -2
    Not safe to stop: b1, b0
      6 partitions would have too few copies up for a majority: p0, p1, p2, p9, p10, p11

## Choosing a leader

`--prefer PARTITION=BROKER` passes a partition straight to that broker, by an ordinary handover that
counts as a direct chain. It's split at the last `=`, and can be repeated. An unknown partition or
broker, a missing `=`, or naming one partition twice is refused.

Preferences are seen to first, in the order given, and then the leaders are evened out. A chain
*undoes* a preference if it takes the partition from its preferred broker, and otherwise *keeps* it.
None is undone just for a more even spread. When a chain has one broker pass a partition to another,
and some that it could pass prefer the receiver, it passes the one whose preference was given first.

    $ printf 'orders: a b c\nclicks: a b c\naudit: a b c\n' > cluster.txt
    $ tmp/main cluster.txt --prefer orders=c --save cluster.txt | tail -1
    Every broker is within the limit.
    $ cat cluster.txt
    orders: c a b
    clicks: b a c
    audit: a b c

`--save` doesn't record preferences, so give them again in each run. If one isn't met in the end,
the report says why, and the exit code is 1:

    $ tmp/main cluster.txt --prefer orders=c --prefer clicks=c | tail -4
    Every broker is within the limit.

    Not as preferred:
      clicks is led by b, not c: c has no room within its limit of 1

Limits outrank preferences:
- A broker is only given a partition if it has a copy and room, and nothing is moved just to make
  room. If the broker is full, raise `--limit`. The other leaders are still evened out afterwards.
- A preference is undone if no other chain can relieve a broker that's over its limit or drained.

Suppose that every preference is met at the start, no handover fails, and all brokers can be brought
within their limits. Then, in the order given, a preference is kept just if some choice of leaders
within the limits keeps it and the earlier ones that are kept. Other runs favor the earlier ones
too, but may undo more than they need to, or keep a later one in place of an earlier.

## Layout files

Each line has a partition's name, a colon and its brokers, with the leader first. Blank lines are
skipped.
- A `#` begins a comment at the start of a line, or after a space or a tab. Any other `#` outside a
  comment is refused, as in `kafka#1`.
- A partition's name ends at the first colon that's followed by a space or a tab. So
  `orders:0: h1:9092 h2:9092` is the partition `orders:0` on two brokers. `orders : a b` works too.
  A line with no such colon is refused, even `x:a b`.
- A name that ends with a colon is refused, whether a partition's or a broker's. So is one with a
  comma or a control character.
- Outside a comment, any Unicode white space but spaces and tabs is refused. So are a zero-width
  space (U+200B), a soft hyphen (U+00AD), a word joiner (U+2060) and a U+FEFF past the file's start.
  The joiners U+200C and U+200D are allowed.
- Only LF or CR LF ends a line, so a comment may hold U+0085 or U+2028. Any other CR is refused,
  even in a comment.
- A layout with no partitions is refused, and so is `--partitions 0`.

A refusal prints only what's wrong and any line's number, on standard error. It leaves the `--save`
file as it was.

`--save FILE` writes the layout whenever the exit code is 0 or 1. Each line has the final leader,
and then the other brokers in the order that they had. Comments aren't kept. FILE may be the input,
and is left whole if the save fails. A made-up broker that holds no copy is left out, so the next
run has fewer brokers to share among.

## Exit codes

| Code | Meaning |
|-|-|
| 0 | None of the things below happened. |
| 1 | A broker can't be relieved, a preference isn't met, a partition is unavailable, or the drained brokers aren't safe to stop. |
| 2 | The input was refused, or the layout couldn't be saved. |
| 3 | The simulated nodes broke a rule, which would be a bug. |
| 101 | The output couldn't be written. |
| 141 | The output's pipe was closed. |

## How long a run takes

A run's time grows with the square of the partitions: 10,000 take about a second, and 100,000 about
half a minute. Heavy loss takes much longer. So do brokers that are down, since every way to or from
one is tried six times. With 10,000 partitions on 150 brokers and a zone of 50 down, a run takes
about 7 seconds, or 20 if that zone led every partition. Other layouts of that size take 5 to 20.

Undoing preferences is slow too. If 10,000 partitions all prefer one broker that has room for 100,
that takes about 7 seconds, and undoing thousands with a zone down takes about a minute. Explaining
a limit that's too low can take memory that grows with the square of the brokers, up to 800 MB for
10,000.

## How it works

The controller and the brokers are the *nodes*, which talk only by packets on a simulated network.
A leader acknowledges a write once a majority of the partition's copies hold it, so a copy can lag
behind. The controller names each leader for a numbered *term*. It runs one handover at a time:

1. The controller orders the leader to pass a partition to a successor.
2. The leader asks how far behind the successor is, and declines if that's more than 32 writes.
3. It pauses writes until the successor holds its whole log, and then releases the partition.
4. The controller begins a new term with the successor, and writes start again there.

If the leader declines or says nothing, the controller begins a new term with the same leader, which
voids any release that's still on its way. It drops the rest of the chain, and searches again.

A *link* is the way from one broker to another, in that direction. It rests for a while after a
handover on it fails, and is *given up* after six failures in a row. A broker's *busyness* is what
it leads divided by its size, and the search uses that to choose which broker to help.

| In src/ | What's there |
|-|-|
| replica, broker | the rules that a broker follows |
| limits, roster, chains, preferences, keeping, failures, controller | the controller's rules |
| packets, network, cluster, simulation, idle, audit | the simulated world, and what watches it |
| stuck, unmet, outages | what's still wrong when a run ends |
| layout, saving, options, report, timeline, main | the command |
| protocol, safety, proofs/ | what a node's step may do, and why that's safe |
| command/ | tests of the whole command, with a file for each subject |

NOTES.md has the finer rules. To check a change, run `stet prove --thorough` and then
`stet test --thorough --scripts`.

## What's proved

In short, these hold for any layout, whatever packets are lost and whichever nodes crash:
- A broker that leads a partition holds every write to it that was ever acknowledged.
- A partition never has two leaders at once, and only a broker that already had a copy leads it.
- No handover pushes a broker over its limit.
- A broker is left over its limit only if every chain that would relieve it needs a link that was
  given up.
- The verdict says "Safe to stop" just when every partition would still be available.
- A run never exits with 0 if a partition is unavailable, a preference is unmet, or the drained
  brokers aren't safe to stop.

It's only tested that runs and pauses end, that the spread is as even as it can be, and that the
rest of the report is printed correctly. The sections below say exactly what's covered.

**The nodes** (src/cluster.stet). These hold of the brokers and the controller that the program
runs, for any layout, whatever packets are lost, repeated or reordered, and whenever a node times
out or restarts.
- A broker that leads holds every write that has ever been acknowledged.
- A write is acknowledged only once a majority of its partition's replicas hold it.
- No two brokers lead a partition in the same term, or at the same time.
- A broker that begins within its own limit stays within it, counting what it leads itself. One
  that's over it, or is drained, leads only partitions that it led at the start, and that were never
  given to another. It can get back one that it has released, if that handover is called off.
- Only a broker that has had a copy from the start ever leads. A leader waits in a pause only for a
  successor that's at most 32 writes behind, which is one message.
- No pause is forgotten. A leader refuses writes only during a handover, or until it hears of its
  new term. The controller repeats its order to every such leader in each tick, and ends an overdue
  handover with a new term. A leader takes writes as soon as it hears of that term.

**The network** (src/simulation.stet). It delivers only clients' writes and packets that a node has
sent. When it sends a packet or repeats an order, it drops only those that it loses by chance, and
those for `--down` brokers.

**The limits** (src/limits.stet). Given the sizes, the drained brokers and any `--limit`, each
broker's limit is as the rules above say. Busyness is compared just as the exact fractions would be.

**The chains** (src/chains.stet, src/controller.stet and `run` in src/simulation.stet):
- A chain that's found begins at its receiving end, and each handover that the controller takes from
  it finds room when its turn comes.
- The search finds a chain whenever one would help, and any that it finds does help. It helps
  drained brokers first, then others that are over their limit, and the busiest in each group. This
  is among the handovers that it's allowed at the time, so a preference, or a rest after a failure,
  can let another broker take the room that a drained one needs.
- When a run ends, a broker is over its limit only if each chain that would relieve it has a link
  that was given up. A link is given up once six failures are counted, and a handover that works
  starts its count again.

**The preferences** (src/preferences.stet, src/keeping.stet, src/controller.stet, src/unmet.stet):
- Wherever a chain that the controller plans could pass a partition that prefers the receiver, it
  passes the one of those that was given first.
- A chain undoes a preference only to relieve a broker that's over its limit. It does so only if, at
  that moment, each chain that could relieve one and undo none needs a link that was given up. That
  leaves out chains that pass through another broker that's over its limit.
- Given leaders that hold copies, the preferences that are chosen to stay are met now, and if there
  are any, some choice of leaders within the limits keeps them all. If every link can be used, one
  that's met is left out only if no such choice keeps it and the earlier ones that were chosen. The
  search for a relief keeps the chosen ones if any chain that it may use can. That they're the ones
  that are kept in the end is only tested.
- When a run ends, a preference is unmet only if its broker has no copy or no room, or the link from
  the partition's leader was given up. A run never exits with 0 while one is unmet.
- The report is given just the unmet ones, once each and in the layout's order. A broker that's said
  to have no copy or no room, or to be drained, is so. A failure that's named is on record for that
  partition, or for another on the same link.

This doesn't say that a run meets as many preferences as it could. A broker may have no room because
the run itself gave it other partitions.

**The reasons** (src/stuck.stet). Given the final leaders, just the brokers that are over their
limit are listed. A group that's said to have no room has none, and can't pass a partition out. If
links are named instead, there's at least one, and all were given up. Every chain that would relieve
the broker uses one of them, and each is on such a chain that needs none of the others.

**The outages** (src/outages.stet). Given the final leaders and the brokers that are down, just the
unavailable partitions are found, once each, under the right cause and in the layout's order.

**The exit code** (src/main.stet). A run never exits with 0 if a partition is unavailable, or would
be with the drained brokers stopped. A run that finishes does exit with 0 if neither is so, every
broker is within its limit, every preference is met, and no save fails. A save that fails exits with
2. That a broker left over its limit makes it exit with 1 is only tested.

**The verdict** (src/main.stet and src/report.stet). If a broker is drained, the report's text ends
with a verdict. That begins "Safe to stop" if every partition would be available with the drained
and the `--down` brokers down, given the final leaders, and otherwise "Not safe to stop".

**Saving** (src/saving.stet and src/main.stet). What's saved is the run's layout with its final
leaders. If that text is accepted, it has the same partitions in the same order, each with its final
leader and then its other brokers in the order that they had. This takes each name to have no white
space or `#`, not to end with a colon, and not to begin with U+FEFF.

**The layout** (src/layout.stet). If a text is accepted, it has a partition for each line that isn't
blank or a comment, in order. That line's words are just the partition's name, a colon and its
brokers, leader first. No name ends with a colon, and no broker is made up or listed twice. Each CR
in the text has an LF after it, and no comment begins inside a word. No run has a layout without
partitions, and no empty file is saved (src/main.stet).

**Where the proofs stop.**
- They don't say that a call ends or can't panic, nor that an order gets through. So they give the
  steps by which a pause ends, and not how long it takes.
- They take a crash to lose only what the nodes' `restart` methods forget, and don't count a node's
  time down as a pause.
- A link that was given up may be one that would have worked on the next try.
- They start from the layout's text and the settings, and say nothing of what's printed, apart from
  the verdict's first words.

## What's checked on every run

An audit watches the brokers themselves. It stops the run if a new or final leader lacks an
acknowledged write, two brokers lead in one term or at once, a broker is pushed over its limit, or
writes are paused for a successor that's far behind. Tests plant forged packets in a run, to see
that the audit is watching.

A partition is checked to list no broker twice, which the count of a majority relies on. A
leader that's saved is checked to hold a copy.

## What's only tested

- The search leaves as little over the limits as any choice of leaders could, and if that's nothing,
  the spread is the most even one within them, for the brokers' sizes and with the preferences that
  are met. Small clusters are compared with every possible choice.
- Preferences are seen to first and in order. The failure on record for one is its handover's last.
- In the runs that "Choosing a leader" describes, the preferences that are kept are as it says.
  Small clusters are compared with every possible choice.
- A chain is a shortest one over the handovers that it may use, and ends at the least busy
  afterwards of the nearest receivers. Of equal givers, the first in the table is helped.
- Writes get copied and acknowledged, handovers work, and chains get through despite interruptions.
- Runs and pauses end, and the deadlines and rests are as long as NOTES.md says.
- An answer that a client gets is true, and crashes hit the nodes that NOTES.md says.
- The simulation's shortcuts for `--down` brokers change nothing. Small runs are compared with ones
  that take none, and two large reports with those from before there were shortcuts.
- Each failure is counted once, and the outcome has the leaders that are on the controller's record.
- Of the links that are in a broker's way and still lead to room, the nearest are the ones named.
- Good layouts are accepted, and odd white space, commas, control characters and a partition that's
  listed twice are refused. Every short line is compared with a model.
- A saved layout is accepted, and the names that a layout may have read back. It's saved on exit
  codes 0 and 1. A kill, a power loss or a failing disk leaves the old file or the new one.
- The verdict's lists are those that the next run reports with the drained brokers down.
- The options are read correctly, the report and the timeline say what happened, and each failure
  has the right exit code. The report's lists of unavailable partitions and unmet preferences are
  compared with models, on drawn clusters.
