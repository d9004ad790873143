# Spreading the Leaders

Simulates a message cluster in which a few brokers lead most of the partitions. A controller evens
that out by passing leadership to brokers that already have a copy. If no direct transfer helps a
broker, it finds a chain in which each broker passes one leadership on. The command reports leader
counts, pauses in writes, and brokers that can't be relieved.

## Running it

    stet build                                      # writes tmp/main
    tmp/main                                        # 8 brokers that have just restarted
    tmp/main --brokers 20 --partitions 500 --seed 7
    tmp/main --loss 20 --crashes 30 --slow b1       # lost packets, crashes and lag
    tmp/main --help

For a cluster of your own, name a file, or `-` for standard input. Each line has a partition and the
brokers that hold it, leader first, and `#` begins a comment. Here a can only pass to b, which is
full, so b passes to c first:

    $ printf 'audit: a\norders: a b\nclicks: b c\n' | tmp/main - --timeline
      500.0 ms  plan: a -> b -> c
      500.0 ms  clicks: b -> c begins
      510.2 ms  clicks: b -> c is complete, in term 2
      510.2 ms  orders: a -> b begins
      514.3 ms  clicks: c takes writes, after a pause of 8.7 ms
      517.1 ms  orders: a -> b is complete, in term 2
      517.2 ms  orders: b takes writes, after a pause of 1.8 ms

    3 brokers, 3 partitions, leader limit 1

    broker  copies  led before  leads now
    a            2           2          1
    b            2           1          1
    c            1           0          1

    Chains     0 direct, 1 longer (up to 2 handovers), 0 interrupted
    Handovers  2 completed, 0 failed
    Pauses     2, median 5.2 ms, longest 8.7 ms
    Writes     515 acknowledged, 6 refused, 0 unanswered

    Every broker is within the limit.

The exit code is 0 if every broker ends within its limit, 1 if one can't be relieved, 2 for bad
input, and 3 if the nodes broke a rule, which would be a bug. Times are simulated, and the same
options give the same run. A run of 10,000 partitions takes about a second, and one of 100,000 about
half a minute.

## How a handover works

1. The controller orders the leader to pass a partition to a successor.
2. The leader asks how far behind the successor is, and declines if that's more than 32 writes.
3. It pauses writes until the successor holds its whole log, and then releases the partition.
4. The controller begins a new term with the successor, and writes start again there.

If the leader declines or says nothing, the controller begins a new term with the same leader, which
voids any release that's still on its way. It drops the rest of the chain, and searches again.

| In src/ | |
|-|-|
| replica, broker | the rules that a broker follows |
| roster, chains, failures, controller | the rules that the controller follows |
| packets, network, simulation, audit | the simulated world, and what watches it |
| layout, options, stuck, report, timeline, main | the command |
| safety | the proof about handovers |

## What's proved

For a partition with any number of replicas, whatever messages are lost, repeated or reordered, and
whenever a node times out or restarts (src/safety.stet):
- A broker that leads holds every write that has ever been acknowledged.
- No two brokers lead in the same term, or at the same time.
- A leader waits in a pause only for a successor that's at most one message of writes behind.

For any handovers that the controller asks for, and wherever it stops (src/roster.stet):
- No broker is assigned more partitions than the limit. One that's already above it never gains any.
- A leadership only moves to a broker that already has a copy.

These proofs cover the real code of the replicas and of the controller's records. That broker.stet
and controller.stet pass them the right messages is only tested.

## What's checked on every run

An audit watches the brokers themselves. It stops the run if a leader lacks an acknowledged write,
two brokers lead in one term or at once, a broker is pushed over its limit, or writes are paused for
a successor that's far behind.

## What's only tested

- The search leaves as little over the limit as any choice of leaders could, and if that's nothing,
  the spread is the most even one. Small clusters are compared with every possible choice.
- Chains run from the receiving end, and get through despite interruptions.
- Runs end, and paused writes start again.
- A write is acknowledged only once a majority holds it.
- The report, and its reasons why a broker can't be relieved.
