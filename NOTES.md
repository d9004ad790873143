# Notes

## Open questions
None.

## Rules that must always hold
1. No acknowledged write is lost: leadership passes only to a replica that holds them all.
2. A partition never has two accepted leaders in one term.
3. No handover pushes a broker over its own limit, wherever its chain is interrupted. One that began over it gets nobody else's partition until it has room, so a drained broker never does.
4. No bulk data is moved: leadership goes to a broker that already has a copy, and that is at most one message of writes behind.
5. Writes that were paused start again, whether the handover works or fails, once the leader can hear from the controller.
6. A broker is left over its limit only if each chain that would relieve it has a link that was given up, and the report says why.
7. A run never exits with 0 while a partition is unavailable, and the report counts every such partition once, and no other.
8. A layout that's accepted has just the partitions and brokers that its lines name, by the rules in README.md. It has at least one partition, and no comment in it hides part of a name or another line. A refusal leaves the `--save` file as it was.
9. The report says "Safe to stop" just when every partition would be available with the drained brokers stopped. If it says "Not safe to stop", the exit code is 1.
10. A saved layout reads back with the same partitions and copies, led by the final leaders. A save that fails leaves any old file whole.
11. A run never exits with 0 while a preference is unmet, and the report lists just the unmet ones.
12. A partition that's on its preferred broker is never moved just to make the spread more even.
13. Whenever a chain has one broker pass a partition to another, and some that it could pass prefer the receiver, it passes the one of those whose preference was given first.
14. If every preference is met at the start, no handover fails, and all brokers can be brought within their limits, a preference is undone only if the limits and the earlier ones that are kept leave no other way.
15. A run without `--prefer` that's accepted prints what it did before there were preferences.

## Other rules that a user would notice
- Brokers that are down count when the partitions are shared out into limits, unless they're drained too.
- Brokers that are over the limit never take from each other, so a limit that's too low leaves them uneven, such as 8 and 2.
- A write is acknowledged once a majority of its partition's replicas hold it, so a replica can lag behind acknowledged writes.
- One handover runs at a time. A broker's busyness is what it leads divided by its size, compared exactly. Of the brokers that a chain would help, drained ones go first, then others over their limit, then the rest. In each group the busiest goes first, and of equals the first in the table.
- A chain is a shortest one of those that go round the partitions on their preferred brokers. Of the receivers that near, it ends at the one that would be least busy afterwards, and of equals the first that the search met.
- A broker over its limit may be relieved by any that has room. One within its limit is helped only if the receiver has room and, with the extra partition, would be less busy than the giver is now.
- No chain passes through a broker that's over its limit, even to empty a drained one. That broker is relieved first, and may use up the room.
- A leader gives its successor 60 ms, and the controller gives the leader 200 ms. A `--delay` near those makes handovers fail.
- After a failure, handovers between those two brokers in that direction rest for 100 ms, doubling each time, and a longer chain may be used meanwhile. Six failures in a row give the link up for the rest of the run, even if it has often worked.
- A broker gets back a partition whose handover is called off, even if it began over its limit and had released it. The controller counts the partition as that broker's throughout.
- A pause lasts from when the old leader stops taking writes until any broker takes them. A crash after the release makes it last until that node is back.
- If a leader hasn't accepted its new term 10 s after it began, the run can end without it, and a partition that's waiting for it is listed as still paused.
- A leader that has crashed or is `--down` isn't replaced. Its partitions take no writes while it's away, and still count under "leads now", not as paused. A crash never damages a disk.
- `--crashes` hits a handover's leader, its successor or the controller within 20 ms of its start, for 100 to 600 ms. The controller forgets its chain, but finishes the handover.
- Writes that are copied to a `--slow` broker take 400 ms longer.
- Clients write to partitions at random, from 500 ms before the controller starts until it's done, and don't retry. Answers then have 1 s more to arrive. An unanswered write may still be in the log.
- In the report, a direct transfer that fails counts as an interrupted chain.
- For a broker that can't be relieved, the report names the nearest links that were given up and that still lead to a broker with room.
- With `--drain` or `--size`, even `--size a=1`, the report has a `limit` column in place of the first line's limit. "With room for" is the sum of those brokers' limits.
- The verdict on stopping covers all the drained brokers together, with the `--down` ones, and counts partitions that are unavailable already. It goes by the final leaders, even one that's still paused.
- The same size given twice is refused, as is the same preference, though `--drain a --drain a` is fine.
- A preference for a broker that has no copy is reported as unmet, and isn't refused.
- While a preference's link rests, later preferences and all chains wait, so that none takes its room.
- A chain's brokers are chosen without regard to which partitions would like to reach them. One that prefers its receiver is then passed even if its handovers have failed before.
- A preference that can't be met yet is passed over. It's tried, before any other chain, once its broker has room or its partition has a leader whose link to that broker isn't given up.
- A partition is moved off its preferred broker only when no link is resting, and no broker can be relieved by going round. So a drained broker that needs such a move comes after others that don't.
- Before the first such move, the controller chooses which of the preferences that are met to keep, as in rule 14, without the links that are given up. If the limits can't all be met, or no chain can spare those, each chain spares each preference that it can, the earliest given first, even if it's longer for that.
- After such a move, preferences and evening out wait until no more brokers can be relieved, so that an interrupted chain isn't undone.
- An unmet preference gets the first of these reasons that's true: its broker has no copy; its handover failed until the link was given up; its broker is drained or has no room; the link from its leader was given up for other partitions' failures, and then the words are for the last of those.
- A preference is met if the broker is the final leader, even one that's down or still paused. The list of unmet ones is never cut short.
- The layout is saved before anything is printed, so a save that fails prints no report. A run that exits with 101 or 141 has saved it.
- A soft hyphen, U+2060 and a U+FEFF past the file's start are refused in the same words as odd white space. U+200C and U+200D are allowed, and a line with only those counts as blank.
