# Notes

## Open questions
None.

## Rules that must always hold
1. No acknowledged write is lost: leadership passes only to a replica that holds them all.
2. A partition never has two accepted leaders in one term.
3. No handover pushes a broker over its own limit, wherever its chain is interrupted. One that began over it gets nobody else's partition until it has room, so a drained broker never does.
4. No bulk data is moved: leadership goes to a broker that already has a copy, and that is at most one message of writes behind.
5. Writes that were paused start again, whether the handover works or fails, once the leader can hear from the controller.
6. A broker is left over its limit only if each chain that would relieve it has a link that was given up, and the report says why.
7. The report counts each unavailable partition once, and no other, and lists just the unmet preferences. It says "Safe to stop" just when every partition would be available with the drained brokers stopped. If it has an unavailable partition, an unmet preference or "Not safe to stop", the exit code is 1.
8. A layout that's accepted has at least one partition, and just the partitions and brokers that its lines name. No comment in it hides part of a name or another line.
9. A saved layout reads back with the same partitions and copies, led by the final leaders. A refusal, or a save that fails, leaves any old file whole.
10. A partition that's on its preferred broker is never moved just to make the spread more even. If every preference is met at the start, no handover fails, and all brokers can be brought within their limits, a preference is undone only if the limits and the earlier ones that are kept leave no other way.
11. Whenever a chain has one broker pass a partition to another, and some that it could pass prefer the receiver, it passes the one of those whose preference was given first.

## Other rules that a user would notice

### Choosing a chain
- A broker over its limit may be relieved by any that has room. One within its limit is helped only if the receiver has room and, with the extra partition, would be less busy than the giver is now. Of equal receivers, the first that the search met is chosen.
- No chain ends at or passes through a broker that's over its limit, even to empty a drained one. That broker is relieved first, and may use up the room. A limit that's too low leaves such brokers uneven, such as 8 and 2.

### Handovers that fail
- A leader gives its successor 60 ms, and the controller gives the leader 200 ms. A `--delay` near those makes handovers fail.
- After a failure, a link rests for 100 ms, doubling each time, and a longer chain may be used meanwhile. A link that's given up stays so for the rest of the run, even if it had often worked.
- A partition counts as its old leader's until the handover is complete.
- If a leader hasn't accepted its new term 10 s after it began, the run can end without it, and a partition that's waiting for it is listed as still paused.

### Preferences
- While a preference's link rests, later preferences and all chains wait, so that none takes its room.
- A preference that can't be met yet is passed over. It's tried, before any other chain, once its broker has room or its partition has a leader whose link to that broker isn't given up.
- A chain's brokers are chosen without regard to which partitions would like to reach them. One that prefers its receiver is then passed even if its handovers have failed before.
- A preference is undone only when no link is resting, and no broker can be relieved by a chain that keeps them all. So a drained broker that needs one undone comes after others that don't. From then on, preferences and evening out wait until no more brokers can be relieved, so that an interrupted chain isn't reversed.
- Before it undoes the first, the controller chooses which of the preferences that are met to keep, as in rule 10, without the links that are given up. If the limits can't all be met, or no chain can keep those, each chain keeps each preference that it can, the earliest given first, even if it's longer for that.

### The simulated faults and clients
- A leader that has crashed or is `--down` isn't replaced. Its partitions take no writes while it's away, and still count under "leads now", not as paused. A crash never damages a disk.
- `--crashes` hits a handover's leader, its successor or the controller within 20 ms of its start, for 100 to 600 ms. The controller forgets its chain, but finishes the handover.
- Writes that are copied to a `--slow` broker take 400 ms longer.
- Clients write to partitions at random, from 500 ms before the controller starts until it's done, and don't retry. Answers then have 1 s more to arrive. An unanswered write may still be in the log.

### The report
- A pause lasts from when the old leader stops taking writes until any broker takes them. A crash after the release makes it last until that node is back.
- A direct transfer that fails counts as an interrupted chain.
- With `--drain` or `--size`, even `--size a=1`, the report has a `limit` column in place of the first line's limit. "With room for" is the sum of those brokers' limits.
- The verdict and the preferences go by the final leaders, even one that's down or still paused. The list of unmet preferences is never cut short.
- An unmet preference gets the first of these reasons that's true: its broker has no copy; its handover failed until the link was given up; its broker is drained or has no room; the link from its leader was given up for other partitions' failures, and then the words are for the last of those.
- The layout is saved before anything is printed, so a save that fails prints no report. A run that exits with 101 or 141 has saved it.

### What's refused
- The same preference given twice is refused, though `--drain a --drain a` is fine. A preference for a broker that has no copy isn't refused, but reported as unmet.
- The invisible characters that a layout can't have are refused in the same words as odd white space. A line with only U+200C and U+200D counts as blank.
