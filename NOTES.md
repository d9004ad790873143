# Notes

## Open questions
- **Should other invisible characters be refused?** Only white space and U+200B are. Joiners (U+200C, U+200D, U+2060), soft hyphens and a U+FEFF past the file's start can be part of a name, so two names can look alike and be different brokers. A line with only those joiners or U+FEFF counts as blank. Refusing joiners would rule out some Persian and Indic names.

## Rules that must always hold
1. No acknowledged write is lost: leadership passes only to a replica that holds them all.
2. A partition never has two accepted leaders in one term.
3. No handover pushes a broker over its leader limit, wherever its chain is interrupted. One that began over it gets nobody else's partition until it has room.
4. No bulk data is moved: leadership goes to a broker that already has a copy, and that is at most one message of writes behind.
5. Writes that were paused start again, whether the handover works or fails, once the leader can hear from the controller.
6. A broker is left over its limit only if each chain that would relieve it has a link that was given up, and the report says why.
7. A run never exits with 0 while a partition is unavailable, and the report counts every such partition once, and no other.
8. A layout that's accepted has just the partitions and brokers that its lines name, by the rules in README.md.

## Other rules that a user would notice
- Every broker has the same limit: the partitions divided by the brokers, rounded up, unless the user sets it. Brokers that are down count in that share.
- Brokers that are over the limit never take from each other, so a limit that's too low leaves them uneven, such as 8 and 2.
- A write is acknowledged once a majority of its partition's replicas hold it, so a replica can lag behind acknowledged writes.
- One handover runs at a time, and the busiest broker that can be relieved goes first. Its chain is a shortest one, and ends at the emptiest broker that's so near.
- Brokers within the limit are evened out too, wherever a chain leads to one that leads at least two fewer.
- A leader gives its successor 60 ms, and the controller gives the leader 200 ms. A `--delay` near those makes handovers fail.
- After a failure, handovers between those two brokers in that direction rest for 100 ms, doubling each time, and a longer chain may be used meanwhile. Six failures in a row give the link up for the rest of the run, even if it has often worked.
- A broker gets back a partition whose handover is called off, even if it began over its limit and had released it. The controller counts the partition as that broker's throughout.
- A pause lasts from when the old leader stops taking writes until any broker takes them. A crash after the release makes it last until that node is back.
- If a leader hasn't accepted its new term 10 s after it began, the run can end without it, and a partition that's waiting for it is listed as still paused.
- A leader that has crashed or is `--down` isn't replaced. Its partitions take no writes while it's away, and still count under "leads now", not as paused. A crash never damages a disk.
- `--crashes` hits a handover's leader, its successor or the controller within 20 ms of its start, for 100 to 600 ms. The controller forgets its chain, but finishes the handover.
- Writes that are copied to a `--slow` broker take 400 ms longer.
- Clients write to partitions at random, from 500 ms before the controller starts until it's done, and don't retry. Answers then have 1 s more to arrive. An unanswered write may still be in the log.
- In the report, a direct transfer that fails counts as an interrupted chain.
- For a broker that can't be relieved, the report names the nearest links that were given up and that still lead to a broker with room.
