# Notes

## Open questions
- **What is a machine's leader limit?** The spec gives no number. It is the same for every broker: the partitions divided by the brokers, rounded up, unless the user sets it.
- **When is a write acknowledged?** The spec doesn't say. Once a majority of the partition's replicas hold it, so a replica can lag behind acknowledged writes.
- **Should a crashed leader be replaced?** The spec only has handovers, so it isn't. Its partitions take no writes until it's back, and a crash never damages a disk.

## Rules that must always hold
1. No acknowledged write is lost: leadership passes only to a replica that holds them all.
2. A partition never has two accepted leaders in one term.
3. No handover pushes a broker over its leader limit, wherever its chain is interrupted.
4. No bulk data is moved: leadership goes to a broker that already has a copy, and that is at most one message of writes behind.
5. Writes that were paused start again, whether the handover works or fails, once the leader can hear from the controller.
6. A broker is left over its limit only if no chain can relieve it, and the report says why.

## Other rules that a user would notice
- One handover runs at a time, and the busiest broker that can be relieved goes first. Its chain is a shortest one, and ends at the emptiest broker that's so near.
- Brokers within the limit are evened out too, wherever a chain leads to one that leads at least two fewer.
- A broker that's over the limit gets back a partition that it has released, if that handover is called off.
- Brokers that are over the limit never take from each other, so a limit that's too low leaves them uneven.
- A leader gives its successor 60 ms, and the controller gives the leader 200 ms. A `--delay` near those makes handovers fail.
- After a failure, handovers between those two brokers in that direction rest for 100 ms, doubling each time, and a longer chain may be used meanwhile. Six failures in a row end the attempts.
- A pause lasts from when the old leader stops taking writes until any broker takes them. A crash after the release makes it last until that node is back.
- If a leader hasn't accepted its new term 10 s after it began, the run can end without it, and a partition that's waiting for it is listed as still paused.
- `--crashes` hits a handover's leader, its successor or the controller within 20 ms of its start, for 100 to 600 ms. The controller forgets its chain, but finishes the handover.
- Writes that are copied to a `--slow` broker take 400 ms longer.
- Clients write to partitions at random, from 500 ms before the controller starts until it's done, and don't retry. An unanswered write may still be in the log.
- In the report, a direct transfer that fails counts as an interrupted chain.
