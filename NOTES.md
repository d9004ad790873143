# Notes

## Open questions
- **What is a machine's leader limit?** The spec gives no number. It is the same for every broker: the partitions divided by the brokers, rounded up, unless the user sets it.
- **When is a write acknowledged?** The spec doesn't say. Once a majority of the partition's replicas hold it, so a replica can lag behind acknowledged writes.
- **Should a crashed leader be replaced?** The spec only has handovers, so it isn't. Its partitions take no writes until it's back, and a crash never damages a disk.

## Rules that must always hold
1. No acknowledged write is lost: leadership passes only to a replica that holds them all.
2. A partition never has two accepted leaders in one term.
3. No handover pushes a broker over its leader limit, wherever its chain is interrupted.
4. No bulk data is moved: leadership goes to a broker that already has a copy, and that is at most a few writes behind.
5. Writes that were paused start again, whether the handover works or fails.
6. A broker is left over its limit only if no chain can relieve it, and the report says why.
