# Notes

SPEC.md's districts are called partitions in the package. README.md explains the other words.

## Rules that must always hold
1. Every record that I append comes back exactly once, unchanged, and in its partition's order, when I finish its batch. No fetch makes a walk skip or repeat one. Neither a fetch nor the reuse of the disk's space changes a record that I can still read, or that hasn't yet come back.
2. A link leads to the record that I linked to, however often their pages have moved. In a walk I can follow every link, however large the partition is.
3. A partition that I've pinned never spills, and a walk of another doesn't disturb it, even if my visitor fails.
4. The victim is the unpinned partition that releases the most pages, and the lowest number wins a tie. It keeps one page.
5. Records never take more memory than the region, and no page is lost or given to two partitions. That holds in a walk too, even if my visitor fails.
6. Spilling and reloading copy whole pages, and never look at a record.
7. If I follow the suggested order, every partition is finished and none is refused for lack of memory, whatever `pages` I give each walk. An append, a pin or a reopen ends that promise.
8. A `Ref` of a pool with another id is always refused, and so is one of a finished batch, however often its partition is reopened. It never returns a record, is never stored as a link, never equals a later batch's `Ref`, and never causes a panic. The refusal changes nothing and spills nothing.
9. A pool never refuses one of its own `Ref`s as another pool's, however often its page has moved.
10. No walk ends, even by a failure, with my pool holding the records of a pool with another id.
11. A reopen takes no page, doesn't touch the disk, and changes no other partition.
12. A pool's memory depends on the most that it has held at once. It doesn't grow with the number of rounds, whether or not the disk is ever empty.

## Other rules
- A partition takes no page until its first append.
- A spill leaves a partition its last, partly filled page. If its own append caused the spill, that page goes to disk too, and it's left with the new one.
- A pinned partition can be finished, walked or drained, which ends all of its pins.
- Until a finished partition is reopened, any other call that names it is refused with `finished`.
- `get` gives `other_pool` ahead of any other reason, and `earlier_batch` ahead of `spilled`.
- `append` refuses a missing or finished partition first, then a record that's too large, and then the first bad link. A link of another pool is `other_pool` whatever its partition, and one of another partition is `link_to_other_partition` whatever its batch. All of these come before `NoRoom`.
- A drain reads the disk through one of its partition's own pages, which costs one more write and read.
- A walk of a partition with pages on disk spills for its `pages` even if the records that are left to visit are all in memory.
- A walk reads a page only when a visit or a fetch needs it. The copy of the visited record's page counts as the latest used when that visit ends.
- The suggested order starts with the partitions that are all in memory, then those that are too large to reload, then those that fit in the free pages, and ends with the rest from smallest to largest.
