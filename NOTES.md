# Notes

SPEC.md's districts are called partitions in the package.

## Open questions
- **What is a link?** Here a record may carry any number of links to earlier records of its own partition, and can't be changed once it's appended. So there are no forward links and no cycles.
- **May a record be larger than a page?** Here it's refused, so that every record can be read in place. The caller chooses the page size.
- **How long can a fetched record be read?** Here until the next fetch that succeeds, or the end of that visit. It can't outlast the visit, since its page may have to give way to the next visited one.

## Rules that must always hold
1. Every record that I append comes back exactly once, unchanged, and in its partition's order, when I finish its batch. A batch is what a partition is given between being opened and being finished.
2. A link leads to the record that I linked to, however often their pages have moved.
3. A partition that I've pinned never spills.
4. The victim is the unpinned partition that releases the most pages, and the lowest number wins a tie. It keeps one page.
5. Records never take more memory than the region, and no page is lost or given to two partitions.
6. Spilling and reloading copy whole pages, and never look at a record.
7. If I follow the suggested order, every partition is finished and none is refused for lack of memory, whatever `pages` I give each walk. An append, a pin or a reopen ends that promise.
8. A `Ref` of a pool with another id is always refused. It never returns a record, is never stored as a link, and never causes a panic. The refusal changes nothing and spills nothing.
9. A pool never refuses one of its own `Ref`s as another pool's, however often its page has moved.
10. In a walk I can follow every link to the record that I linked to, however large the partition is. No fetch changes a record that I can still read, or makes the walk skip or repeat one.
11. A walk keeps records only in the region, disturbs no pinned partition, and loses no page, even if my visitor fails.
12. A reopen takes no page, doesn't touch the disk, and changes no other partition.
13. A `Ref` of a finished batch is always refused, however often its partition is reopened. It never returns a record, is never stored as a link, never equals a later batch's `Ref`, and never causes a panic. The refusal changes nothing and spills nothing.
14. No walk ends, even by a failure, with my pool holding the records of a pool with another id.
15. A pool's memory depends on the most that it has held at once. It doesn't grow with the number of rounds, whether or not the disk is ever empty.
16. Reusing the disk's space never changes a record that hasn't yet come back.

## Other rules
- A spill leaves a partition its last, partly filled page. If its own append caused the spill, that page goes to disk too, and it's left with the new one.
- A partition with one page releases nothing, so it's never the victim. If there's no victim, an unpinned partition that needs a page writes out its own and reuses it.
- A partition takes no page until its first append.
- There may be more partitions than pages. But a spill always leaves a page behind, so only as many as there are pages can hold records at once, and the first append to one more is refused.
- A pinned partition can be appended to, but is refused a page if no other can spill.
- A pinned partition can be finished, walked or drained, which ends all of its pins.
- `finish` holds a pin of its own while it visits, which `usage` and `victim` show to its visitor. A failed visitor leaves my pins as they were.
- Until a finished partition is reopened, other calls that name it, or a record of any of its batches, are refused with `finished`.
- `get` gives `other_pool` ahead of any other reason, and `earlier_batch` ahead of `spilled`.
- `append` refuses a missing or finished partition first, then a record that's too large, and then the first bad link. A link of another pool is `other_pool` whatever its partition, and one of another partition is `link_to_other_partition` whatever its batch. All of these come before `NoRoom`.
- A drain spills no other partition. It borrows one of its own pages to read through, which costs one more write and read.
- A walk of a partition with pages on disk spills victims, which may include that partition, until `pages` pages are free or no victim is left. It does so even if the records that are left to visit are all in memory. If 2 pages couldn't be free, it changes nothing and fails with `NoRoom`.
- A walk reads a page only when a visit or a fetch needs it, and the copy that was used longest ago gives way. The visited record's page never does, and counts as the latest used when its visit ends.
- A fetch of a record outside the walked batch answers as `get` would. A refused fetch changes nothing, so the record that was fetched before it can still be read.
- The suggested order starts with the partitions that are all in memory, then those that are too large to reload, then those that fit in the free pages, and ends with the rest from smallest to largest.
- One that's too large to reload is walked if the region has 2 pages beside one for each partition that's left, including its own. Otherwise it's drained.
