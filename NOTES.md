# Notes

SPEC.md's districts are called partitions in the package.

## Open questions
- **What is a link?** Here a record may carry any number of links to earlier records of its own partition, and can't be changed once it's appended. So there are no forward links and no cycles.
- **May a record be larger than a page?** Here it's refused, so that every record can be read in place. The caller chooses the page size.
- **What if a partition is larger than the region?** It can't be reloaded whole, so it's returned a page at a time. Its links come back as references, but can't be followed.
- **May there be more partitions than pages?** Yes, but a spill always leaves a page behind, so only as many as there are pages can hold records at once. The first append to one more is refused.

## Rules that must always hold
1. Every record that I append comes back exactly once, unchanged, and in its partition's order.
2. A link leads to the record that I linked to, however often their pages have moved.
3. A partition that I've pinned never spills.
4. The victim is the unpinned partition that releases the most pages, and the lowest number wins a tie. It keeps one page.
5. Records never take more memory than the region, and no page is lost or given to two partitions.
6. Spilling and reloading copy whole pages, and never look at a record.
7. If I follow the suggested order, every partition is finished and none is refused for lack of memory.
8. A `Ref` of a pool with another id is always refused. It never returns a record, is never stored as a link, and never causes a panic. The refusal changes nothing and spills nothing.
9. A pool never refuses one of its own `Ref`s as another pool's, however often its page has moved.

## Other rules
- A spill leaves a partition its last, partly filled page. If its own append caused the spill, that page goes to disk too, and it's left with the new one.
- A partition with one page releases nothing, so it's never the victim. If there's no victim, an unpinned partition that needs a page writes out its own and reuses it.
- A partition takes no page until its first append.
- A pinned partition can be appended to, but is refused a page if no other can spill.
- A pinned partition can be finished or drained, which ends all of its pins.
- A finished partition can't be reused. Calls that name it, or one of its records, are refused.
- `get` gives `other_pool` ahead of any other reason.
- `append` refuses a missing or finished partition first, then a record that's too large, and then the first bad link. A link of another pool is `other_pool` whatever its partition. All of these come before `NoRoom`.
- A drain spills no other partition. It borrows one of its own pages to read through, which costs one more write and read.
- The suggested order starts with the partitions that are all in memory, then those to drain, then those that fit in the free pages, and ends with the rest from smallest to largest.
