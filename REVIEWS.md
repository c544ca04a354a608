# Reviews

## 2027-01-08, at 9e72172
One bug, in memory use. With pools of different ids, no record was lost, repeated or changed, and no link went astray.

### Bug: a pool's memory grows with its rounds
**Input.** Ten partitions get the same 2 million records in every round.

```stet
var pool = Pool(page_size: 64, page_count: 1000, partition_count: 10, id: 1)
for _ in 0..rounds {
  for i in 0..2_000_000 { _ = pool.append(i % 10, "0123456789012345678901") }
  for partition in 0..10 {
    pool.walk(partition, pages: 2, (edit _) => {})
    pool.reopen(partition)
  }
}
```

**The right answer.** Peak memory is about the same for any `rounds`. The ticket says that "the pool's memory doesn't grow with the number of rounds", and README.md says so too. In each run below, the last round put 999,011 pages on disk, and every round left none.

**What it did.** The built program's peak resident memory rose by 62%.

| Rounds | 1 | 10 | 100 | 1,000 |
|-|-|-|-|-|
| MiB | 62.7 | 68.1 | 80.9 | 101.4 |

- The growth slows down, and matters less with larger pages. With each record's partition drawn at random, 1,000 rounds took it from 62.8 to 104.8 MiB with pages of 64 bytes, from 66.4 to 73.5 with 512, and from 69.9 to 70.9 with 4,096.
- With one partition, as in the memory tests of tests/reopen.tests, it had stopped growing by round 10.
- For a quick test, use `Pool(64, 100, 4, 1)` and 8,000 such records a round, each to `rng.below(4)` of one `random.new(1)`. In steps of 16 KiB, `tasks.isolated` needs a memory limit of 272 KiB for 1 round, 288 for 5 and 384 for 200.

### For the owner to decide
- **The order can suggest a drain where none is needed, and a drain can't follow links.** In `Pool(64, 3, 2, 1)`, give partition 0 four records of 30 bytes, and then partition 1 twenty. The order is drain 1, finish 0, though finish 0, walk 1 succeeds. The ticket on walks asked for the steps to keep their order.
- **A caller can't always catch `NoRoom` directly around a visit.** `a.finish(0, (r, _) => { _ = b.append(0, r.payload) }) catch NoRoom(e) { … }` doesn't compile, since either pool may have failed. Nor does a `catch e` around a walk or a drain whose visitor can fail with a `Refusal`. The compiler suggests ways around it, and README.md doesn't mention it.

Two named gaps can still hurt, though the ticket on other pools accepted both.
- **Two pools with the same id give wrong records with no warning.** B's `get` of A's "Ames" returned "Byrd". A visitor that swapped their two `Walk`s was given a0, b1 and b2, and left A's records in B. With different ids that swap panics, as README.md says.
- **With more partitions than pages, some can't take a record.** In `Pool(64, 2, 3, 1)`, the third partition's first append fails with `NoRoom`, with nothing pinned.

### What's called proved
README.md said that it was proved that the next try carries on where a failed visitor stopped. In a scratch copy, `finish`, `walk` and `drain` were made to forget their progress if the visitor failed on the page where the try began. That returns records twice, and `stet prove proved.stet` still proved all 282 claims. tests/reopen.tests catches it, and the committed code is right. README.md now says that this is only tested.

### Tried, with nothing wrong
All of these ran in a separate project that had added the package.
- README.md's example, and its way to copy linked records to another pool, by `finish`, `walk` and `drain`. Both also pass `stet release` there.
- 40,000 random runs of 1,500 steps against a newly written model, with pages of 12 to 4,097 bytes, 1 to 200 pages and 1 to 80 partitions. They mixed nested pins, stopped visitors, appends between tries, reopens, old `Ref`s, and fetches of later records and of other partitions. Payloads ran from empty to a full page, and included all 0s and all 255s. Each run ended by following the suggested order.
- The largest page, of 4,294,967,295 bytes, filled to its last byte, spilled and drained. A pool with no partitions, the smallest and largest ids, and the extremes of Int as a partition.
- Up to 2 million partitions that all tie, whose time grew in proportion, to 2.4 s.
- Walks of 2 million pages with a fetch at each, at three strides, with `pages` from 2 to the largest Int. None took 3 s.
