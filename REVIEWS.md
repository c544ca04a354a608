# Reviews
Each review describes the commit that it names. The bugs in the two below have since been dealt with, and the owner has settled the unneeded drain, the pin that `finish` holds and the two named gaps.

## 2027-01-08, at 9e72172
One bug, in memory use. With pools of different ids, no record was lost, repeated or changed, and no link went astray.

### Bug: a pool's memory grows with its rounds
**Input.** Ten partitions get the same 2 million records in every round.

```stet
var pool = Pool(page_size: 64, page_count: 1000, partition_count: 10, id: 1)
for _ in 0..rounds {
  for i in 0..2_000_000 { _ = pool.append(i % 10, "0123456789012345678901") }
  for partition in 0..10 {
    pool.walk(partition, pages: 2, (edit _) => {})
    pool.reopen(partition)
  }
}
```

**The right answer.** Peak memory is about the same for any `rounds`. The ticket says that "the pool's memory doesn't grow with the number of rounds", and README.md says so too. In each run below, the last round put 999,011 pages on disk, and every round left none.

**What it did.** The built program's peak resident memory rose by 62%.

| Rounds | 1 | 10 | 100 | 1,000 |
|-|-|-|-|-|
| MiB | 62.7 | 68.1 | 80.9 | 101.4 |

- The growth slows down, and matters less with larger pages. With each record's partition drawn at random, 1,000 rounds took it from 62.8 to 104.8 MiB with pages of 64 bytes, from 66.4 to 73.5 with 512, and from 69.9 to 70.9 with 4,096.
- With one partition, as in the memory tests of tests/reopen.tests, it had stopped growing by round 10.
- For a quick test, use `Pool(64, 100, 4, 1)` and 8,000 such records a round, each to `rng.below(4)` of one `random.new(1)`. In steps of 16 KiB, `tasks.isolated` needs a memory limit of 272 KiB for 1 round, 288 for 5 and 384 for 200.

### For the owner to decide
- **The order can suggest a drain where none is needed, and a drain can't follow links.** In `Pool(64, 3, 2, 1)`, give partition 0 four records of 30 bytes, and then partition 1 twenty. The order is drain 1, finish 0, though finish 0, walk 1 succeeds. The ticket on walks asked for the steps to keep their order.
- **A caller can't always catch `NoRoom` directly around a visit.** `a.finish(0, (r, _) => { _ = b.append(0, r.payload) }) catch NoRoom(e) { … }` doesn't compile, since either pool may have failed. Nor does a `catch e` around a walk or a drain whose visitor can fail with a `Refusal`. The compiler suggests ways around it, and README.md doesn't mention it.

Two named gaps can still hurt, though the ticket on other pools accepted both.
- **Two pools with the same id give wrong records with no warning.** B's `get` of A's "Ames" returned "Byrd". A visitor that swapped their two `Walk`s was given a0, b1 and b2, and left A's records in B. With different ids that swap panics, as README.md says.
- **With more partitions than pages, some can't take a record.** In `Pool(64, 2, 3, 1)`, the third partition's first append fails with `NoRoom`, with nothing pinned.

### What's called proved
README.md said that it was proved that the next try carries on where a failed visitor stopped. In a scratch copy, `finish`, `walk` and `drain` were made to forget their progress if the visitor failed on the page where the try began. That returns records twice, and `stet prove proved.stet` still proved all 282 claims. tests/reopen.tests catches it, and the committed code is right. README.md now says that this is only tested.

### Tried, with nothing wrong
All of these ran in a separate project that had added the package.
- README.md's example, and its way to copy linked records to another pool, by `finish`, `walk` and `drain`. Both also pass `stet release` there.
- 40,000 random runs of 1,500 steps against a newly written model, with pages of 12 to 4,097 bytes, 1 to 200 pages and 1 to 80 partitions. They mixed nested pins, stopped visitors, appends between tries, reopens, old `Ref`s, and fetches of later records and of other partitions. Payloads ran from empty to a full page, and included all 0s and all 255s. Each run ended by following the suggested order.
- The largest page, of 4,294,967,295 bytes, filled to its last byte, spilled and drained. A pool with no partitions, the smallest and largest ids, and the extremes of Int as a partition.
- Up to 2 million partitions that all tie, whose time grew in proportion, to 2.4 s.
- Walks of 2 million pages with a fetch at each, at three strides, with `pages` from 2 to the largest Int. None took 3 s.

## 2027-01-08, a second review, at 8ebd808
Two new bugs, and the one above is wider than it was thought to be. Each was seen in a built program, in a separate project that had added the package. `Stop` is `data Stop {}`.

### Bug: records are lost if a visitor swaps two pools' Walks and then fails
**Input.** The pools have different ids. A caller is unlikely to do this by accident.

```stet
var a = Pool(64, 4, 1, id: 1), b = Pool(64, 4, 1, id: 2)
own = a.append(0, "a0")
_ = b.append(0, "b0")
for i in 1..3 { _ = (a.append(0, "a{i}"), b.append(0, "b{i}")) }
a.walk(0, pages: 2, (edit outer) => {
  if outer.record().payload == "a2" {
    b.walk(0, pages: 2, (edit inner) => {
      swap(edit outer, edit inner)
      fail Stop {}
    })
  }
}) catch _ {}
```

**The right answer.** A panic. README.md promises one for "a visitor that swaps its `Walk` with that of a pool with another id", and without the `fail` there is one.

**What it did.** The program carried on with no warning. A drain of `a` then returned only b2, and a drain of `b` returned a0, a1 and a2. So b0 and b1 were lost, and a0 and a1 came back twice, against rules 1 and 11 of NOTES.md. Before those drains, `a.get(own)` was refused with `other_pool(1)`, against rule 9.

### Bug: carrying on after a stopped `finish` can take minutes
**Input.** Two partitions are read by turns, 1,000 records at a time, as in a merge. Either fits in the 64 MiB region, but not both.

```stet
var pool = Pool(page_size: 4096, page_count: 16_384, partition_count: 2, id: 1)
for i in 0..3_000_000 { _ = pool.append(i / 1_500_000, [u8(1); 32]) }
for turn in 0..3000 {
  var taken = 0
  pool.finish(turn % 2, (_, _) => {
    if taken == 1000 { fail Stop {} }
    taken += 1
  }) catch Stop {} {}
}
```

**The right answer.** About the time that it takes with no stops. README.md says that it's cheap "to carry on after a visitor has stopped, however large the partition is", and names no exception. Each spill and reload here does follow the rules, so it's only that promise that's broken.

**What it did.** A turn that visits about 10 pages read 14,705, and wrote as many. With half the records and half the region, the traffic is a quarter.

| Call | Records a turn | Time | Pages read |
|-|-|-|-|
| `finish` | all | 0.04 s | 29,410 |
| `finish` | 1,000 | 42 s | 44,115,000 |
| `finish` | 100 | 493 s | 441,150,000 |
| `walk`, with `pages` of 2 | 100 | 0.03 s | 29,704 |
| `drain` | 100 | 0.01 s | 44,704 |

Appends between the tries can do it too. In a region of 14,710 pages, fill only partition 0 as above, and after each 1,000 that `finish` returns, append 1,000 to partition 1. That took 27 s, and 0.07 s by `walk`.

### Bug: memory grows with the rounds even with one partition, if it's drained
**Input.** No batch is as large as the first.

```stet
var pool = Pool(64, 1000, 1, id: 1), rng = random.new(1)
for round in 0..rounds {
  count = if round == 0 { 200_000 } else { 100_000 + rng.below(100_000) }
  for _ in 0..count { _ = pool.append(0, "0123456789012345678901") }
  pool.drain(0, _ => {})
  pool.reopen(0)
}
```

**The right answer.** Peak memory levels off, as the ticket asks. The first review and README.md only know of growth with several partitions, so try any cure on this input too.

**What it did.** It doubled, slowly.

| Rounds | 1 | 100 | 1,000 | 3,000 | 10,000 | 60,000 |
|-|-|-|-|-|-|-|
| MiB | 7.2 | 9.4 | 10.3 | 11.5 | 12.9 | 15.0 |

With a walk in place of the drain, or with batches of one size, it was level from round 100 to round 3,000.

### For the owner to decide
- **A visitor of `finish` is told that its partition is pinned, though nobody pinned it.** There `loaded.usage(partition).is_pinned` is true, and `loaded.victim()` passes over the partition. Neither README.md nor NOTES.md says so.

### Tried, with nothing wrong
- The ticket's promise to a program that never reopens. Against 94c7131, test/census.stet and test/scale.stet report the same traffic, and times within the noise. On a census of 2 million records, the instructions rose by 0.1% to 1.7%.
- Misuse that shouldn't compile, and doesn't: keeping a record across a fetch, an append or a drain's next visit; using a pool inside its own walk or drain; copying a pool, even through `Frozen`; and making a `Ref` by `..` or from bytes.
- Four tasks, each with a pool, whose visitors wait while they hold records. Deadlines stopped each about 70 times, and walks and drains carried on by turns. Their disks grew after a deadline had passed.
- 2 million appends that copy a record of the same pool, half of which spilled.
- Records of 1,048,574 links that fill an 8 MiB page, with every link fetched. A region of 4.6 GiB in 4 KiB pages, filled, spilled and reloaded.
- A walk of 2 million linked records, in a library that was built for Python.
