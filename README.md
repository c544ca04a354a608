# spillway
This package groups more records than memory can hold. You add records to numbered groups, such as the districts of a census, and later read each group back in its original order. When memory runs out, the package moves some of the records to a simulated disk. A record can link to earlier ones in its group, and its links still work when it comes back.

## Words used here
- A **pool** owns a fixed **region** of memory, which is divided into **pages** of one size.
- A **partition** is one group of records. It takes pages from the region as it grows.
- A **record** has some bytes, called its payload, and any number of links. A **`Ref`** names a record, and a link is a `Ref`.
- To **spill** a partition is to copy its pages to the disk, leaving it one to append to. To **reload** it is to copy them back.
- A **pinned** partition stays in memory. The **victim** is the unpinned partition that would release the most pages, and it's the next to spill. The lowest number wins a tie.
- To **finish** a partition is to read its records back and free its pages. You pass a function, the **visitor**, which is called with each record.
- A finished partition can be reopened. A **batch** is the records that it's given between being opened and being finished.

## An example
Run these commands in the folder that contains this package's folder, which is called spillway here.

```sh
stet new households tool empty
cd households
stet add ../spillway census/spillway
```

Put this in src/main.stet. It files seven households under two districts, and then reads them back in the order that the pool suggests.

```stet
import census/spillway { Pool, Record }

fn report(child: Record, head: Record) {
  Console.print("  {child.payload.utf8_lossy()} lives with {head.payload.utf8_lossy()}")
}

fn main() {
  // The region is tiny, so that these few records have to spill.
  var pool = Pool(page_size: 48, page_count: 4, partition_count: 2, id: 1)
  for name in ["Ames", "Byrd", "Cole", "Dunn", "Eddy", "Ford", "Gray"] {
    district = if name < "C" { 0 } else { 1 }
    head = pool.append(district, "Mrs {name}")
    _ = pool.append(district, "young {name}", [head])
  }

  Console.print("{pool.pages_on_disk()} pages are on disk.")
  for step in pool.finishing_order() {
    match step {
      :finish(district) => {
        Console.print("District {district} fits in memory:")
        pool.finish(district, (record, loaded) => {
          if record.link(0) is some(link) { report(record, loaded.get(link)) }
        })
      }
      :walk(district) => {
        Console.print("District {district} is too large, so it's walked:")
        pool.walk(district, pages: 2, (edit walk) => {
          if walk.record().link(0) is some(link) {
            walk.fetch(link)
            report(walk.record(), walk.fetched())
          }
        })
      }
      :drain(_) => panic("with 2 more pages than districts, none is drained")
    }
  }
}
```

Then `stet run` prints this.

```text
4 pages are on disk.
District 1 is too large, so it's walked:
  young Cole lives with Mrs Cole
  young Dunn lives with Mrs Dunn
  young Eddy lives with Mrs Eddy
  young Ford lives with Mrs Ford
  young Gray lives with Mrs Gray
District 0 fits in memory:
  young Ames lives with Mrs Ames
  young Byrd lives with Mrs Byrd
```

For a longer program, run `stet run demo/main.stet` in this package's folder.

## Calls
| Call | What it does |
|-|-|
| `Pool(page_size, page_count, partition_count, id)` | Allocates the region, or stops the program at once if it can't. Give each pool its own `id`, from 0 to 4,294,967,295. |
| `append(partition, payload, links)` | Adds a record, and returns its `Ref`. It may link to earlier records of the same batch, even ones on disk. |
| `get(ref)` | Reads a record without copying it, if its page is in memory. A `Record` has `payload`, `ref`, `link_count()` and `link(index)`. |
| `pin(partition)`, `unpin(partition)` | Reloads a partition and keeps it in memory, or lets it spill again. Each `pin` needs its own `unpin`. |
| `finish(partition, visit)` | Reloads a whole partition, and finishes it. The visitor can follow links with `get`. |
| `walk(partition, pages, visit)` | Finishes a partition of any size, through up to `pages` pages of the region, which must be at least 2. The visitor can follow links with `fetch`. |
| `drain(partition, visit)` | Finishes a partition of any size, with no need for a free page. The visitor can compare links, but can't follow them. |
| `finishing_order()` | Suggests a `:finish`, a `:walk` or a `:drain` for each unfinished partition. They all fit if you take them in order, with no append, pin or reopen in between. |
| `reopen(partition)` | Opens a finished partition for a new batch, with no records, pages or pins. It refuses an unfinished one with `not_finished`, and never fails with `NoRoom`. |
| `victim()`, `usage(partition)`, `free_pages()`, `pages_on_disk()`, `traffic()` | Say which partition would spill next, where the pages are, and how many have been copied. |

To copy linked records to another pool, visit them in order, and keep a `Map<Ref, Ref>` from each record's `ref` to the one that the new pool's `append` returns. Look each link up in it before you pass it on.

### In a walk
The visitor of `walk` is given a `Walk`, which has three calls.

| Call | What it does |
|-|-|
| `record()` | Reads the visited record. |
| `fetch(ref)` | Fetches any record of the batch, earlier or later, from disk if need be. For any other `Ref` it answers as `get` would, and reads nothing from disk. |
| `fetched()` | Reads the record that this visit last fetched. It panics if this visit has fetched none. |

You can hold both records at once, but the compiler won't let you keep either across a `fetch`. Ask for it again afterward, which copies nothing. A fetched record can be read until the next fetch that succeeds, or the end of that visit.

If the partition is all in memory, a walk needs no free page and copies nothing. Otherwise it first spills victims until `pages` pages are free or no victim is left, and fails with `NoRoom` if 2 couldn't be free. So a large `pages` can spill every unpinned partition, including the walked one.

The walk then keeps copies of pages from disk in up to `pages` of the free pages. When those are full, the copy that was used longest ago gives way, unless it has the visited record. So 2 is enough if links lead to nearby records, and more helps if they keep leading back to the same few pages.

### When a call fails
A call fails with `NoRoom` if spilling can't free enough pages, and with a `Refusal` for anything else that it won't do. Neither changes anything.

If your visitor fails, its failure is passed on and the partition stays unfinished, with your pins as they were. The next `finish`, `walk` or `drain` starts with the record that it failed on. A visitor can fail with a `NoRoom` or a `Refusal` too, say from a fetch or from another pool. In that case pages may already have spilled, and the earlier records have been returned.

`catch NoRoom` won't compile directly around a `finish` whose visitor can fail with one too, because the `catch` couldn't tell which of them failed. The same goes for a `walk`, and for `catch Refusal` around any of the three calls. Move the call into a function of your own, and catch that.

```stet
fn copy_payloads(edit from: Pool, edit to: Pool) {
  from.finish(0, (record, _) => _ = to.append(0, record.payload))
}

fn try_to_copy(edit from: Pool, edit to: Pool) {
  copy_payloads(edit from, edit to) catch NoRoom(e) { Console.print("{e}") }
}
```

If you need to know which pool had no room, catch the `NoRoom` inside the visitor, and fail there with a type of your own.

## Limits
- A record has to fit in a page. It takes 8 bytes, 8 more for each link, and its payload. A page keeps 4 bytes for itself.
- A record can't be changed once it's appended, so links only lead back and never form a cycle.
- With at least as many pages as partitions, and nothing pinned, an append always has room. You may have fewer pages, but a spill always leaves one behind. So only as many partitions as there are pages can hold records at once, and the first append to one more fails with `NoRoom`.
- With 2 more pages than partitions, the suggested order has no drain. With fewer, it may drain a partition that another order could have walked.
- A `Ref` belongs to its pool. A pool with another id refuses it, in `get`, in `fetch` or as a link, with `other_pool` and the id of the `Ref`'s pool.
- Two pools with the same id can't be told apart. One's `append` accepts the other's `Ref` as a link, and its `get` may panic or return the wrong record.
- A `Ref` lasts until its batch is finished. After that it's refused with `finished`, or with `earlier_batch` while its partition is open again. So a late record can't link to one of an earlier batch.
- `finish` holds a pin of its own while it visits. So `usage` tells its visitor that the partition is pinned, and `victim` passes over it.
- A visitor that swaps its `Walk` with that of a pool with another id panics, whether it then returns or fails.
- The region doesn't hold everything. The tables of pages are outside it, and so is a walk's table of copies, which lasts until the walk ends.
- The simulated disk is also in the program's memory, and it never fails. It gives out space in blocks, each of the fewest pages that make 512 bytes. So with smaller pages, a partition's last block may be partly empty. A block takes 8 bytes in its partition's table, and 8 in the list of vacant ones.

## Speed and memory
An append that fits in its page takes constant time and doesn't allocate. A new page takes time that's logarithmic in the number of partitions, plus the time to copy any pages that it spills. A reopen takes constant time, and it's cheap to pin a partition that's already in memory, however large it is. Apart from its spills, a walk starts in constant time, and it finds a page in constant time on average. A pool's memory depends on the most that it has held at once, and doesn't grow with the number of batches.

Carrying on after a visitor has failed isn't always cheap. Each `finish` reloads whatever of the partition has spilled since the last try, even records that it has already returned. So if other calls spill it between tries, every try can copy nearly all of it. To avoid that, pin the partition. Or use `walk` or `drain`, which carry on from the page where they stopped.

test/census.stet checks and times 50 million records in a 64 MiB region. They arrive a household at a time, and the largest districts have about ten times the mean. The times include making and checking the records, and following every link. They're from a shared machine with four cores, where they vary by a third or more.

| Districts | Page size | Appending | Finishing | Peak memory |
|-|-|-|-|-|
| 3,000 | 4 KiB | 1.5 s | 0.8 s | 2,615 MiB |
| 80,000 | 512 bytes | 3.6 s | 1.2 s | 2,888 MiB |
| 50, of which 10 are walked | 4 KiB | 1.4 s | 0.9 s | 2,611 MiB |

A walk that follows each of those links takes two or three times as long as a drain, which follows none. Over 90% of the memory is the simulated disk. The disk grows by up to 32 MiB at a time, and a call that grows it by more than 4 MiB briefly uses every core to touch the new memory. `STET_CORES=1` keeps it to one.

test/scale.stet times three loads whose records arrive one at a time, and test/rounds.stet times one batch after another.

## What's proved
The numbers are those of the rules in NOTES.md. For the exact claims, run `stet prove --list-claims`.

- **Records come back as they went in (1).** A `finish`, `walk` or `drain` reads out each record of the batch once and in order, with its payload and links, and no others. After a visitor fails, the next try skips none.
- **Links lead to the right record (2).** `get` and `fetch` return the record that a `Ref` was made for. A visitor of `finish` or `walk` can follow every link. A fetch leaves the visited record as it was, and a refused one changes nothing.
- **A pinned partition stays in memory (3).** Its pages don't move, and it only loses a pin by being unpinned or finished.
- **Only victims spill (4).** An append spills only when it needs a page and none is free. If there's no victim, its own partition writes out its page and reuses it. A reload spills no more victims than it needs, and a drain spills no other partition.
- **No page is lost or damaged (1, 5).** The region never grows. Each of its pages, and each block of the disk, is either free or held by exactly one partition. A page keeps its bytes wherever it moves, however the disk's space is reused.
- **Spills and reloads don't read records (6).** That's checked for `append` and `pin`, and `finish` reloads by the same code as `pin`.
- **A call fails only when it has to, and then changes nothing.** `NoRoom` means that spilling couldn't have freed enough, as when a pinned partition needs a page and there's no victim. A call that changes the pool gives a `Refusal` just for a wrong partition, a record that's too large, a bad link, or an `unpin` with no pin.
- **The suggested order works (7).** If you follow it and no visitor fails, every partition is finished and none is refused, whatever `pages` each walk is given. It only walks or drains a partition that wouldn't fit beside a page for each other that's left. It only drains one if there aren't 2 pages beside one for each that's left, including its own.
- **Pools and batches don't get mixed up (8, 9).** A `Ref` of a finished batch, or of a pool with another id, never returns a record, is never stored as a link, and never equals one that the pool gives out later. `get` refuses it without a panic. Neither `get` nor `append` takes the pool's own `Ref` for another's.
- **A walk never ends with another pool's records (10).** That holds because it checks for a swapped `Walk` after every visit, and panics.
- **A reopen changes only its own partition (11).** It allocates nothing, and doesn't touch the region or the disk.

### Where the proofs stop
- Unless it says otherwise, a proof is about calls that return or fail. It doesn't rule out a panic, or show that a call ends. Indexes and arithmetic that the compiler couldn't prove safe are checked at run time, and so is an append's write, which panics if it would run past its page.
- Two claims in pager.stet assume that reading a page of the region doesn't panic. `Pager.frame_of` claims that the place it returns has the page that was asked for, and `Pager.edit_last_page` claims that the place it wrote to is the partition's last page. What's proved of appending and reading records rests on those two. So it isn't proved that the pool's tables always point inside the region. If a bug in this package made one point outside, your call would panic, and wouldn't return a wrong record.
- `finish`, `walk` and `drain` are proved for the visitors in this project. For each call, proved.stet has one that may fail at any record. For `walk` it also has one that may swap its `Walk` once.
- What's proved of a `Refusal` or a `NoRoom` is about the call's own, and not one that your visitor fails with.
- Nothing is proved about a `Ref` from another pool with the same id.

## What's only tested
`stet test --scripts` runs the tests. The largest is tests/model.tests, which compares a pool with a plain model after every call. It tries random calls, a small census, pages of many sizes, many batches, and two pools that are offered each other's `Ref`s.

These things rest on the tests.
- Your visitor is called exactly once with each record that's read out. After it fails, the next try repeats no record that it had accepted.
- A walk spills and reads exactly the pages that it should, and the right copy gives way (tests/walk.tests).
- `victim`, `usage`, `free_pages`, `pages_on_disk` and `traffic` agree with the model. So do the numbers in a `NoRoom` and the reason in a `Refusal`.
- `append` and `fetch` don't panic on their way to refusing a `Ref` of another pool or an earlier batch.
- Several swaps among three nested walks either panic or leave each pool with its own records (tests/nested_walks.tests).
- Carrying on after a visitor has failed costs what's said above, and a visitor of `finish` sees its pin (tests/stops.tests).
- Memory doesn't grow with the number of batches, which is rule 12. tests/memory.tests tries up to 30 partitions, finished all together, by turns or at random. It also tries batches of one size, and ones that get smaller.
- A region that can't be allocated stops the program at once (test/too_large.stet).
- The suggested order is a cheap one (plan.tests). For up to four partitions it's compared with every other order. None has more finishes, and if one is all finishes with no spills, then so is the suggestion. For up to 400 partitions, it has only as many walks and drains as any order would need.
- A call's work doesn't grow with the pages that it leaves alone, or a walk's with the pages that it borrows (tests/growth.tests). Otherwise speed is only measured.

## Where the code is
spillway.stet has the pool, and visit.stet and walk.stet have the calls that give records back. page.stet lays records out in a page, pager.stet and disk.stet move the pages, and plan.stet suggests the order. terms.stet, proved.stet and proofs/ are only for the proofs. The tests of a pool share tests/helpers.tests, and the timing scripts share test/bench.stet.
