# spillway
An allocator for grouping more records than memory can hold. A `Pool` shares one fixed region of pages among numbered partitions, such as a census's districts. When it runs out, it spills the largest unpinned partition to a simulated disk, and leaves it one page to append to. Records link to each other by page number and offset, so pages are copied out and back whole, with nothing to fix up.

Add it to your project with `stet add PATH/TO/spillway census/spillway`.

```stet
import census/spillway { Pool, Record }

fn report(person: Record, head: Record) {
  Console.print("{person.payload.utf8_lossy()} lives with {head.payload.utf8_lossy()}")
}

fn main() {
  var pool = Pool(page_size: 4096, page_count: 8, partition_count: 3, id: 1)
  for household in 0..1500 {
    district = min(household % 5, 2)  // District 2 is larger than the region.
    head = pool.append(district, "head {household}")
    _ = pool.append(district, "child {household}", [head])
  }

  for step in pool.finishing_order() {
    match step {
      :finish(district) => pool.finish(district, (record, loaded) => {
        if record.link(0) is some(link) { report(record, loaded.get(link)) }
      })
      :walk(district) => pool.walk(district, pages: 2, (edit walk) => {
        if walk.record().link(0) is some(link) {
          walk.fetch(link)
          report(walk.record(), walk.fetched())
        }
      })
      :drain(_) => panic("with 2 more pages than districts, none is drained")
    }
  }
}
```

demo/main.stet is a longer program, with a district that's too large to reload.

## Calls
| Call | What it does |
|-|-|
| `Pool(page_size, page_count, partition_count, id)` | Allocates the region, or if it can't, stops the program at once. Give each pool its own `id`, from 0 to 4,294,967,295. |
| `append(partition, payload, links)` | Adds a record, and returns its `Ref`. Its links are `Ref`s of earlier records in that partition's current batch, even ones on disk. |
| `get(ref)` | Reads a record in place, if its page is in memory. A `Record` has `payload`, `ref`, `link_count()` and `link(index)`. |
| `pin(partition)`, `unpin(partition)` | Reloads all of a partition and keeps it in memory, or lets it spill again. Pins nest. |
| `finish(partition, visit)` | Reloads a partition, visits its records in order, and frees it. `visit` can follow links. |
| `walk(partition, pages, visit)` | The same at any size, through up to `pages` pages of the region. `pages` is at least 2. `visit` can fetch any record of the partition. |
| `drain(partition, visit)` | The same, a page at a time. It needs no free page, but links can only be compared and not followed. |
| `reopen(partition)` | Makes a finished partition unfinished and empty, with no pages and no pins, for a new batch of records. An unfinished one is refused with `not_finished`. It never fails with `NoRoom`. |
| `finishing_order()` | Suggests a `:finish`, a `:walk` or a `:drain` for each unfinished partition. They all fit if you take them in order, with no appends, pins or reopens in between. With 2 more pages than partitions, none is a drain. |
| `victim()`, `usage(partition)`, `free_pages()`, `pages_on_disk()`, `traffic()` | Say who would spill next, where the pages are, and how many have been copied. |

- A call fails with `NoRoom` if spilling can't free enough pages, and with a `Refusal` for anything else that it won't do. Neither changes anything.
- If `visit` fails, the partition stays unfinished, and the next `finish`, `walk` or `drain` starts with the record that it failed on. Its failure is passed on even if it's a `NoRoom` or a `Refusal`, say from a fetch or another pool, and then the records before it have been returned.
- `finish` holds a pin of its own while it visits. So its visitor is told by `usage` that the partition is pinned, and `victim` passes over it. A failed visitor leaves your pins as they were.
- With at least as many pages as partitions, and nothing pinned, an append always has room.
- A record can't be changed once it's appended, so links only lead back and never form a cycle.
- There may be more partitions than pages. But a spill always leaves a page behind, so only as many as there are pages can hold records at once, and the first append to one more fails with `NoRoom`.
- A record has to fit in a page. It takes 8 bytes, 8 more for each link, and its payload, and a page keeps 4 for itself.
- A `Ref` belongs to the pool that it came from. A pool with another id refuses it, in `get`, in `fetch` or as a link, with `other_pool` and the id of the `Ref`'s pool.
- A `Ref` lasts until its batch is finished, and a reopen doesn't bring it back. `get`, `fetch` and `append` refuse it with `finished` while its partition is finished, and with `earlier_batch` while it's open again. So a late record can't link to one of an earlier batch.
- Two pools with the same id can't be told apart. One's `append` accepts the other's `Ref` as a link, and its `get` may panic or return the wrong record.
- To copy linked records to another pool, visit them in order, and keep a `Map<Ref, Ref>` from each record's `ref` to the one that the new pool's `append` returns. Look each link up in it before you pass it on.
- The page tables are outside the region. So is the simulated disk, which is kept in the program's memory and never fails. It gives out space in blocks, each of the fewest pages that make 512 bytes, so with smaller pages a partition's last block may be partly empty. A block takes 8 bytes in its partition's table, and 8 in the list of vacant ones.

### In a walk
The visitor is given a `Walk`.

| Call | What it does |
|-|-|
| `record()` | Reads the visited record in place. |
| `fetch(ref)` | Fetches any record of the batch, earlier or later, from disk if need be. For any other `Ref` it answers as `get` would, and reads nothing from disk. |
| `fetched()` | Reads in place the record that this visit last fetched. It panics if this visit has fetched none. |

- A fetched record can be read until the next fetch that succeeds, or the end of that visit.
- You can hold both records side by side, but the compiler won't let you keep either across a `fetch`. Ask for it again afterward, which copies nothing.
- A partition that's all in memory needs no free page, and nothing is copied.
- Otherwise the walk first spills victims until `pages` pages are free or none is left, and fails with `NoRoom` if 2 couldn't be. So a large `pages` can spill every unpinned partition, including the walked one.
- It holds copies of pages from disk in up to `pages` of the free pages. When they're full, the copy that was used longest ago gives way, but never the visited record's. So 2 is enough if links lead to nearby records, and more helps if they keep leading back to the same few pages.
- The table of those copies is outside the region, and lasts until the walk ends.

## Speed
An append that fits in its page takes constant time and doesn't allocate. A new page takes time that's logarithmic in the number of partitions, plus any pages that it spills. It's cheap to pin a partition that's already in memory, however large it is. A reopen takes constant time. The pool's memory depends on the most that it has held at once, and doesn't grow with the number of batches.

Carrying on after a visitor has stopped isn't always cheap. Each `finish` reloads whatever of the partition has spilled since the last try, even records that it has already returned. So if another `finish` or some appends spill it between tries, every try can copy nearly all of it. To avoid that, pin the partition, or walk or drain it, which carries on from the page where it stopped.

Apart from its spills, a walk starts in constant time. A visit or a fetch finds a copy in a hash table, which takes constant time on average, and a page on disk in constant time. A walk that follows each link of the census below takes two or three times as long as a drain, which follows none.

test/census.stet checks and times a census of 50 million records in a 64 MiB region. They arrive a household at a time, and the largest districts have about ten times the mean. These times include making and checking the records, and following every link. With 50 districts, ten are walked. The times are from a shared machine with four cores, where they vary by a third or more.

| Districts | Page size | Appending | Finishing | Peak memory |
|-|-|-|-|-|
| 3,000 | 4 KiB | 1.5 s | 0.8 s | 2,615 MiB |
| 80,000 | 512 bytes | 3.6 s | 1.2 s | 2,888 MiB |
| 50 | 4 KiB | 1.4 s | 0.9 s | 2,611 MiB |

Over 90% of that memory is the pages on the simulated disk. The disk grows by up to 32 MiB at a time, and a call that grows it by more than 4 MiB briefly uses every core to touch the new memory. `STET_CORES=1` keeps it to one. test/scale.stet times three other loads, whose records arrive one at a time, and test/rounds.stet times one batch after another.

## What's proved
The numbers are those of the rules in NOTES.md. Unless it says otherwise, a proof is about calls that return or fail, so it doesn't rule out a panic, or show that a call ends. A partition's records are those of its latest batch.

**Records and links (1, 2),** in spillway.stet, walk.stet and page.stet
- An append adds one record to the end of its partition, under a new `Ref`, and changes no other. It writes only in the last page of that partition.
- A partition's pages hold exactly its records. Old records in a reused page of the region are never returned.
- A `finish`, `walk` or `drain` reads out records once each and in order, with the payload and links that they were appended with. A partition is finished only when none is left.
- After a visitor fails, the next try skips no record. That it repeats none that the visitor had accepted is only tested.
- `get` returns the record that a `Ref` was made for. It's refused only if that page is on disk, the partition is finished or doesn't exist, or the `Ref` is another pool's or another batch's. A visitor of `finish` can follow every link.

**Pins and victims (3, 4),** in spillway.stet and pager.stet
- A pinned partition has no pages on disk, and its pages keep their places in memory. Apart from the one that `finish` holds while it visits, it gains a pin only by `pin`, and loses one only by being unpinned or finished.
- The victim is the unpinned partition that releases the most pages, and the lowest number wins a tie. There's none only if no spill would release a page.
- An append spills nothing if its record fits in its page, or a page is free. Otherwise only the victim spills, or with no victim the partition that asked, and it's left with one page.
- An append fails with `NoRoom` just if it needs a spill, there's no victim, and its own partition is pinned or has no page. That never happens with a page for each partition and nothing pinned.
- A reload, by `pin` or `finish`, spills the best victims among the others, and none that it could do without. It fails with `NoRoom` just if spilling them all wouldn't free enough. A drain spills no other partition.
- `append`, `pin`, `unpin`, `finish`, `walk` and `drain` fail with a `Refusal` just for a missing or finished partition, a record that's too large, a link to another partition, pool or batch, or an `unpin` with no pin. A refused call changes nothing.

**Pages and the disk (1, 5, 6),** in pager.stet and disk.stet
- The region never grows. Each of its pages is always either free or held by exactly one partition.
- Each block of the disk is either vacant or belongs to exactly one partition. The disk's count of pages is the sum of what the partitions have there.
- A page keeps its bytes through spills, reloads, walks and drains, even if it holds no valid records, and however the disk's space is reused.
- The spills and reloads of `append` and `pin` never call the code that reads a record. `finish` reloads by the same code as `pin`.

**The suggested order (7),** in proved.stet and plan.stet
- From any state of a pool, it has one step for each unfinished partition. If you take them in order, with no other changes and no visitor that fails, none is refused and every partition is finished, whatever `pages` each walk is given.
- It only walks or drains a partition that wouldn't fit in memory at its turn, beside a page for each of the others that are left.
- Such a step is a walk just if the region has 2 pages beside one for each partition that's left, including its own. So with 2 more pages than partitions, there's no drain. With fewer, it may drain a partition that another order could have walked.

**Pools with different ids (8, 9),** in proved.stet and spillway.stet
- They never give out equal `Ref`s, whether by `append`, or as a record's `ref` or `link`.
- `get` refuses the other's `Ref` with `other_pool` and that pool's id, and doesn't panic.
- `append` refuses a record with such a link, before it spills or writes anything. No pool ever holds one.
- Neither call gives `other_pool` for the pool's own `Ref`s.

**Walks (1, 2, 3, 5, 10),** in walk.stet, copies.stet and proved.stet
- A fetch of the walked partition's record is never refused, and `fetched` is then the record that the `Ref` was made for. Any other `Ref` is refused just if `get` would refuse it, and reads nothing from disk.
- A fetch leaves the visited record as it was. It moves no page and changes none, and only copies into a page of the region that no partition holds. A refused fetch changes nothing.
- A walk fails with `NoRoom` just if the partition has pages on disk and spilling couldn't leave 2 free. It then reports 2 needed and as many available as could be free, and changes nothing.
- If a walk spills other partitions, it takes the best victims among them. It spills none if its own partition is all in memory.
- What's said above of pins, pages and the disk holds after a walk too, even if its visitor fails.
- A walk that returns or fails leaves its pool with its own id and records, even if its visitor might swap its `Walk` for that of a pool with another id. That holds because it's checked after every visit, and a swap panics.

**Reopening (8, 11),** in spillway.stet and proved.stet
- `reopen` succeeds just for a finished partition, which is then unfinished, with no records, pages or pins. Otherwise it gives `no_such_partition` or `not_finished`, with that number, and changes nothing.
- It allocates nothing, and leaves the region, the disk, the traffic and every other partition as they were.
- Once a batch is finished, its `Ref`s are refused whatever calls follow, and no later batch gives out an equal one. `get` says `finished` or `earlier_batch`, and doesn't panic. `append` refuses such a link before it spills or writes anything, and no walk can fetch it.
- All that's said above holds for every batch.

### Where the proofs stop
- The proofs say which records are read out. That your visitor is called exactly once with each of those is only tested.
- `finish`, `walk` and `drain` are proved for the visitors in this project. For each, proved.stet has one that may fail at any record. For `walk` it also has one that may make a swap. Several swaps, among three nested walks, are only tested (tests/nested_walks.tests).
- What's said above of a `Refusal` or a `NoRoom` is about the call's own. If your visitor fails with one, pages may already have spilled, and records been returned.
- Nothing is proved about a `Ref` from another pool with the same id.
- The proofs assume that reading a page of the region doesn't panic.

## What's only tested
- tests/model.tests compares a pool with a plain model after every call, and also on a small census, on pages of many sizes, over many batches, and on two pools that are offered each other's `Ref`s. Beyond what's proved, that covers the calls that a visitor really gets, where the next try starts after one fails, the numbers in a `NoRoom`, and what `victim`, `usage`, `free_pages`, `pages_on_disk` and `traffic` report.
- That a walk spills and reads exactly the pages that it should, and which copy gives way. The model covers that, and so does tests/walk.tests.
- Which reason a `Refusal` gives, beyond what's said above.
- That `append` and `fetch` don't panic on their way to refusing a `Ref` of another pool or an earlier batch.
- That memory doesn't grow with the number of batches (12). tests/memory.tests tries up to 30 partitions, walked or drained all together, by turns or at random. It also tries batches of one size, and ones that get smaller.
- That a region that can't be allocated stops the program at once (test/too_large.stet).
- What it costs to carry on after a visitor has stopped, and what a visitor of `finish` is told of its pin (tests/stops.tests).
- That the suggested order is a cheap one. For up to four partitions it's compared with every other order: none has more finishes, and if one is all finishes with no spills, then so is the suggestion. For up to 400, it has only as many walks and drains together as any order would need.
- That a call's work doesn't grow with the pages that it leaves alone, or a walk's with the pages that it borrows (tests/growth.tests).

Otherwise speed is only measured.

## What's checked at run time
An append is lent only one page, and a write past its end panics. So does a visitor that swaps its `Walk` with that of a pool with another id, whether it then returns or fails. Other indexes and arithmetic that the compiler couldn't prove safe are checked too.
