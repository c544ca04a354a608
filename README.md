# spillway
An allocator for grouping more records than memory can hold. A `Pool` shares one fixed region of pages among numbered partitions, such as a census's districts. When it runs out, it spills the largest unpinned partition to a simulated disk, and leaves it one page to append to. Records link to each other by page number and offset, so pages are copied out and back whole, with nothing to fix up.

Add it to your project with `stet add PATH/TO/spillway census/spillway`.

```stet
import census/spillway { Pool }

fn main() {
  var pool = Pool(page_size: 4096, page_count: 8, partition_count: 3, id: 1)
  for household in 0..900 {
    district = household % 3
    head = pool.append(district, "head {household}")
    _ = pool.append(district, "child {household}", [head])
  }

  for step in pool.finishing_order() {
    match step {
      :finish(district) => pool.finish(district, (record, loaded) => {
        if record.link(0) is some(link) {
          head = loaded.get(link)
          Console.print("{record.payload.utf8_lossy()} lives with {head.payload.utf8_lossy()}")
        }
      })
      :drain(district) => pool.drain(district, record => Console.print(record.payload.utf8_lossy()))
    }
  }
}
```

demo/main.stet is a longer program, with a district that's too large to reload.

## Calls
| Call | What it does |
|-|-|
| `Pool(page_size, page_count, partition_count, id)` | Allocates the region. Give each pool its own `id`, from 0 to 4,294,967,295. |
| `append(partition, payload, links)` | Adds a record, and returns its `Ref`. Its links are `Ref`s of earlier records in that partition, even ones on disk. |
| `get(ref)` | Reads a record in place, if its page is in memory. A `Record` has `payload`, `ref`, `link_count()` and `link(index)`. |
| `pin(partition)`, `unpin(partition)` | Reloads all of a partition and keeps it in memory, or lets it spill again. Pins nest. |
| `finish(partition, visit)` | Reloads a partition, visits its records in order, and frees it. `visit` can follow links. |
| `drain(partition, visit)` | The same, a page at a time. It works at any size, but links can only be compared and not followed. |
| `finishing_order()` | Suggests a `:finish` or a `:drain` for each unfinished partition. They all fit if you take them in order, with no appends or pins in between. |
| `victim()`, `usage(partition)`, `free_pages()`, `pages_on_disk()`, `traffic()` | Say who would spill next, where the pages are, and how many have been copied. |

- A call fails with `NoRoom` if spilling can't free enough pages, and with a `Refusal` for anything else that it won't do. Neither changes anything.
- If `visit` fails, the partition stays unfinished, and the next `finish` or `drain` starts with the record that it failed on. Its failure is passed on even if it's a `NoRoom` or a `Refusal`, say from another pool, and then the records before it have been returned.
- With at least as many pages as partitions, and nothing pinned, an append always has room.
- A record has to fit in a page. It takes 8 bytes, 8 more for each link, and its payload, and a page keeps 4 for itself.
- A `Ref` belongs to the pool that it came from. A pool with another id refuses it, in `get` or as a link, with `other_pool` and the id of the `Ref`'s pool.
- Two pools with the same id can't be told apart. One's `append` accepts the other's `Ref` as a link, and its `get` may panic or return the wrong record.
- To copy linked records to another pool, visit them in order, and keep a `Map<Ref, Ref>` from each record's `ref` to the one that the new pool's `append` returns. Look each link up in it before you pass it on.
- The page tables are outside the region. So is the simulated disk, which is kept in the program's memory and never fails.

## Speed
An append that fits in its page takes constant time and doesn't allocate. A new page takes time that's logarithmic in the number of partitions, plus any pages that it spills. It's cheap to pin a partition that's already in memory, and to carry on after a visitor has stopped, however large the partition is.

test/census.stet checks and times a census of 50 million records in a 64 MiB region. They arrive a household at a time, and the largest districts have about ten times the mean. These times include making and checking the records. They're from a shared machine with four cores, where they vary by a third or more.

| Districts | Page size | Appending | Finishing | Peak memory |
|-|-|-|-|-|
| 3,000 | 4 KiB | 0.9 s | 0.4 s | 2,602 MiB |
| 80,000 | 512 bytes | 2.8 s | 0.6 s | 2,863 MiB |
| 50 | 4 KiB | 0.7 s | 0.3 s | 2,600 MiB |

Over 90% of that memory is the pages on the simulated disk. The disk grows by up to 32 MiB at a time, and a call that grows it by more than 4 MiB briefly uses every core to touch the new memory. `STET_CORES=1` keeps it to one. test/scale.stet times three other loads, whose records arrive one at a time.

## What's proved
The numbers are those of the rules in NOTES.md. Unless it says otherwise, a proof is about calls that return or fail, so it doesn't rule out a panic, or show that a call ends.

**Records and links (1, 2),** in spillway.stet and page.stet
- An append adds one record to the end of its partition, under a new `Ref`, and changes no other. It writes only in the last page of that partition.
- A partition's pages hold exactly its records. Old records in a reused page of the region are never returned.
- `finish` and `drain` read out each record once, in order, with the payload and links that it was appended with. After a visitor fails, the next try carries on where it stopped. A partition is finished only when none is left.
- `get` returns the record that a `Ref` was made for. It's refused only if that page is on disk, the partition is finished or doesn't exist, or the `Ref` is another pool's. A visitor of `finish` can follow every link.

**Pins and victims (3, 4),** in spillway.stet and pager.stet
- A pinned partition has no pages on disk, and its pages keep their places in memory. It gains a pin only by `pin`, and loses one only by being unpinned or finished.
- The victim is the unpinned partition that releases the most pages, and the lowest number wins a tie. There's none only if no spill would release a page.
- An append spills nothing if its record fits in its page, or a page is free. Otherwise only the victim spills, or with no victim the partition that asked, and it's left with one page. It fails with `NoRoom` just if neither can spill, which never happens with a page for each partition and nothing pinned.
- A reload, by `pin` or `finish`, spills the best victims among the others, and none that it could do without. It fails with `NoRoom` just if spilling them all wouldn't free enough. A drain spills no other partition.
- `append`, `pin`, `unpin`, `finish` and `drain` fail with a `Refusal` just for a missing or finished partition, a record that's too large, a link to another partition or pool, or an `unpin` with no pin. A refused call changes nothing. That's apart from a failure of your visitor's.

**Pages and the disk (5, 6),** in pager.stet and disk.stet
- The region never grows. Each of its pages is always either free or held by exactly one partition.
- Each place on the disk is either vacant or in exactly one run of one partition's file. A file's runs add up to its pages, and the files add up to the disk's count.
- A page keeps its bytes through spills, reloads and drains, even if it holds no valid records.
- The spills and reloads of `append` and `pin` never call the code that reads a record. `finish` reloads by the same code as `pin`.

**The suggested order (7),** in proved.stet and plan.stet
- From any state of a pool, it has one step for each unfinished partition. If you take them in order, with no other changes and no visitor that fails, none is refused and every partition is finished.
- It only drains a partition that wouldn't fit in memory at its turn, beside a page for each of those that are left.

**Pools with different ids (8, 9),** in proved.stet and spillway.stet
- They never give out equal `Ref`s, whether by `append`, or as a record's `ref` or `link`.
- `get` refuses the other's `Ref` with `other_pool` and that pool's id, and doesn't panic.
- `append` refuses a record with such a link, before it spills or writes anything. No pool ever holds one.
- Neither call gives `other_pool` for the pool's own `Ref`s.

### Where the proofs stop
- The claims count a record as returned by a note that `visit_page` makes just after your visitor accepts it. That the notes match the visitor's real calls is only tested.
- `finish` and `drain` are proved for the visitors in this project. For each, proved.stet has one that may fail at any record.
- Nothing is proved about a `Ref` from another pool with the same id.
- Two of the pager's claims assume that reading a page of the region doesn't panic.

## What's only tested
- tests/model.tests compares a pool with a plain model after every call, and also on a small census, on pages of many sizes, and on two pools that are offered each other's `Ref`s. Beyond what's proved, that covers the calls that a visitor really gets, the numbers in a `NoRoom`, and what `victim`, `usage`, `free_pages`, `pages_on_disk` and `traffic` report.
- Which reason a `Refusal` gives, beyond what's said of `other_pool` above.
- That `append` doesn't panic on its way to refusing another pool's link.
- That the suggested order is a cheap one. For up to four partitions it's compared with every other order: none has fewer drains, and if one needs no drains or spills, then neither does the suggestion. For up to 400, it has only as many drains as any order would need.
- That a call's work doesn't grow with the pages that it leaves alone (tests/growth.tests).

Otherwise speed is only measured.

## What's checked at run time
An append is lent only one page, and a write past its end panics. Other indexes and arithmetic that the compiler couldn't prove safe are checked too.
