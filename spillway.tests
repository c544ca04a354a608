import sim
import tasks

// A page of this size holds two records that each have four bytes and no links.
const small_page = 28

fn Pool.finish_as_text(edit self, partition: Int) -> Text {
  var payloads = List<Text>()
  @finish(partition, (record, _) => payloads.push(record.payload.utf8_lossy()))
  payloads.join(" ")
}

test "partitions share the region, and each keeps its own order" {
  var pool = Pool(small_page, 4, 3, id: 1)
  for name in ["Ames", "Byrd", "Cole", "Dunn", "Eddy"] {
    _ = pool.append(if name == "Byrd" { 2 } else { 0 }, name)
  }

  expect pool.free_pages() == 1
  expect pool.finish_as_text(0) == "Ames Cole Dunn Eddy"
  expect pool.finish_as_text(1) == ""
  expect pool.finish_as_text(2) == "Byrd"
  expect pool.free_pages() == 4
}

test "a visitor can follow a link to another page" {
  var pool = Pool(small_page, 4, 1, id: 1)
  head = pool.append(0, "Ames")
  _ = pool.append(0, "Byrd", [head])

  var heads = List<Text>()
  pool.finish(0, (record, loaded) => {
    if record.link(0) is some(link) { heads.push(loaded.get(link).payload.utf8_lossy()) }
  })

  expect heads == ["Ames"]
}

test "a record may be empty or fill a page, but no more" {
  var pool = Pool(small_page, 4, 1, id: 1)
  empty = pool.append(0, "")
  full = pool.append(0, "x".repeat(16))
  expect pool.get(empty).payload == "" and pool.get(full).payload == "x".repeat(16)

  too_large = Refusal.too_large(TooLarge { record_size: 25, limit: 24 })
  expect pool.append(0, "x".repeat(17)) fails Refusal(refusal) and refusal == too_large
  expect pool.append(0, "x", [empty, full]) fails Refusal(refusal) and refusal == too_large
}

test "a wrong partition is refused" {
  var pool = Pool(small_page, 4, 2, id: 1)
  head = pool.append(1, "Ames")
  expect pool.append(-1, "Byrd") fails Refusal.no_such_partition(-1)
  expect pool.append(2, "Byrd") fails Refusal.no_such_partition(2)
  expect pool.append(0, "Byrd", [head]) fails Refusal.link_to_other_partition(1)
  expect pool.free_pages() == 3
}

test "a finished partition returns nothing more" {
  var pool = Pool(small_page, 4, 2, id: 1)
  head = pool.append(1, "Ames")
  expect pool.finish_as_text(1) == "Ames"
  expect pool.finish_as_text(1) fails Refusal.finished(1)
  expect pool.append(1, "Byrd") fails Refusal.finished(1)
  expect pool.get(head) fails Refusal.finished(1)
}

data Stop {}

test "after a visitor fails, the next try starts with the record that it failed on" {
  names = ["Ames", "Byrd", "Cole", "Dunn", "Eddy"].list()
  stop_at = each(0..5)
  var pool = Pool(small_page, 4, 1, id: 1)
  for name in names { _ = pool.append(0, name) }

  expect pool.finish(0, (record, _) => if record.payload == names[stop_at] {
    fail Stop {}
  }) fails Stop {}

  _ = pool.append(0, "Ford")
  expect pool.finish_as_text(0) == names[stop_at..].join(" ") + " Ford"
}

// Gives each partition, in turn, that many full pages.
fn pool_with(page_count: PageCount, pages: [Int]) -> Pool {
  var pool = Pool(small_page, page_count, pages.size, id: 1)
  for partition, count in pages {
    for number in 0..2 * count { _ = pool.append(partition, number.zero_pad(4)) }
  }

  pool
}

test "the largest partition spills, and goes on appending to the page that it keeps" {
  var pool = Pool(small_page, 4, 2, id: 1)
  first = pool.append(1, "Ames")
  for name in ["Byrd", "Cole", "Dunn", "Eddy"] { _ = pool.append(1, name) }
  for name in ["Ives", "Judd", "Kerr"] { _ = pool.append(0, name) }
  expect pool.usage(1) == Usage { in_memory: 1, on_disk: 2 }
  expect pool.get(first) fails Refusal.spilled(1)

  _ = pool.append(1, "Ford")
  expect pool.usage(1) == Usage { in_memory: 1, on_disk: 2 }
  expect pool.finish_as_text(1) == "Ames Byrd Cole Dunn Eddy Ford"
  expect pool.finish_as_text(0) == "Ives Judd Kerr"
}

test "a tie goes to the lowest number, even if another partition is asking" {
  var pool = pool_with(7, [1, 3, 3])
  expect pool.victim() == 1
  _ = pool.append(2, "Ames")
  expect pool.usage(1) == Usage { in_memory: 1, on_disk: 2 }
  expect pool.usage(2) == Usage { in_memory: 4, on_disk: 0 }
}

test "a partition that's its own victim is left with just the new page" {
  pool = pool_with(4, [1, 4])
  expect pool.usage(1) == Usage { in_memory: 1, on_disk: 3 }
}

test "one page for each partition is enough to append without end" {
  var pool = pool_with(2, [1, 1])
  expect pool.victim() is none
  for number in 0..100 { _ = pool.append(number % 2, "Ames") }
  expect pool.usage(0) == Usage { in_memory: 1, on_disk: 25 }
  expect pool.traffic() == Traffic { pages_written: 50, pages_read: 0 }
}

test "a partition can't start while every page is another's last" {
  var pool = pool_with(2, [1, 1, 0])
  expect pool.append(2, "Ames") fails NoRoom { needed: 1, available: 0 }
  _ = pool.finish_as_text(0)
  _ = pool.append(2, "Ames")
  expect pool.finish_as_text(2) == "Ames"
}

test "a reload that can't fit spills nothing" {
  var pool = pool_with(4, [4, 2])
  before = pool.traffic()
  expect pool.finish_as_text(0) fails NoRoom { needed: 3, available: 2 }
  expect pool.traffic() == before and pool.usage(1) == Usage { in_memory: 2, on_disk: 0 }
}

test "a pinned partition is passed over, however large it is" {
  var pool = pool_with(6, [4, 2, 0])
  pool.pin(0)
  _ = pool.append(2, "Ames")
  expect pool.usage(0) == Usage { in_memory: 4, on_disk: 0, is_pinned: true }
  expect pool.usage(1) == Usage { in_memory: 1, on_disk: 1 }
}

test "a pinned partition is refused a page rather than spilled, and loses nothing" {
  var pool = pool_with(each(1, 2), [1])
  pool.pin(0)
  while pool.free_pages() > 0 { _ = pool.append(0, "x".repeat(16)) }
  expect pool.append(0, "Ames") fails NoRoom { needed: 1, available: 0 }
  expect pool.traffic() == Traffic {}
  expect pool.finish_as_text(0).starts_with("0000 0001")
}

test "a partition stays pinned until each pin is undone" {
  var pool = pool_with(4, [3])
  pool.pin(0)
  pool.pin(0)
  pool.unpin(0)
  expect pool.victim() is none
  pool.unpin(0)
  expect pool.victim() == 0
  expect pool.unpin(0) fails Refusal.not_pinned(0)
}

test "a link that was made to a record on disk works once the partition is pinned" {
  var pool = Pool(small_page, 4, 2, id: 1)
  head = pool.append(0, "Ames")
  for name in ["Byrd", "Cole"] { _ = pool.append(0, name) }
  for _ in 0..5 { _ = pool.append(1, "Judd") }
  expect pool.get(head) fails Refusal.spilled(0)

  member = pool.append(0, "Dunn", [head])
  pool.pin(0)
  expect pool.get(try pool.get(member).link(0)).payload == "Ames"
}

test "a visitor's failure leaves the pins as they were" {
  is_pinned = each(false, true)
  var pool = pool_with(4, [2])
  if is_pinned { pool.pin(0) }
  expect pool.finish(0, (_, _) => fail Stop {}) fails Stop {}
  expect pool.usage(0).is_pinned == is_pinned
}

test "a partition that's larger than the region is drained with its links intact" {
  var pool = Pool(small_page, 1, 1, id: 1), refs = [pool.append(0, "0")].list()
  for number in 1..50 {
    ref = pool.append(0, "{number}", [refs[number / 2]])
    refs.push(ref)
  }

  var seen = 0
  pool.drain(0, record => {
    expect record.payload == "{seen}" and record.ref == refs[seen]
    expect record.link(0) == if seen == 0 { none } else { some(refs[seen / 2]) }
    seen += 1
  })

  expect seen == 50 and pool.free_pages() == 1 and pool.pages_on_disk() == 0
}

test "a drain that stops puts back the page that it read through" {
  stop_at = each(0..8)
  var pool = pool_with(2, [4]), payloads = List<Text>()
  for attempt in 0..2 {
    pool.drain(0, record => {
      if attempt == 0 and payloads.size == stop_at { fail Stop {} }
      payloads.push(record.payload.utf8_lossy())
    }) catch Stop {} {
      _ = pool.append(0, "Ames")
    }
  }

  expect payloads.join(" ") == "0000 0001 0002 0003 0004 0005 0006 0007 Ames"
}

test "the suggested order finishes partitions that don't fit in the order of their numbers" {
  var pool = pool_with(4, [4, 3, 2])
  expect pool.finish_as_text(0) fails NoRoom { .. }
  expect pool.finishing_order() == [:finish(2), :finish(1), :finish(0)]

  for partition in [2, 1, 0] { _ = pool.finish_as_text(partition) }
  expect pool.finishing_order() == []
}

test "a failure says what was wrong" {
  expect "{NoRoom { needed: 3, available: 2 }}" == "needed 3 pages of memory, but could only free 2"
  expect "{Refusal.too_large(TooLarge { record_size: 25, limit: 24 })}"
    == "a record needs 25 bytes, and a page holds 24"
  expect "{Refusal.other_pool(1)}" == "the record belongs to pool 1"
  expect "{Refusal.not_finished(3)}" == "partition 3 isn't finished"
  expect "{Refusal.earlier_batch(3)}" == "the record belongs to an earlier batch of partition 3"
}

test "a write that would run a byte past its page panics, though another page follows" {
  sim.allow_panics(1)
  expect tasks.isolated(() => {
    var pool = pool_with(2, [1, 1])
    pool.pager.edit_last_page(0, pool.tails[0].frame, (edit bytes) => {
      page.write_record(edit bytes, Ref(pool.id, 0, 0, 0, small_page - 15), "Ames", [])
    })
  }) fails tasks.StopReport { .. }
}

test "a reused frame's old records stay hidden, even where the new ones end on their boundary" {
  is_drained = each(false, true)
  var pool = pool_with(1, [1, 0]), payloads = List<Text>()
  expect pool.finish_as_text(0) == "0000 0001"
  _ = pool.append(1, "Ames")
  if is_drained {
    pool.drain(1, record => payloads.push(record.payload.utf8_lossy()))
  } else {
    payloads.push(pool.finish_as_text(1))
  }

  expect payloads == ["Ames"]
}

test "every call gives the same reason for a wrong partition" {
  (partition, reason) = each(
    (-1, Refusal.no_such_partition(-1)),
    (2, Refusal.no_such_partition(2)),
    (1, Refusal.finished(1)),
  )
  var pool = pool_with(4, [1, 1])
  pool.pin(1)
  pool.drain(1, _ => {})

  expect pool.append(partition, "") fails Refusal(told) and told == reason
  expect pool.usage(partition) fails Refusal(told) and told == reason
  expect pool.pin(partition) fails Refusal(told) and told == reason
  expect pool.unpin(partition) fails Refusal(told) and told == reason
  expect pool.finish(partition, (_, _) => {}) fails Refusal(told) and told == reason
  expect pool.walk(partition, 2, (edit _) => {}) fails Refusal(told) and told == reason
  expect pool.drain(partition, _ => {}) fails Refusal(told) and told == reason
}

// The claims go by a note that's made beside the call of the visitor, so this counts real calls.
test "a visitor that fails at every other call gets each record twice, as pages come and go" {
  drain_every = each(1, 2, 3, 100)
  var pool = pool_with(5, [4, 0]), offered = List<Text>()
  for attempt in 1..=9 {
    for _ in 0..8 { _ = pool.append(1, "Judd") }
    {
      if attempt % drain_every == 0 {
        pool.drain(0, record => take_second_offer(edit offered, record))
      } else {
        pool.finish(0, (record, _) => take_second_offer(edit offered, record))
      }
    } catch Stop {} {}
  }

  expect offered == List.filled_by(16, call => (call / 2).zero_pad(4))
  expect pool.usage(0) fails Refusal.finished(0)
}

test "walks, finishes and drains each carry on where another stopped, and keep the pins" {
  (first, stride, is_pinned) = (each(0..3), each(0..3), each(false, true))
  var pool = pool_with(5, [4, 0]), offered = List<Text>()
  if is_pinned { pool.pin(0) }
  for attempt in 0..9 {
    for _ in 0..8 { _ = pool.append(1, "Judd") }
    expect pool.usage(0).is_pinned == is_pinned
    {
      match (first + attempt * stride) % 3 {
        0 => pool.walk(0, 2, (edit walk) => take_second_offer(edit offered, walk.record()))
        1 => pool.finish(0, (record, _) => take_second_offer(edit offered, record))
        else => pool.drain(0, record => take_second_offer(edit offered, record))
      }
    } catch Stop {} {}
  }

  expect offered == List.filled_by(16, call => (call / 2).zero_pad(4))
  expect pool.usage(0) fails Refusal.finished(0)
}

fn take_second_offer(edit offered: List<Text>, record: Record) {
  offered.push(record.payload.utf8_lossy())
  if offered.size % 2 == 1 { fail Stop {} }
}
