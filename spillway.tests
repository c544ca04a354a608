import sim
import tasks
import ./tests/helpers {
  Stop, Way, accept_up_to, add, finish_by, name_of, names, new_pool, page_size, pool_with, stop_at,
  visit_by,
}

test "partitions share the region, and each keeps its own order" {
  var pool = new_pool(4, 3)
  for name in ["Ames", "Byrd", "Cole", "Dunn", "Eddy"] {
    add(edit pool, if name == "Byrd" { 2 } else { 0 }, name)
  }

  expect pool.free_pages() == 1
  expect finish_by(edit pool, :finish, 0) == ["Ames", "Cole", "Dunn", "Eddy"]
  expect finish_by(edit pool, :finish, 1) == []
  expect finish_by(edit pool, :finish, 2) == ["Byrd"]
  expect pool.free_pages() == 4
}

test "a visitor can follow a link to another page" {
  var pool = new_pool(4, 1)
  head = add(edit pool, 0, "Ames")
  add(edit pool, 0, "Byrd")
  add(edit pool, 0, "Cole", [head])

  var heads = List<Text>()
  pool.finish(0, (record, loaded) => {
    if record.link(0) is some(link) { heads.push(name_of(loaded.get(link))) }
  })

  expect heads == ["Ames"]
}

test "a record may be empty or fill a page, but no more" {
  var pool = new_pool(4, 1)
  empty = pool.append(0, "")
  full = pool.append(0, "x".repeat(52))
  expect pool.get(empty).payload == "" and pool.get(full).payload == "x".repeat(52)

  too_large = Refusal.too_large(TooLarge { record_size: 61, limit: 60 })
  expect pool.append(0, "x".repeat(53)) fails Refusal(refusal) and refusal == too_large
  expect pool.append(0, "x".repeat(37), [empty, full]) fails Refusal(refusal)
    and refusal == too_large
}

test "a wrong partition is refused" {
  var pool = new_pool(4, 2)
  head = add(edit pool, 1, "Ames")
  expect pool.append(-1, "Byrd") fails Refusal.no_such_partition(-1)
  expect pool.append(2, "Byrd") fails Refusal.no_such_partition(2)
  expect pool.append(0, "Byrd", [head]) fails Refusal.link_to_other_partition(1)
  expect pool.free_pages() == 3
}

test "a finished partition returns nothing more" {
  var pool = new_pool(4, 2)
  head = add(edit pool, 1, "Ames")
  expect finish_by(edit pool, :finish, 1) == ["Ames"]
  expect finish_by(edit pool, :finish, 1) fails Refusal.finished(1)
  expect pool.append(1, "Byrd") fails Refusal.finished(1)
  expect pool.get(head) fails Refusal.finished(1)
}

test "after a visitor fails, the next try starts with the record that it failed on" {
  failed = each(0..5)
  var pool = pool_with(4, [5])
  stop_at(edit pool, :finish, 0, "0:{failed}")
  add(edit pool, 0, "0:5")
  expect finish_by(edit pool, :finish, 0) == names("0", 6)[failed..]
}

test "the largest partition spills, and goes on appending to the page that it keeps" {
  var pool = new_pool(4, 2)
  first = add(edit pool, 1, "Ames")
  for name in ["Byrd", "Cole", "Dunn", "Eddy"] { add(edit pool, 1, name) }
  for name in ["Ives", "Judd", "Kerr"] { add(edit pool, 0, name) }
  expect pool.usage(1) == Usage { in_memory: 1, on_disk: 2 }
  expect pool.get(first) fails Refusal.spilled(1)

  add(edit pool, 1, "Ford")
  expect pool.usage(1) == Usage { in_memory: 1, on_disk: 2 }
  expect finish_by(edit pool, :finish, 1) == ["Ames", "Byrd", "Cole", "Dunn", "Eddy", "Ford"]
  expect finish_by(edit pool, :finish, 0) == ["Ives", "Judd", "Kerr"]
}

test "a tie goes to the lowest number, even if another partition is asking" {
  var pool = pool_with(7, [2, 6, 6])
  expect pool.victim() == 1
  add(edit pool, 2, "Ames")
  expect pool.usage(1) == Usage { in_memory: 1, on_disk: 2 }
  expect pool.usage(2) == Usage { in_memory: 4, on_disk: 0 }
}

test "a partition that's its own victim is left with just the new page" {
  pool = pool_with(4, [2, 8])
  expect pool.usage(1) == Usage { in_memory: 1, on_disk: 3 }
}

test "one page for each partition is enough to append without end" {
  var pool = pool_with(2, [2, 2])
  expect pool.victim() is none
  for number in 0..100 { add(edit pool, number % 2, "Ames") }
  expect pool.usage(0) == Usage { in_memory: 1, on_disk: 25 }
  expect pool.traffic() == Traffic { pages_written: 50, pages_read: 0 }
}

test "a partition can't start while every page is another's last" {
  var pool = pool_with(2, [2, 2, 0])
  expect pool.append(2, "Ames") fails NoRoom { needed: 1, available: 0 }
  finish_by(edit pool, :finish, 0)
  add(edit pool, 2, "Ames")
  expect finish_by(edit pool, :finish, 2) == ["Ames"]
}

test "a reload that can't fit spills nothing" {
  var pool = pool_with(4, [8, 4])
  before = pool.traffic()
  expect finish_by(edit pool, :finish, 0) fails NoRoom { needed: 3, available: 2 }
  expect pool.traffic() == before and pool.usage(1) == Usage { in_memory: 2, on_disk: 0 }
}

test "a pinned partition is passed over, however large it is" {
  var pool = pool_with(6, [8, 4, 0])
  pool.pin(0)
  add(edit pool, 2, "Ames")
  expect pool.usage(0) == Usage { in_memory: 4, on_disk: 0, is_pinned: true }
  expect pool.usage(1) == Usage { in_memory: 1, on_disk: 1 }
}

test "a pinned partition is refused a page rather than spilled, and loses nothing" {
  var pool = pool_with(each(1, 2), [2])
  pool.pin(0)
  while pool.free_pages() > 0 { _ = pool.append(0, "x".repeat(52)) }
  expect pool.append(0, "Ames") fails NoRoom { needed: 1, available: 0 }
  expect pool.traffic() == Traffic {}
  expect finish_by(edit pool, :finish, 0).starts_with(names("0", 2))
}

test "a partition stays pinned until each pin is undone" {
  var pool = pool_with(4, [6])
  pool.pin(0)
  pool.pin(0)
  pool.unpin(0)
  expect pool.victim() is none
  pool.unpin(0)
  expect pool.victim() == 0
  expect pool.unpin(0) fails Refusal.not_pinned(0)
}

test "a link that was made to a record on disk works once the partition is pinned" {
  var pool = new_pool(4, 2)
  head = add(edit pool, 0, "Ames")
  for name in ["Byrd", "Cole"] { add(edit pool, 0, name) }
  for _ in 0..5 { add(edit pool, 1, "Judd") }
  expect pool.get(head) fails Refusal.spilled(0)

  add(edit pool, 0, "Dunn")
  member = add(edit pool, 0, "Eddy", [head])
  pool.pin(0)
  expect name_of(pool.get(try pool.get(member).link(0))) == "Ames"
}

test "a visitor's failure leaves the pins as they were" {
  is_pinned = each(false, true)
  var pool = pool_with(4, [4])
  if is_pinned { pool.pin(0) }
  expect pool.finish(0, (_, _) => fail Stop {}) fails Stop {}
  expect pool.usage(0).is_pinned == is_pinned
}

test "a partition that's larger than the region is drained with its links intact" {
  var pool = new_pool(1, 1), refs = [add(edit pool, 0, "0")].list()
  for number in 1..100 {
    ref = add(edit pool, 0, "{number}", [refs[number / 2]])
    refs.push(ref)
  }

  var seen = 0
  pool.drain(0, record => {
    expect name_of(record) == "{seen}" and record.ref == refs[seen]
    expect record.link(0) == if seen == 0 { none } else { some(refs[seen / 2]) }
    seen += 1
  })

  expect seen == 100 and pool.free_pages() == 1 and pool.pages_on_disk() == 0
}

test "a drain that stops puts back the page that it read through" {
  failed = each(0..8)
  var pool = pool_with(2, [8])
  expect accept_up_to(edit pool, :drain, 0, failed) == names("0", failed)
  add(edit pool, 0, "0:8")
  expect finish_by(edit pool, :drain, 0) == names("0", 9)[failed..]
}

test "the suggested order finishes partitions that don't fit in the order of their numbers" {
  var pool = pool_with(4, [8, 6, 4])
  expect finish_by(edit pool, :finish, 0) fails NoRoom { .. }
  expect pool.finishing_order() == [:finish(2), :finish(1), :finish(0)]

  for partition in [2, 1, 0] { finish_by(edit pool, :finish, partition) }
  expect pool.finishing_order() == []
}

test "a failure says what was wrong" {
  expect "{NoRoom { needed: 3, available: 2 }}" == "needed 3 pages of memory, but could only free 2"
  expect "{Refusal.too_large(TooLarge { record_size: 25, limit: 24 })}"
    == "a record needs 25 bytes, and a page holds 24"
  expect "{Refusal.other_pool(1)}" == "the record belongs to pool 1"
  expect "{Refusal.not_finished(3)}" == "partition 3 isn't finished"
  expect "{Refusal.earlier_batch(3)}" == "the record belongs to an earlier batch of partition 3"
}

test "a write that would run a byte past its page panics, though another page follows" {
  sim.allow_panics(1)
  expect tasks.isolated(() => {
    var pool = pool_with(2, [2, 2])
    pool.pager.edit_last_page(0, pool.tails[0].frame, (edit bytes) => {
      page.write_record(edit bytes, Ref(pool.id, 0, 0, 0, page_size - 15), "Ames", [])
    })
  }) fails tasks.StopReport { .. }
}

test "a reused frame's old records stay hidden, even where the new ones end on their boundary" {
  var pool = pool_with(1, [2, 0])
  expect finish_by(edit pool, :finish, 0) == names("0", 2)
  add(edit pool, 1, "Ames")
  expect finish_by(edit pool, each(Way.all), 1) == ["Ames"]
}

test "every call gives the same reason for a wrong partition" {
  (partition, reason) = each(
    (-1, Refusal.no_such_partition(-1)),
    (2, Refusal.no_such_partition(2)),
    (1, Refusal.finished(1)),
  )
  var pool = pool_with(4, [2, 2])
  pool.pin(1)
  pool.drain(1, _ => {})

  expect pool.append(partition, "") fails Refusal(told) and told == reason
  expect pool.usage(partition) fails Refusal(told) and told == reason
  expect pool.pin(partition) fails Refusal(told) and told == reason
  expect pool.unpin(partition) fails Refusal(told) and told == reason
  expect pool.finish(partition, (_, _) => {}) fails Refusal(told) and told == reason
  expect pool.walk(partition, 2, (edit _) => {}) fails Refusal(told) and told == reason
  expect pool.drain(partition, _ => {}) fails Refusal(told) and told == reason
}

// Tries to finish partition 0, with a visitor that only accepts a record at its second offer.
fn take_second_offers(edit pool: Pool, way: Way, edit offered: List<Text>) {
  visit_by(edit pool, way, 0, record => {
    offered.push(name_of(record))
    if offered.size % 2 == 1 { fail Stop {} }
  }) catch Stop {} {}
}

// The claims go by a note that's made beside the call of the visitor, so this counts real calls.
test "a visitor that fails at every other call gets each record twice, as pages come and go" {
  drain_every = each(1, 2, 3, 100)
  var pool = pool_with(5, [8, 0]), offered = List<Text>()
  for attempt in 1..=9 {
    for _ in 0..8 { add(edit pool, 1, "Judd") }
    way: Way = if attempt % drain_every == 0 { :drain } else { :finish }
    take_second_offers(edit pool, way, edit offered)
  }

  expect offered == List.filled_by(16, call => "0:{call / 2}")
  expect pool.usage(0) fails Refusal.finished(0)
}

test "walks, finishes and drains each carry on where another stopped, and keep the pins" {
  (first, stride, is_pinned) = (each(0..3), each(0..3), each(false, true))
  var pool = pool_with(5, [8, 0]), offered = List<Text>()
  if is_pinned { pool.pin(0) }
  for attempt in 0..9 {
    for _ in 0..8 { add(edit pool, 1, "Judd") }
    expect pool.usage(0).is_pinned == is_pinned
    take_second_offers(edit pool, Way.all[(first + attempt * stride) % 3], edit offered)
  }

  expect offered == List.filled_by(16, call => "0:{call / 2}")
  expect pool.usage(0) fails Refusal.finished(0)
}
