// Checks which partition spills, what a pin changes about that, and that the pages come back.
import spillway { NoRoom, Pool, Refusal, Traffic, Usage }
import ./helpers { Way, add, finish_by, name_of, names, new_pool, pool_with }

test "the largest partition spills, and goes on appending to the page that it keeps" {
  var pool = new_pool(4, 2)
  first = add(edit pool, 1, "Ames")
  for name in ["Byrd", "Cole", "Dunn", "Eddy"] { add(edit pool, 1, name) }
  for name in ["Ives", "Judd", "Kerr"] { add(edit pool, 0, name) }
  expect pool.usage(1) == Usage { in_memory: 1, on_disk: 2 }
  expect pool.get(first) fails Refusal.spilled(1)

  add(edit pool, 1, "Ford")
  expect pool.usage(1) == Usage { in_memory: 1, on_disk: 2 }
  expect finish_by(edit pool, :finish, 1) == ["Ames", "Byrd", "Cole", "Dunn", "Eddy", "Ford"]
  expect finish_by(edit pool, :finish, 0) == ["Ives", "Judd", "Kerr"]
}

test "a tie goes to the lowest number, even if another partition is asking" {
  var pool = pool_with(7, [2, 6, 6])
  expect pool.victim() == 1
  add(edit pool, 2, "Ames")
  expect pool.usage(1) == Usage { in_memory: 1, on_disk: 2 }
  expect pool.usage(2) == Usage { in_memory: 4, on_disk: 0 }
}

test "a partition that's its own victim is left with just the new page" {
  pool = pool_with(4, [2, 8])
  expect pool.usage(1) == Usage { in_memory: 1, on_disk: 3 }
}

test "one page for each partition is enough to append without end" {
  var pool = pool_with(2, [2, 2])
  expect pool.victim() is none
  for number in 0..100 { add(edit pool, number % 2, "Ames") }
  expect pool.usage(0) == Usage { in_memory: 1, on_disk: 25 }
  expect pool.traffic() == Traffic { pages_written: 50, pages_read: 0 }
}

test "a partition can't start while every page is another's last" {
  var pool = pool_with(2, [2, 2, 0])
  expect pool.append(2, "Ames") fails NoRoom { needed: 1, available: 0 }
  finish_by(edit pool, :finish, 0)
  add(edit pool, 2, "Ames")
  expect finish_by(edit pool, :finish, 2) == ["Ames"]
}

test "a reload that can't fit spills nothing" {
  var pool = pool_with(4, [8, 4])
  before = pool.traffic()
  expect finish_by(edit pool, :finish, 0) fails NoRoom { needed: 3, available: 2 }
  expect pool.traffic() == before and pool.usage(1) == Usage { in_memory: 2, on_disk: 0 }
}

test "a pinned partition is passed over, however large it is" {
  var pool = pool_with(6, [8, 4, 0])
  pool.pin(0)
  add(edit pool, 2, "Ames")
  expect pool.usage(0) == Usage { in_memory: 4, on_disk: 0, is_pinned: true }
  expect pool.usage(1) == Usage { in_memory: 1, on_disk: 1 }
}

test "a pinned partition is refused a page rather than spilled, and loses nothing" {
  var pool = pool_with(each(1, 2), [2])
  pool.pin(0)
  while pool.free_pages() > 0 { _ = pool.append(0, "x".repeat(52)) }
  expect pool.append(0, "Ames") fails NoRoom { needed: 1, available: 0 }
  expect pool.traffic() == Traffic {}
  expect finish_by(edit pool, :finish, 0).starts_with(names("0", 2))
}

test "an empty partition can be pinned and finished, though no page is free and none can spill" {
  var pool = pool_with(2, [4, 0])
  pool.pin(0)
  expect pool.free_pages() == 0 and pool.victim() is none
  expect pool.pin(1) succeeds
  expect finish_by(edit pool, each(Way.all), 1) == []
  expect pool.usage(1) fails Refusal.finished(1)
  expect pool.free_pages() == 0 and pool.traffic() == Traffic {}
}

test "a partition stays pinned until each pin is undone" {
  var pool = pool_with(4, [6])
  pool.pin(0)
  pool.pin(0)
  pool.unpin(0)
  expect pool.victim() is none
  pool.unpin(0)
  expect pool.victim() == 0
  expect pool.unpin(0) fails Refusal.not_pinned(0)
}

test "a link that was made to a record on disk works once the partition is pinned" {
  var pool = new_pool(4, 2)
  head = add(edit pool, 0, "Ames")
  for name in ["Byrd", "Cole"] { add(edit pool, 0, name) }
  for _ in 0..5 { add(edit pool, 1, "Judd") }
  expect pool.get(head) fails Refusal.spilled(0)

  add(edit pool, 0, "Dunn")
  member = add(edit pool, 0, "Eddy", [head])
  pool.pin(0)
  expect name_of(pool.get(try pool.get(member).link(0))) == "Ames"
}

// A block of the disk has three of these pages, two or one.
test "pages come back unchanged from reused space, at sizes on each side of a block's" {
  page_size = each(255, 256, 511, 512, 513)
  payloads = List.filled_by(21, seed => List.filled_by(page_size - 12, at => u8((seed + at) % 251)))
  var pool = Pool(page_size, page_count: 2, partition_count: 2, id: 1)
  for turn in 0..7 {
    for partition in 0..2 { _ = pool.append(partition, payloads[7 * partition + turn]) }
  }

  expect pool.pages_on_disk() == 12

  var returned = List<List<u8>>()
  pool.drain(0, record => returned.push(record.payload))
  expect returned == payloads[..7]
  pool.reopen(0)
  for payload in payloads[14..] { _ = pool.append(0, payload) }
  pool.drain(1, record => returned.push(record.payload))
  expect returned == payloads[..14]
  pool.drain(0, record => returned.push(record.payload))
  expect returned == payloads
  expect pool.traffic() == Traffic { pages_written: 21, pages_read: 21 }
}
