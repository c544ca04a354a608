// Checks what a walk returns, and exactly which pages it moves.
import sim
import spillway { NoRoom, Refusal, Usage }
import tasks
import ./helpers {
  Outcome, expect_fetch, fill, follow_links, name_of, names, new_pool, pool_with, walked,
}

test "a partition that's too large to reload is walked, with each page read once" {
  var pool = pool_with(4, [20])
  expect pool.usage(0) == Usage { in_memory: 2, on_disk: 8 } and pool.free_pages() == 2
  expect pool.finish(0, (_, _) => {}) fails NoRoom { .. }
  expect pool.finishing_order() == [:walk(0)]

  expect walked(edit pool, 0, 2, follow_links)
    == Outcome { returned: names("0", 20), writes: 0, reads: 8 }
  expect pool.free_pages() == 4 and pool.pages_on_disk() == 0
  expect walked(edit pool, 0, 2, follow_links) fails Refusal.finished(0)
  expect walked(edit pool, 1, 2, follow_links) fails Refusal.no_such_partition(1)
}

test "a visitor can follow the links of fetched records, all the way back" {
  var pool = pool_with(4, [20])
  outcome = walked(edit pool, 0, 2, (edit walk) => if name_of(walk.record()) == "0:19" {
    var next = walk.record().link(0)
    for number in reverse 0..19 {
      expect_fetch(edit walk, next else panic("a lost link"), "0:{number}")
      next = walk.fetched().link(0)
    }

    expect next is none
  })

  expect outcome == Outcome { returned: names("0", 20), writes: 0, reads: 14 }
}

test "a visitor can fetch later records by Refs that it kept" {
  var pool = new_pool(4, 1)
  refs = fill(edit pool, 0, "0", 20)
  outcome = walked(edit pool, 0, 2, (edit walk) => if name_of(walk.record()) == "0:0" {
    for number in [10, 19] { expect_fetch(edit walk, refs[number], "0:{number}") }
  })

  expect outcome == Outcome { returned: names("0", 20), writes: 0, reads: 9 }
}

test "a third page keeps one that every record links to" {
  (pages, reads) = each((2, 18), (3, 10), (4, 10), (100, 10), (Int.max_value(), 10))
  var pool = new_pool(5, 1)
  fill(edit pool, 0, "0", 22, :previous_and_first)
  expect pool.pages_on_disk() == 10
  expect walked(edit pool, 0, pages, follow_links)
    == Outcome { returned: names("0", 22), writes: 0, reads }
}

test "a walk spills victims until it has its pages, and may be one itself" {
  (pages, in_memory, writes, reads) =
    each((2, [1, 3], 2, 8), (3, [1, 1], 4, 8), (100, [1, 1], 5, 9))
  var pool = pool_with(8, [20, 6, 6])
  expect [0, 1, 2].map(partition => pool.usage(partition).in_memory) == [2, 3, 3]
  expect walked(edit pool, 0, pages, follow_links)
    == Outcome { returned: names("0", 20), writes, reads }
  expect [pool.usage(1).in_memory, pool.usage(2).in_memory] == in_memory
}

test "a walk passes over a pinned partition" {
  var pool = pool_with(8, [20, 6, 6])
  pool.pin(1)
  expect walked(edit pool, 0, 100, follow_links)
    == Outcome { returned: names("0", 20), writes: 3, reads: 9 }
  expect pool.usage(1) == Usage { in_memory: 3, on_disk: 0, is_pinned: true }
}

test "a walk needs 2 pages if any of its own are on disk, and otherwise none" {
  var pool = pool_with(8, [20, 6, 6])
  pool.pin(1)
  pool.pin(2)
  before = pool.traffic()
  expect pool.walk(0, 2, (edit _) => panic("it visits nothing")) fails NoRoom {
    needed: 2,
    available: 1,
  }

  expect pool.traffic() == before and pool.usage(0).in_memory == 2

  expect walked(edit pool, 1, 100, follow_links)
    == Outcome { returned: names("1", 6), writes: 0, reads: 0 }
  expect walked(edit pool, 0, 2, follow_links)
    == Outcome { returned: names("0", 20), writes: 0, reads: 8 }
}

test "a fetch outside the partition answers as get would, and a refused one changes nothing" {
  var pool = pool_with(8, [20, 0, 0]), other = new_pool(1, 1, id: 2)
  (ones, twos) = (fill(edit pool, 1, "1", 6), fill(edit pool, 2, "2", 6))
  foreign = other.append(0, "Ames")
  outcome = walked(edit pool, 0, 2, (edit walk) => {
    follow_links(edit walk)
    if name_of(walk.record()) == "0:0" {
      expect_fetch(edit walk, twos[0], "2:0")
      expect_fetch(edit walk, ones[5], "1:5")
      expect walk.fetch(ones[0]) fails Refusal.spilled(1)
      expect walk.fetch(foreign) fails Refusal.other_pool(2)
      expect name_of(walk.fetched()) == "1:5"
    }
  })

  expect outcome == Outcome { returned: names("0", 20), writes: 2, reads: 8 }
}

test "a visitor that passes on a fetch's refusal leaves its own partition unfinished" {
  var pool = pool_with(8, [20, 0, 0])
  ones = fill(edit pool, 1, "1", 6)
  fill(edit pool, 2, "2", 6)
  pool.drain(1, _ => {})
  expect pool.walk(0, 2, (edit walk) => walk.fetch(ones[5])) fails Refusal.finished(1)
  expect walked(edit pool, 0, 2, follow_links).returned == names("0", 20)
}

test "a record that an earlier visit fetched can't be read" {
  sim.allow_panics(1)
  expect tasks.isolated(() => {
    var pool = new_pool(4, 1)
    refs = fill(edit pool, 0, "0", 20)
    pool.walk(0, 2, (edit walk) => {
      if name_of(walk.record()) == "0:0" { expect_fetch(edit walk, refs[10], "0:10") }
      if name_of(walk.record()) == "0:1" { _ = walk.fetched() }
    })
  }) fails tasks.StopReport { .. }
}
