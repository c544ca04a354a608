// Checks what a walk returns, and exactly which pages it moves.
import sim
import spillway { NoRoom, Pool, Ref, Refusal, Step, Traffic, Usage, Walk }
import tasks
import ./helpers { Stop, add, fill, finish_by, name_of, names, new_pool, pool_with }

fn expect_fetch(edit walk: Walk, ref: Ref, expected: Str) {
  visited = name_of(walk.record())
  walk.fetch(ref) catch _ { panic("{expected} was refused") }
  (record, fetched) = (walk.record(), walk.fetched())
  expect name_of(record) == visited and name_of(fetched) == expected and fetched.ref == ref
}

fn follow_links(edit walk: Walk) {
  partition = walk.record().ref.partition
  number = name_of(walk.record())[2..].to_int() else panic("a record is numbered")
  for index, target in [number - 1, 0] {
    if walk.record().link(index) is some(link) {
      expect_fetch(edit walk, link, "{partition}:{target}")
    }
  }
}

// The records that a walk's visitor accepted, and that walk's own traffic.
data Outcome { returned: List<Text>, writes: Int, reads: Int }

fn walked(edit pool: Pool, partition: Int, pages: Int, visit: fn(edit Walk) fails Stop) -> Outcome {
  before = pool.traffic()
  var returned = List<Text>()
  pool.walk(partition, pages, (edit walk) => {
    visit(edit walk)
    returned.push(name_of(walk.record()))
  }) catch Stop {} {}

  Outcome {
    returned,
    writes: pool.traffic().pages_written - before.pages_written,
    reads: pool.traffic().pages_read - before.pages_read,
  }
}

test "a partition that's too large to reload is walked, with each page read once" {
  var pool = pool_with(4, [20])
  expect pool.usage(0) == Usage { in_memory: 2, on_disk: 8 } and pool.free_pages() == 2
  expect pool.finish(0, (_, _) => {}) fails NoRoom { .. }
  expect pool.finishing_order() == [:walk(0)]

  expect walked(edit pool, 0, 2, follow_links)
    == Outcome { returned: names("0", 20), writes: 0, reads: 8 }
  expect pool.free_pages() == 4 and pool.pages_on_disk() == 0
  expect walked(edit pool, 0, 2, follow_links) fails Refusal.finished(0)
  expect walked(edit pool, 1, 2, follow_links) fails Refusal.no_such_partition(1)
}

test "a visitor can follow the links of fetched records, all the way back" {
  var pool = pool_with(4, [20])
  outcome = walked(edit pool, 0, 2, (edit walk) => if name_of(walk.record()) == "0:19" {
    var next = walk.record().link(0)
    for number in reverse 0..19 {
      expect_fetch(edit walk, next else panic("a lost link"), "0:{number}")
      next = walk.fetched().link(0)
    }

    expect next is none
  })

  expect outcome == Outcome { returned: names("0", 20), writes: 0, reads: 14 }
}

test "a visitor can fetch later records by Refs that it kept" {
  var pool = new_pool(4, 1)
  refs = fill(edit pool, 0, "0", 20)
  outcome = walked(edit pool, 0, 2, (edit walk) => if name_of(walk.record()) == "0:0" {
    for number in [10, 19] { expect_fetch(edit walk, refs[number], "0:{number}") }
  })

  expect outcome == Outcome { returned: names("0", 20), writes: 0, reads: 9 }
}

test "a third page keeps one that every record links to" {
  (pages, reads) = each((2, 18), (3, 10), (4, 10), (100, 10), (Int.max_value(), 10))
  var pool = new_pool(5, 1)
  fill(edit pool, 0, "0", 22, :previous_and_first)
  expect pool.pages_on_disk() == 10
  expect walked(edit pool, 0, pages, follow_links)
    == Outcome { returned: names("0", 22), writes: 0, reads }
}

test "a walk spills victims until it has its pages, and may be one itself" {
  (pages, in_memory, writes, reads) =
    each((2, [1, 3], 2, 8), (3, [1, 1], 4, 8), (100, [1, 1], 5, 9))
  var pool = pool_with(8, [20, 6, 6])
  expect [0, 1, 2].map(partition => pool.usage(partition).in_memory) == [2, 3, 3]
  expect walked(edit pool, 0, pages, follow_links)
    == Outcome { returned: names("0", 20), writes, reads }
  expect [pool.usage(1).in_memory, pool.usage(2).in_memory] == in_memory
}

test "a walk passes over a pinned partition" {
  var pool = pool_with(8, [20, 6, 6])
  pool.pin(1)
  expect walked(edit pool, 0, 100, follow_links)
    == Outcome { returned: names("0", 20), writes: 3, reads: 9 }
  expect pool.usage(1) == Usage { in_memory: 3, on_disk: 0, is_pinned: true }
}

test "a walk needs 2 pages if any of its own are on disk, and otherwise none" {
  var pool = pool_with(8, [20, 6, 6])
  pool.pin(1)
  pool.pin(2)
  before = pool.traffic()
  expect pool.walk(0, 2, (edit _) => panic("it visits nothing")) fails NoRoom {
    needed: 2,
    available: 1,
  }

  expect pool.traffic() == before and pool.usage(0).in_memory == 2

  expect walked(edit pool, 1, 100, follow_links)
    == Outcome { returned: names("1", 6), writes: 0, reads: 0 }
  expect walked(edit pool, 0, 2, follow_links)
    == Outcome { returned: names("0", 20), writes: 0, reads: 8 }
}

test "a fetch outside the partition answers as get would, and a refused one changes nothing" {
  var pool = pool_with(8, [20, 0, 0]), other = new_pool(1, 1, id: 2)
  (ones, twos) = (fill(edit pool, 1, "1", 6), fill(edit pool, 2, "2", 6))
  foreign = other.append(0, "Ames")
  outcome = walked(edit pool, 0, 2, (edit walk) => {
    follow_links(edit walk)
    if name_of(walk.record()) == "0:0" {
      expect_fetch(edit walk, twos[0], "2:0")
      expect_fetch(edit walk, ones[5], "1:5")
      expect walk.fetch(ones[0]) fails Refusal.spilled(1)
      expect walk.fetch(foreign) fails Refusal.other_pool(2)
      expect name_of(walk.fetched()) == "1:5"
    }
  })

  expect outcome == Outcome { returned: names("0", 20), writes: 2, reads: 8 }
}

test "a visitor that passes on a fetch's refusal leaves its own partition unfinished" {
  var pool = pool_with(8, [20, 0, 0])
  ones = fill(edit pool, 1, "1", 6)
  fill(edit pool, 2, "2", 6)
  pool.drain(1, _ => {})
  expect pool.walk(0, 2, (edit walk) => walk.fetch(ones[5])) fails Refusal.finished(1)
  expect walked(edit pool, 0, 2, follow_links).returned == names("0", 20)
}

test "after a visitor fails, its pages are free again, and the next walk starts with that record" {
  var pool = new_pool(4, 1)
  refs = fill(edit pool, 0, "0", 20)
  stopped = walked(edit pool, 0, 2, (edit walk) => {
    if name_of(walk.record()) == "0:6" { fail Stop {} }
    follow_links(edit walk)
  })

  expect stopped == Outcome { returned: names("0", 6), writes: 0, reads: 4 }
  expect pool.usage(0) == Usage { in_memory: 2, on_disk: 8 } and pool.free_pages() == 2
  expect pool.get(refs[6]) fails Refusal.spilled(0)

  var last = refs[19]
  for number in 20..24 { last = add(edit pool, 0, "0:{number}", [last]) }

  expect pool.free_pages() == 0
  expect walked(edit pool, 0, 2, follow_links)
    == Outcome { returned: names("0", 24)[6..], writes: 3, reads: 9 }
}

test "the order walks where there are 2 pages beside one for each partition that's left" {
  (page_count, order) = each(
    (3, [Step.drain(2), Step.drain(1), Step.walk(0)]),
    (4, [Step.drain(2), Step.walk(1), Step.walk(0)]),
    (5, [Step.walk(2), Step.walk(1), Step.walk(0)]),
  )
  (pages, counts) = (each(2, 100), [12, 14, 16])
  var pool = pool_with(page_count, counts)
  expect pool.finishing_order() == order[..]

  var returned = List<Text>()
  for step in order {
    match step {
      :finish(_) => panic("none can be reloaded")
      :walk(partition) => returned += walked(edit pool, partition, pages, follow_links).returned
      :drain(partition) => returned += finish_by(edit pool, :drain, partition)
    }
  }

  expect returned == names("2", 16) + names("1", 14) + names("0", 12)
  expect pool.free_pages() == page_count and pool.pages_on_disk() == 0
}

test "a record that an earlier visit fetched can't be read" {
  sim.allow_panics(1)
  expect tasks.isolated(() => {
    var pool = new_pool(4, 1)
    refs = fill(edit pool, 0, "0", 20)
    pool.walk(0, 2, (edit walk) => {
      if name_of(walk.record()) == "0:0" { expect_fetch(edit walk, refs[10], "0:10") }
      if name_of(walk.record()) == "0:1" { _ = walk.fetched() }
    })
  }) fails tasks.StopReport { .. }
}

test "a visitor that swaps two pools' Walks panics" {
  sim.allow_panics(1)
  expect tasks.isolated(() => {
    var a = new_pool(1, 1, id: 1), b = new_pool(1, 1, id: 2)
    _ = (a.append(0, "Ames"), b.append(0, "Byrd"))
    a.walk(0, 2, (edit outer) => {
      b.walk(0, 2, (edit inner) => swap(edit outer, edit inner)) catch _ {}
    })
  }) fails tasks.StopReport { .. }
}
