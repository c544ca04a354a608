// Checks what follows a visitor's failure: where the next try starts, what it costs, and the pins.
import spillway { NoRoom, Pool, Refusal, Traffic, Usage }
import ./helpers {
  Outcome, Stop, Way, accept_up_to, add, expect_fetch, fill, finish_by, follow_links, name_of,
  names, new_pool, pool_with, stop_at, visit_by, walked,
}

test "after a visitor fails, the next try starts with the record that it failed on" {
  failed = each(0..5)
  var pool = pool_with(4, [5])
  stop_at(edit pool, :finish, 0, "0:{failed}")
  add(edit pool, 0, "0:5")
  expect finish_by(edit pool, :finish, 0) == names("0", 6)[failed..]
}

test "a drain that stops puts back the page that it read through" {
  failed = each(0..8)
  var pool = pool_with(2, [8])
  expect accept_up_to(edit pool, :drain, 0, failed) == names("0", failed)
  add(edit pool, 0, "0:8")
  expect finish_by(edit pool, :drain, 0) == names("0", 9)[failed..]
}

test "after a visitor fails, its pages are free again, and the next walk starts with that record" {
  var pool = new_pool(4, 1)
  refs = fill(edit pool, 0, "0", 20)
  stopped = walked(edit pool, 0, 2, (edit walk) => {
    if name_of(walk.record()) == "0:6" { fail Stop {} }
    follow_links(edit walk)
  })

  expect stopped == Outcome { returned: names("0", 6), writes: 0, reads: 4 }
  expect pool.usage(0) == Usage { in_memory: 2, on_disk: 8 } and pool.free_pages() == 2
  expect pool.get(refs[6]) fails Refusal.spilled(0)

  var last = refs[19]
  for number in 20..24 { last = add(edit pool, 0, "0:{number}", [last]) }

  expect pool.free_pages() == 0
  expect walked(edit pool, 0, 2, follow_links)
    == Outcome { returned: names("0", 24)[6..], writes: 3, reads: 9 }
}

test "a record that has come back can still be read and linked to, until its batch is finished" {
  var pool = new_pool(4, 1)
  first = fill(edit pool, 0, "0", 4)[0]
  stop_at(edit pool, :finish, 0, "0:2")
  expect name_of(pool.get(first)) == "0:0"

  add(edit pool, 0, "0:4", [first, first])
  outcome = walked(edit pool, 0, 2, (edit walk) => if name_of(walk.record()) == "0:4" {
    expect walk.record().link_count() == 2
    for index in 0..2 {
      expect_fetch(edit walk, walk.record().link(index) else panic("a lost link"), "0:0")
    }
  })

  expect outcome.returned == ["0:2", "0:3", "0:4"] and pool.traffic() == Traffic {}
}

fn copy_payloads(edit from: Pool, edit to: Pool) {
  from.finish(0, (record, _) => _ = to.append(0, record.payload))
}

test "a visitor passes on another pool's NoRoom, and the copy carries on once there's room" {
  var from = new_pool(4, 1), to = new_pool(1, 1, id: 2)
  for name in names("0", 5) { add(edit from, 0, name) }
  to.pin(0)
  expect copy_payloads(edit from, edit to) fails NoRoom { needed: 1, available: 0 }
  expect from.usage(0) == Usage { in_memory: 3, on_disk: 0, is_pinned: false }

  // Two records have filled the other's page, so it was the third that failed.
  expect to.usage(0) == Usage { in_memory: 1, on_disk: 0, is_pinned: true }

  to.unpin(0)
  expect copy_payloads(edit from, edit to) succeeds
  expect finish_by(edit to, :drain, 0) == names("0", 5)
}

// Tries to finish partition 0, with a visitor that only accepts a record at its second offer.
fn take_second_offers(edit pool: Pool, way: Way, edit offered: List<Text>) {
  visit_by(edit pool, way, 0, record => {
    offered.push(name_of(record))
    if offered.size % 2 == 1 { fail Stop {} }
  }) catch Stop {} {}
}

// The claims go by a note that's made beside the call of the visitor, so this counts real calls.
test "a visitor that fails at every other call gets each record twice, as pages come and go" {
  drain_every = each(1, 2, 3, 100)
  var pool = pool_with(5, [8, 0]), offered = List<Text>()
  for attempt in 1..=9 {
    for _ in 0..8 { add(edit pool, 1, "Judd") }
    way: Way = if attempt % drain_every == 0 { :drain } else { :finish }
    take_second_offers(edit pool, way, edit offered)
  }

  expect offered == List.filled_by(16, call => "0:{call / 2}")
  expect pool.usage(0) fails Refusal.finished(0)
}

test "walks, finishes and drains each carry on where another stopped, and keep the pins" {
  (first, stride, is_pinned) = (each(0..3), each(0..3), each(false, true))
  var pool = pool_with(5, [8, 0]), offered = List<Text>()
  if is_pinned { pool.pin(0) }
  for attempt in 0..9 {
    for _ in 0..8 { add(edit pool, 1, "Judd") }
    expect pool.usage(0).is_pinned == is_pinned
    take_second_offers(edit pool, Way.all[(first + attempt * stride) % 3], edit offered)
  }

  expect offered == List.filled_by(16, call => "0:{call / 2}")
  expect pool.usage(0) fails Refusal.finished(0)
}

test "each finish reloads what has spilled since the last try, and a walk reads what it visits" {
  (way, pages_written, pages_read) = each((Way.finish, 12, 12), (Way.walk, 4, 6))
  var pool = pool_with(4, [6, 6]), names = List<Text>()
  for turn in 0..6 { names += accept_up_to(edit pool, way, turn % 2, 2) }

  expect names.join(" ") == "0:0 0:1 1:0 1:1 0:2 0:3 1:2 1:3 0:4 0:5 1:4 1:5"
  for partition in 0..2 {
    expect pool.usage(partition) fails Refusal.finished(told) and told == partition
  }

  expect pool.traffic() == Traffic { pages_written, pages_read }
}

test "a pin, a walk or a drain avoids those reloads, whatever is appended between tries" {
  (way, is_pinned) = each((Way.finish, true), (Way.walk, false), (Way.drain, false))
  var pool = pool_with(22, [40, 0])
  if is_pinned { pool.pin(0) }
  for turn in 0..20 {
    reads = pool.traffic().pages_read
    expect accept_up_to(edit pool, way, 0, 2) == ["0:{2 * turn}", "0:{2 * turn + 1}"]

    // A try visits two pages, and a drain also reads back the one that it borrowed.
    expect pool.traffic().pages_read - reads <= if is_pinned { 0 } else { 2 + Int(way == :drain) }
    for _ in 0..44 { add(edit pool, 1, "Judd") }
  }
}

test "a visitor's failure leaves the pins as they were" {
  is_pinned = each(false, true)
  var pool = pool_with(4, [4])
  if is_pinned { pool.pin(0) }
  expect pool.finish(0, (_, _) => fail Stop {}) fails Stop {}
  expect pool.usage(0).is_pinned == is_pinned
}

test "finish holds a pin of its own while it visits, and a failed visitor leaves the caller's" {
  pins = each(0, 1, 2)
  var pool = pool_with(5, [6, 4])
  expect pool.victim() == 0
  for _ in 0..pins { pool.pin(0) }
  expect pool.finish(0, (_, loaded) => {
    expect loaded.usage(0).is_pinned and loaded.victim() == 1
    fail Stop {}
  }) fails Stop {}

  for _ in 0..pins { expect pool.unpin(0) succeeds }
  expect not pool.usage(0).is_pinned and pool.victim() == 0
  expect pool.unpin(0) fails Refusal.not_pinned(0)
}
