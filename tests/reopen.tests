// Checks that a finished partition can take one batch after another.
import spillway { NoRoom, Refusal, Step, Traffic, Usage }
import ./helpers { Way, fill, finish_by, name_of, names, new_pool, stop_at }

const no_pages = Usage { in_memory: 0, on_disk: 0 }

test "a reopened partition is empty, and returns just its new batch" {
  var pool = new_pool(4, 1)
  fill(edit pool, 0, "first", 6)
  finish_by(edit pool, each(Way.all), 0)
  expect pool.append(0, "x") fails Refusal.finished(0)

  pool.reopen(0)
  expect pool.usage(0) == no_pages and pool.free_pages() == 4
  fill(edit pool, 0, "late", 3)
  expect pool.usage(0) == Usage { in_memory: 2, on_disk: 0 }
  expect finish_by(edit pool, each(Way.all), 0) == names("late", 3)
  expect pool.append(0, "x") fails Refusal.finished(0)
}

test "only a finished partition can be reopened" {
  var pool = new_pool(4, 2)
  expect pool.reopen(2) fails Refusal.no_such_partition(2)
  expect pool.reopen(-1) fails Refusal.no_such_partition(-1)
  expect pool.reopen(1) fails Refusal.not_finished(1)

  fill(edit pool, 0, "first", 3)
  stop_at(edit pool, :finish, 0, "first:1")
  expect pool.reopen(0) fails Refusal.not_finished(0)
  expect finish_by(edit pool, :finish, 0) == ["first:1", "first:2"]
  expect pool.reopen(0) succeeds
  expect pool.reopen(0) fails Refusal.not_finished(0)
}

test "a reopened partition has none of its old pins" {
  var pool = new_pool(4, 1)
  fill(edit pool, 0, "first", 2)
  for _ in 0..2 { pool.pin(0) }
  finish_by(edit pool, :finish, 0)
  pool.reopen(0)
  expect pool.unpin(0) fails Refusal.not_pinned(0)

  fill(edit pool, 0, "late", 20)
  expect pool.usage(0) == Usage { in_memory: 2, on_disk: 8 }
  expect pool.finishing_order() == [Step.walk(0)]
  expect finish_by(edit pool, :walk, 0) == names("late", 20)
  expect pool.traffic().pages_read == 8
}

test "a new batch starts at its first record, wherever a visitor of the last one stopped" {
  var pool = new_pool(4, 1)
  fill(edit pool, 0, "first", 20)
  stop_at(edit pool, :walk, 0, "first:6")
  expect finish_by(edit pool, :drain, 0) == names("first", 20)[6..]
  expect pool.traffic() == Traffic { pages_written: 9, pages_read: 10 }
  pool.reopen(0)
  expect pool.traffic() == Traffic { pages_written: 9, pages_read: 10 }

  fill(edit pool, 0, "late", 10)
  expect finish_by(edit pool, :walk, 0) == names("late", 10)
  expect pool.traffic() == Traffic { pages_written: 13, pages_read: 14 }
}

test "a reopened partition has a step in the order, and can be the victim" {
  var pool = new_pool(6, 3)
  for partition in 0..3 { fill(edit pool, partition, "first", 4) }
  finish_by(edit pool, :finish, 0)
  expect pool.finishing_order() == [Step.finish(1), Step.finish(2)]
  pool.reopen(0)
  expect pool.finishing_order() == [Step.finish(0), Step.finish(1), Step.finish(2)]

  fill(edit pool, 0, "late", 4)
  expect pool.free_pages() == 0 and pool.victim() == 0
  fill(edit pool, 2, "more", 1)
  expect pool.usage(0) == Usage { in_memory: 1, on_disk: 1 }
}

test "a reopen needs no page, though the first append does" {
  var pool = new_pool(2, 3)
  fill(edit pool, 0, "first", 2)
  finish_by(edit pool, :finish, 0)
  for partition in 1..3 { fill(edit pool, partition, "first", 2) }
  expect pool.free_pages() == 0

  expect pool.reopen(0) succeeds
  expect pool.traffic() == Traffic {}
  expect fill(edit pool, 0, "late", 1) fails NoRoom { needed: 1, available: 0 }
  finish_by(edit pool, :finish, 1)
  expect fill(edit pool, 0, "late", 1) succeeds
}

test "an earlier batch's Ref is refused, wherever it would lead in the new one" {
  var pool = new_pool(4, 1)
  earlier = fill(edit pool, 0, "first", 6)
  for _ in 0..each(1, 2, 300) {
    finish_by(edit pool, :finish, 0)
    pool.reopen(0)
  }

  // That's to no page, to a record, into the middle of one, or to a page on disk.
  if each(false, true) { _ = pool.append(0, "x") }
  late = fill(edit pool, 0, "late", each(0, 6, 20))
  for ref in earlier {
    expect pool.get(ref) fails Refusal.earlier_batch(0)
    expect not late.has(ref)
  }

  finish_by(edit pool, :walk, 0)
  for ref in earlier + late { expect pool.get(ref) fails Refusal.finished(0) }
}

test "a link to an earlier batch is refused ahead of NoRoom, and spills and stores nothing" {
  var pool = new_pool(4, 1)
  earlier = fill(edit pool, 0, "first", 1)
  finish_by(edit pool, :finish, 0)
  pool.reopen(0)

  // The record would start the batch, fit in the last page, or need a spill.
  late = fill(edit pool, 0, "late", each(0, 1, 8))
  if each(false, true) { pool.pin(0) }
  expect pool.append(0, "x", late.last_items(1) + earlier) fails Refusal.earlier_batch(0)
  expect pool.traffic() == Traffic {}
  expect finish_by(edit pool, :finish, 0) == names("late", late.size)
}

test "a walk follows the new batch's links, and reads nothing for an earlier batch's Ref" {
  var pool = new_pool(4, 2)
  earlier = fill(edit pool, 0, "first", 30) + fill(edit pool, 1, "first", 2)
  for partition in 0..2 {
    finish_by(edit pool, :drain, partition)
    pool.reopen(partition)
  }

  late = fill(edit pool, 0, "late", 20)
  reads = pool.traffic().pages_read
  var visits = 0
  pool.walk(0, pages: 2, (edit walk) => {
    walk.fetch(walk.record().link(0) else late[19])
    for ref in earlier {
      expect walk.fetch(ref) fails Refusal.earlier_batch(told) and told == ref.partition
    }

    expect walk.record().ref == late[visits]
    expect name_of(walk.fetched()) == "late:{(visits + 19) % 20}"
    visits += 1
  })

  expect visits == 20 and pool.traffic().pages_read == reads + 8
}
