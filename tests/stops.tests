// Checks what it costs to carry on after a visitor has stopped, and the pin that `finish` holds.
import spillway { Refusal, Traffic }
import ./helpers { Stop, Way, accept_up_to, add, pool_with }

test "each finish reloads what has spilled since the last try, and a walk reads what it visits" {
  (way, pages_written, pages_read) = each((Way.finish, 12, 12), (Way.walk, 4, 6))
  var pool = pool_with(4, [6, 6]), names = List<Text>()
  for turn in 0..6 { names += accept_up_to(edit pool, way, turn % 2, 2) }

  expect names.join(" ") == "0:0 0:1 1:0 1:1 0:2 0:3 1:2 1:3 0:4 0:5 1:4 1:5"
  for partition in 0..2 {
    expect pool.usage(partition) fails Refusal.finished(told) and told == partition
  }

  expect pool.traffic() == Traffic { pages_written, pages_read }
}

test "a pin, a walk or a drain avoids those reloads, whatever is appended between tries" {
  (way, is_pinned) = each((Way.finish, true), (Way.walk, false), (Way.drain, false))
  var pool = pool_with(22, [40, 0])
  if is_pinned { pool.pin(0) }
  for turn in 0..20 {
    reads = pool.traffic().pages_read
    expect accept_up_to(edit pool, way, 0, 2) == ["0:{2 * turn}", "0:{2 * turn + 1}"]

    // A try visits two pages, and a drain also reads back the one that it borrowed.
    expect pool.traffic().pages_read - reads <= if is_pinned { 0 } else { 2 + Int(way == :drain) }
    for _ in 0..44 { add(edit pool, 1, "Judd") }
  }
}

test "finish holds a pin of its own while it visits, and a failed visitor leaves the caller's" {
  pins = each(0, 1, 2)
  var pool = pool_with(5, [6, 4])
  expect pool.victim() == 0
  for _ in 0..pins { pool.pin(0) }
  expect pool.finish(0, (_, loaded) => {
    expect loaded.usage(0).is_pinned and loaded.victim() == 1
    fail Stop {}
  }) fails Stop {}

  for _ in 0..pins { expect pool.unpin(0) succeeds }
  expect not pool.usage(0).is_pinned and pool.victim() == 0
  expect pool.unpin(0) fails Refusal.not_pinned(0)
}
