// Checks the order that a pool suggests, by following it. plan.tests checks that it's a cheap one.
import spillway { NoRoom, Step }
import ./helpers { finish_by, follow_links, names, pool_with, walked }

test "the suggested order finishes partitions that don't fit in the order of their numbers" {
  var pool = pool_with(4, [8, 6, 4])
  expect finish_by(edit pool, :finish, 0) fails NoRoom { .. }
  expect pool.finishing_order() == [:finish(2), :finish(1), :finish(0)]

  for partition in [2, 1, 0] { finish_by(edit pool, :finish, partition) }
  expect pool.finishing_order() == []
}

test "the order walks where there are 2 pages beside one for each partition that's left" {
  (page_count, order) = each(
    (3, [Step.drain(2), Step.drain(1), Step.walk(0)]),
    (4, [Step.drain(2), Step.walk(1), Step.walk(0)]),
    (5, [Step.walk(2), Step.walk(1), Step.walk(0)]),
  )
  (pages, counts) = (each(2, 100), [12, 14, 16])
  var pool = pool_with(page_count, counts)
  expect pool.finishing_order() == order[..]

  var returned = List<Text>()
  for step in order {
    match step {
      :finish(_) => panic("none can be reloaded")
      :walk(partition) => returned += walked(edit pool, partition, pages, follow_links).returned
      :drain(partition) => returned += finish_by(edit pool, :drain, partition)
    }
  }

  expect returned == names("2", 16) + names("1", 14) + names("0", 12)
  expect pool.free_pages() == page_count and pool.pages_on_disk() == 0
}
