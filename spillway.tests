// Checks a Pool's plainest calls, and its refusals. The other subjects each have a file in tests/.
import sim
import tasks
import ./tests/helpers { Way, add, finish_by, name_of, names, new_pool, page_size, pool_with }

test "a pool may have no partitions" {
  var pool = new_pool(3, 0)
  expect pool.finishing_order() == [] and pool.victim() is none and pool.free_pages() == 3
  expect add(edit pool, 0, "Ames") fails Refusal.no_such_partition(0)
}

test "partitions share the region, and each keeps its own order" {
  var pool = new_pool(4, 3)
  for name in ["Ames", "Byrd", "Cole", "Dunn", "Eddy"] {
    add(edit pool, if name == "Byrd" { 2 } else { 0 }, name)
  }

  expect pool.free_pages() == 1
  expect finish_by(edit pool, :finish, 0) == ["Ames", "Cole", "Dunn", "Eddy"]
  expect finish_by(edit pool, :finish, 1) == []
  expect finish_by(edit pool, :finish, 2) == ["Byrd"]
  expect pool.free_pages() == 4
}

test "a visitor can follow a link to another page" {
  var pool = new_pool(4, 1)
  head = add(edit pool, 0, "Ames")
  add(edit pool, 0, "Byrd")
  add(edit pool, 0, "Cole", [head])

  var heads = List<Text>()
  pool.finish(0, (record, loaded) => {
    if record.link(0) is some(link) { heads.push(name_of(loaded.get(link))) }
  })

  expect heads == ["Ames"]
}

test "a record may be empty or fill a page, but no more" {
  var pool = new_pool(4, 1)
  empty = pool.append(0, "")
  full = pool.append(0, "x".repeat(52))
  expect pool.get(empty).payload == "" and pool.get(full).payload == "x".repeat(52)

  too_large = Refusal.too_large(TooLarge { record_size: 61, limit: 60 })
  expect pool.append(0, "x".repeat(53)) fails Refusal(refusal) and refusal == too_large
  expect pool.append(0, "x".repeat(37), [empty, full]) fails Refusal(refusal)
    and refusal == too_large
}

test "the smallest page holds one empty record" {
  var pool = Pool(page_size: 12, page_count: 1, partition_count: 1, id: 1)
  refs = List.filled_by(3, _ => pool.append(0, ""))
  expect refs[0] != refs[1] and refs[1] != refs[2] and refs[0] != refs[2]
  expect pool.append(0, "x") fails Refusal.too_large(sizes)
    and sizes == TooLarge { record_size: 9, limit: 8 }
  expect pool.usage(0) == Usage { in_memory: 1, on_disk: 2 }

  var returned = List<Ref>()
  pool.drain(0, record => {
    expect record.payload.is_empty()
    returned.push(record.ref)
  })

  expect returned == refs and pool.traffic() == Traffic { pages_written: 3, pages_read: 3 }
}

test "a wrong partition is refused" {
  var pool = new_pool(4, 2)
  head = add(edit pool, 1, "Ames")
  expect pool.append(-1, "Byrd") fails Refusal.no_such_partition(-1)
  expect pool.append(2, "Byrd") fails Refusal.no_such_partition(2)
  expect pool.append(0, "Byrd", [head]) fails Refusal.link_to_other_partition(1)
  expect pool.free_pages() == 3
}

test "a finished partition returns nothing more" {
  var pool = new_pool(4, 2)
  head = add(edit pool, 1, "Ames")
  expect finish_by(edit pool, :finish, 1) == ["Ames"]
  expect finish_by(edit pool, :finish, 1) fails Refusal.finished(1)
  expect pool.append(1, "Byrd") fails Refusal.finished(1)
  expect pool.get(head) fails Refusal.finished(1)
}

test "a partition that's larger than the region is drained with its links intact" {
  var pool = new_pool(1, 1), refs = [add(edit pool, 0, "0")].list()
  for number in 1..100 {
    ref = add(edit pool, 0, "{number}", [refs[number / 2]])
    refs.push(ref)
  }

  var seen = 0
  pool.drain(0, record => {
    expect name_of(record) == "{seen}" and record.ref == refs[seen]
    expect record.link(0) == if seen == 0 { none } else { some(refs[seen / 2]) }
    seen += 1
  })

  expect seen == 100 and pool.free_pages() == 1 and pool.pages_on_disk() == 0
}

test "a failure says what was wrong" {
  expect "{NoRoom { needed: 3, available: 2 }}" == "needed 3 pages of memory, but could only free 2"
  expect "{NoRoom { needed: 1, available: 0 }}" == "needed 1 page of memory, but could only free 0"
  expect "{Refusal.no_such_partition(7)}" == "there is no partition 7"
  expect "{Refusal.finished(1)}" == "partition 1 is finished"
  expect "{Refusal.link_to_other_partition(1)}"
    == "a link leads out of its partition, to partition 1"
  expect "{Refusal.spilled(0)}" == "the record is on disk, so pin partition 0 to read it"
  expect "{Refusal.not_pinned(0)}" == "partition 0 isn't pinned"
  expect "{Refusal.too_large(TooLarge { record_size: 25, limit: 24 })}"
    == "a record needs 25 bytes, and a page holds 24"
  expect "{Refusal.other_pool(1)}" == "the record belongs to pool 1"
  expect "{Refusal.not_finished(3)}" == "partition 3 isn't finished"
  expect "{Refusal.earlier_batch(3)}" == "the record belongs to an earlier batch of partition 3"
}

test "a write that would run a byte past its page panics, though another page follows" {
  sim.allow_panics(1)
  expect tasks.isolated(() => {
    var pool = pool_with(2, [2, 2])
    ref = Ref(pool.batches.id_of(pool.id, 0), 0, page_size - 15)
    pool.pager.edit_last_page(0, pool.tails[0].frame, (edit bytes) => {
      page.write_record(edit bytes, ref, "Ames", [])
    })
  }) fails tasks.StopReport { .. }
}

test "a reused frame's old records stay hidden, even where the new ones end on their boundary" {
  var pool = pool_with(1, [2, 0])
  expect finish_by(edit pool, :finish, 0) == names("0", 2)
  add(edit pool, 1, "Ames")
  expect finish_by(edit pool, each(Way.all), 1) == ["Ames"]
}

test "every call gives the same reason for a wrong partition" {
  (partition, reason) = each(
    (-1, Refusal.no_such_partition(-1)),
    (2, Refusal.no_such_partition(2)),
    (1, Refusal.finished(1)),
  )
  var pool = pool_with(4, [2, 2])
  pool.pin(1)
  pool.drain(1, _ => {})

  expect pool.append(partition, "") fails Refusal(told) and told == reason
  expect pool.usage(partition) fails Refusal(told) and told == reason
  expect pool.pin(partition) fails Refusal(told) and told == reason
  expect pool.unpin(partition) fails Refusal(told) and told == reason
  expect pool.finish(partition, (_, _) => {}) fails Refusal(told) and told == reason
  expect pool.walk(partition, 2, (edit _) => {}) fails Refusal(told) and told == reason
  expect pool.drain(partition, _ => {}) fails Refusal(told) and told == reason
}
