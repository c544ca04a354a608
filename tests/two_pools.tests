// Checks what a pool does with a Ref that came from another.
import spillway { Pool, PoolId, Record, Ref, Refusal, TooLarge }

fn roomy_pool(id: PoolId) -> Pool { Pool(4096, 64, 2, id) }

test "another pool's Ref is refused where this pool has a record in the same place" {
  (a_id, b_id) = each((1, 2), (0, 4_294_967_295))
  var a = roomy_pool(a_id), b = roomy_pool(b_id)
  (ames, byrd) = (a.append(0, "Ames"), b.append(0, "Byrd"))
  expect b.get(ames) fails Refusal.other_pool(told) and told == a_id
  expect a.get(byrd) fails Refusal.other_pool(told) and told == b_id
  expect ames != byrd
}

test "a link to another pool's record is refused, and isn't stored" {
  (a_id, b_id) = each((1, 2), (0, 4_294_967_295), (4_294_967_295, 0))
  var a = roomy_pool(a_id), b = roomy_pool(b_id), payloads = List<Text>()
  ames = a.append(0, "Ames")
  _ = b.append(0, "Byrd")
  expect b.append(0, "child", [ames]) fails Refusal.other_pool(told) and told == a_id

  b.finish(0, (record, _) => payloads.push(record.payload.utf8_lossy()))
  expect payloads == ["Byrd"]
}

test "another pool's Ref is refused where it would lead into the middle of a record" {
  var a = roomy_pool(1), b = roomy_pool(2)
  _ = a.append(0, "Ames")
  cole = a.append(0, "Cole")
  _ = b.append(0, "Byrd household of Mill End")
  expect b.get(cole) fails Refusal.other_pool(1)
}

test "another pool's Ref is refused where it would lead to a finished partition's old record" {
  var a = Pool(4096, 64, 5, id: 1), b = roomy_pool(2)
  for name in ["Ames", "Cole"] { _ = a.append(0, name) }
  dunn = a.append(0, "Dunn")
  for name in ["Eddy", "Ford", "Gray"] { _ = b.append(1, name) }
  b.drain(1, _ => {})
  _ = b.append(0, "Byrd")
  expect b.get(dunn) fails Refusal.other_pool(1)

  // That comes ahead of a finished or a missing partition.
  for partition in [1, 4] {
    expect b.get(a.append(partition, "Hale")) fails Refusal.other_pool(1)
  }
}

test "a wrong partition comes first, then a record that's too large, and then the first bad link" {
  var a = roomy_pool(1), b = roomy_pool(2)
  (ames, eddy) = (a.append(0, "Ames"), b.append(1, "Eddy"))
  too_large = Refusal.too_large(TooLarge { record_size: 4093, limit: 4092 })
  expect b.append(7, "x", [ames]) fails Refusal.no_such_partition(7)
  expect b.append(0, "x".repeat(4077), [ames]) fails Refusal(told) and told == too_large
  expect b.append(0, "x", [eddy, ames]) fails Refusal.link_to_other_partition(1)
  expect b.append(0, "x", [ames, eddy]) fails Refusal.other_pool(1)
  expect b.append(1, "x", [eddy, ames]) fails Refusal.other_pool(1)

  b.drain(0, _ => {})
  expect b.append(0, "x", [ames]) fails Refusal.finished(0)
}

test "a full pool refuses another's link ahead of NoRoom, and spills nothing for it" {
  var a = roomy_pool(1), b = Pool(32, 2, 2, id: 2)
  (ames, cole) = (a.append(0, "Ames"), a.append(1, "Cole"))
  first = b.append(0, "x".repeat(20))
  _ = b.append(0, "x".repeat(20))
  expect b.append(1, "x", [cole]) fails Refusal.other_pool(1)
  expect b.traffic().pages_written == 0 and b.victim() == 0

  b.pin(0)
  expect b.append(1, "x", [cole]) fails Refusal.other_pool(1)
  b.unpin(0)

  _ = b.append(1, "x")
  expect b.traffic().pages_written == 1
  expect b.get(first) fails Refusal.spilled(0)
  expect b.get(ames) fails Refusal.other_pool(1)
}

test "a visitor's pool refuses another's Ref, and the other refuses a record's ref and link" {
  var a = roomy_pool(1), b = roomy_pool(2), visited = 0
  (ames, byrd) = (a.append(0, "Ames"), b.append(0, "Byrd"))
  _ = b.append(0, "child", [byrd])
  b.finish(0, (record, loaded) => {
    head = record.link(0) else record.ref
    expect loaded.get(ames) fails Refusal.other_pool(1)
    expect loaded.get(head).payload == "Byrd"
    expect a.get(record.ref) fails Refusal.other_pool(2)
    expect a.get(head) fails Refusal.other_pool(2)
    visited += 1
  })

  expect visited == 2
}

fn is_left_out(record: Record) -> Bool { record.payload.ends_with("1001") }

test "a copy to a second pool stops at the first old link, and carries on with new ones" {
  var a = Pool(4096, each(64, 2), 2, id: 1), b = roomy_pool(2)
  for number in 1000..2000 {
    head = a.append(0, "H{number}")
    _ = a.append(0, "C{number}", [head])
  }

  var new_refs = Map<Ref, Ref>()
  expect a.drain(0, record => {
    if is_left_out(record) { return }
    links: List<Ref> = if record.link(0) is some(link) { [link] } else { [] }
    new_refs[record.ref] = b.append(0, record.payload, links)
  }) fails Refusal.other_pool(1)

  expect new_refs.values().map(ref => b.get(ref).payload.utf8_lossy()) == ["H1000"]

  var offered = List<Text>()
  a.drain(0, record => {
    offered.push(record.payload.utf8_lossy())
    if is_left_out(record) { return }
    links: List<Ref> = if record.link(0) is some(link) { [new_refs[link]] } else { [] }
    new_refs[record.ref] = b.append(0, record.payload, links)
  })

  expect offered[0] == "C1000" and offered.size == 1999

  // Each record, and the head of its household.
  var returned = List<Text>(), expected = List<Text>()
  b.finish(0, (record, loaded) => {
    head = loaded.get(record.link(0) else record.ref)
    returned.push("{record.payload.utf8_lossy()} {head.payload.utf8_lossy()}")
  })

  for number in 1000..2000 {
    if number != 1001 { expected += ["H{number} H{number}", "C{number} H{number}"] }
  }

  expect returned.size == 1998 and returned == expected
}
