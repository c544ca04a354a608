// Checks what a pool does with a Ref that came from another.
import spillway { Pool, PoolId, Refusal }

fn roomy_pool(id: PoolId) -> Pool { Pool(4096, 64, 2, id) }

test "another pool's Ref is refused where this pool has a record in the same place" {
  (a_id, b_id) = each((1, 2), (0, 4_294_967_295))
  var a = roomy_pool(a_id), b = roomy_pool(b_id)
  (ames, byrd) = (a.append(0, "Ames"), b.append(0, "Byrd"))
  expect b.get(ames) fails Refusal.other_pool(told) and told == a_id
  expect a.get(byrd) fails Refusal.other_pool(told) and told == b_id
  expect ames != byrd
}

test "a link to another pool's record is refused, and isn't stored" {
  (a_id, b_id) = each((1, 2), (0, 4_294_967_295), (4_294_967_295, 0))
  var a = roomy_pool(a_id), b = roomy_pool(b_id), payloads = List<Text>()
  ames = a.append(0, "Ames")
  _ = b.append(0, "Byrd")
  expect b.append(0, "child", [ames]) fails Refusal.other_pool(told) and told == a_id

  b.finish(0, (record, _) => payloads.push(record.payload.utf8_lossy()))
  expect payloads == ["Byrd"]
}

test "another pool's Ref is refused where it would lead into the middle of a record" {
  var a = roomy_pool(1), b = roomy_pool(2)
  _ = a.append(0, "Ames")
  cole = a.append(0, "Cole")
  _ = b.append(0, "Byrd household of Mill End")
  expect b.get(cole) fails Refusal.other_pool(1)
}

test "another pool's Ref is refused where it would lead to a finished partition's old record" {
  var a = Pool(4096, 64, 5, id: 1), b = roomy_pool(2)
  for name in ["Ames", "Cole"] { _ = a.append(0, name) }
  dunn = a.append(0, "Dunn")
  for name in ["Eddy", "Ford", "Gray"] { _ = b.append(1, name) }
  b.drain(1, _ => {})
  _ = b.append(0, "Byrd")
  expect b.get(dunn) fails Refusal.other_pool(1)

  // That comes ahead of a finished or a missing partition.
  for partition in [1, 4] {
    expect b.get(a.append(partition, "Hale")) fails Refusal.other_pool(1)
  }
}
