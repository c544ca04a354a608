// Checks what a pool does with a Ref that came from another.
import spillway { Pool, Refusal }

test "a link to another pool's record is refused" {
  var a = Pool(4096, 64, 2), b = Pool(4096, 64, 2)
  ames = a.append(0, "Ames")
  _ = b.append(0, "Byrd")
  expect b.append(0, "child", [ames]) fails Refusal(_)
}

test "another pool's Ref is refused where this pool has a record in the same place" {
  var a = Pool(4096, 64, 2), b = Pool(4096, 64, 2)
  (ames, byrd) = (a.append(0, "Ames"), b.append(0, "Byrd"))
  expect b.get(ames) fails Refusal(_)
  expect a.get(byrd) fails Refusal(_)
  expect ames != byrd
}

test "another pool's Ref is refused where it would lead into the middle of a record" {
  var a = Pool(4096, 64, 2), b = Pool(4096, 64, 2)
  _ = a.append(0, "Ames")
  cole = a.append(0, "Cole")
  _ = b.append(0, "Byrd household of Mill End")
  expect b.get(cole) fails Refusal(_)
}

test "another pool's Ref is refused where it would lead to a finished partition's old record" {
  var a = Pool(4096, 64, 5), b = Pool(4096, 64, 2)
  for name in ["Ames", "Cole"] { _ = a.append(0, name) }
  dunn = a.append(0, "Dunn")
  for name in ["Eddy", "Ford", "Gray"] { _ = b.append(1, name) }
  b.drain(1, _ => {})
  _ = b.append(0, "Byrd")
  expect b.get(dunn) fails Refusal(_)
}
