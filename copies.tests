test "empty slots are filled first, and then the copy that was used longest ago gives way" {
  var copies = Copies(3)
  expect [copies.add(10), copies.add(11), copies.add(12)] == [0, 1, 2]
  expect copies.find(10) == 0
  expect copies.add(13) == 1
  expect copies.find(11) is none
  expect copies.add(11) == 2
}

test "a held copy never gives way, and counts as the latest used once it's let go" {
  var copies = Copies(2)
  expect copies.add(10) == 0
  copies.hold(10)
  for page in 11..14 { expect copies.add(page) == 1 }
  expect copies.find(10) == 0
  expect copies.find(13) == 1

  copies.let_go()
  expect [copies.add(14), copies.add(15)] == [1, 0]
}

test "holding a page that has no copy keeps no slot" {
  var copies = Copies(2)
  copies.hold(10)
  expect [copies.add(11), copies.add(12), copies.add(13), copies.add(14)] == [0, 1, 0, 1]
  expect copies.find(10) is none
}
