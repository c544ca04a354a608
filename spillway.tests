// A page of this size holds two records that each have four bytes and no links.
const small_page = 28

fn Pool.finish_as_text(edit self, partition: Int) -> Text {
  var payloads = List<Text>()
  @finish(partition, (record, _) => payloads.push(record.payload.utf8_lossy()))
  payloads.join(" ")
}

test "partitions share the region, and each keeps its own order" {
  var pool = Pool(small_page, 4, 3)
  for name in ["Ames", "Byrd", "Cole", "Dunn", "Eddy"] {
    _ = pool.append(if name == "Byrd" { 2 } else { 0 }, name)
  }

  expect pool.free_pages() == 1
  expect pool.finish_as_text(0) == "Ames Cole Dunn Eddy"
  expect pool.finish_as_text(1) == ""
  expect pool.finish_as_text(2) == "Byrd"
  expect pool.free_pages() == 4
}

test "a visitor can follow a link to another page" {
  var pool = Pool(small_page, 4, 1)
  head = pool.append(0, "Ames")
  _ = pool.append(0, "Byrd", [head])

  var heads = List<Text>()
  pool.finish(0, (record, loaded) => {
    if record.link(0) is some(link) { heads.push(loaded.get(link).payload.utf8_lossy()) }
  })

  expect heads == ["Ames"]
}

test "a record may be empty or fill a page, but no more" {
  var pool = Pool(small_page, 4, 1)
  empty = pool.append(0, "")
  full = pool.append(0, "x".repeat(16))
  expect pool.get(empty).payload == "" and pool.get(full).payload == "x".repeat(16)

  too_large = Refusal.too_large(TooLarge { record_size: 25, limit: 24 })
  expect pool.append(0, "x".repeat(17)) fails Refusal(refusal) and refusal == too_large
  expect pool.append(0, "x", [empty, full]) fails Refusal(refusal) and refusal == too_large
}

test "a wrong partition is refused" {
  var pool = Pool(small_page, 4, 2)
  head = pool.append(1, "Ames")
  expect pool.append(-1, "Byrd") fails Refusal.no_such_partition(-1)
  expect pool.append(2, "Byrd") fails Refusal.no_such_partition(2)
  expect pool.append(0, "Byrd", [head]) fails Refusal.link_to_other_partition(1)
  expect pool.free_pages() == 3
}

test "a finished partition returns nothing more" {
  var pool = Pool(small_page, 4, 2)
  head = pool.append(1, "Ames")
  expect pool.finish_as_text(1) == "Ames"
  expect pool.finish_as_text(1) fails Refusal.finished(1)
  expect pool.append(1, "Byrd") fails Refusal.finished(1)
  expect pool.get(head) fails Refusal.finished(1)
}

data Stop {}

test "after a visitor fails, the next try starts with the record that it failed on" {
  names = ["Ames", "Byrd", "Cole", "Dunn", "Eddy"].list()
  stop_at = each(0..5)
  var pool = Pool(small_page, 4, 1)
  for name in names { _ = pool.append(0, name) }

  expect pool.finish(0, (record, _) => if record.payload == names[stop_at] {
    fail Stop {}
  }) fails Stop {}

  _ = pool.append(0, "Ford")
  expect pool.finish_as_text(0) == names[stop_at..].join(" ") + " Ford"
}
