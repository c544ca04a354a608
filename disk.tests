test "a discarded slot is reused, and the others keep their pages" {
  var disk = Disk(3), page = [u8(0); 3]
  first = disk.write("one")
  second = disk.write("two")
  disk.discard(first)
  expect disk.pages_stored() == 1
  expect disk.write("six") == first

  disk.read(first, edit page)
  expect page[..] == "six"
  disk.read(second, edit page)
  expect page[..] == "two"
  expect disk.traffic == Traffic { pages_written: 3, pages_read: 2 }
}
