test "pages that hold no records at all come back byte for byte, in other frames" (
  first: [u8; 5],
  second: [u8; 5],
) {
  var pager = Pager(5, 3, 2)
  for written in [first, second] {
    frame = pager.add_page(0)
    pager.edit_last_page(0, frame, (edit bytes) => bytes.copy_from(written))
  }

  before = pager.frame_of(0, 0)
  for _ in 0..2 {
    frame = pager.add_page(1)
    pager.edit_last_page(1, frame, (edit bytes) => bytes.fill(0xff))
  }

  expect pager.frame_of(0, 0) is none

  pager.pin(0)
  expect pager.frame_of(0, 0) != before
  expect pager.bytes(try pager.frame_of(0, 0)) == first[..]
  expect pager.bytes(try pager.frame_of(0, 1)) == second[..]
}

test "pages on disk can be copied to the frames that their spill freed, and stay on disk" {
  var pager = Pager(3, 3, 1)
  for written in ["one", "two", "six"] {
    frame = pager.add_page(0)
    pager.edit_last_page(0, frame, (edit bytes) => bytes.copy_from(written))
  }

  expect pager.free_up(needed: 3, wanted: 3) fails NoRoom { needed: 3, available: 2 }
  expect pager.free_pages() == 0

  pager.free_up(needed: 2, wanted: 3)
  pager.copy_page(0, page: 1, slot: 0)
  pager.copy_page(0, page: 0, slot: 1)
  expect pager.bytes(pager.free_frame(0)) == "two" and pager.bytes(pager.free_frame(1)) == "one"
  expect pager.page_bytes(0, 2) == "six"
  expect pager.free_pages() == 2 and pager.usage(0) == Usage { in_memory: 1, on_disk: 2 }
  expect pager.traffic() == Traffic { pages_written: 2, pages_read: 2 }
}
