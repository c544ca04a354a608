test "pages that hold no records at all come back byte for byte, in other frames" (
  first: [u8; 5],
  second: [u8; 5],
) {
  var pager = Pager(5, 3, 2)
  for contents in [first, second] {
    frame = pager.add_page(0)
    pager.edit_last_page(0, frame, (edit bytes) => bytes.copy_from(contents))
  }

  before = pager.frame_of(0, 0)
  for _ in 0..2 {
    frame = pager.add_page(1)
    pager.edit_last_page(1, frame, (edit bytes) => bytes.fill(0xff))
  }

  expect pager.frame_of(0, 0) is none

  pager.pin(0)
  expect pager.frame_of(0, 0) != before
  expect pager.bytes(try pager.frame_of(0, 0)) == first[..]
  expect pager.bytes(try pager.frame_of(0, 1)) == second[..]
}
