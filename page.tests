test "a record is laid out as the format says" {
  var page = List.filled(24, u8(0xee))
  write_record(edit page, first_offset, "hi", [Ref { partition: 9, page: 2, offset: 300 }])
  write_end(edit page, 22)

  expect page[..12] == [22, 0, 0, 0, 22, 0, 0, 0, 1, 0, 0, 0]
  expect page[12..] == [2, 0, 0, 0, 44, 1, 0, 0, 'h', 'i', 0xee, 0xee]
  expect read_end(page) == 22
}

test "a record reads back as it was written" (
  payload: List<u8>,
  places: List<(u32, u32)>,
  gap: u8,
) {
  links = places.map(((page, offset)) => Ref { partition: 3, page, offset })
  offset = first_offset + Int(gap)
  var page = List.filled(offset + record_size(payload.size, links.size), u8(0))
  write_record(edit page, offset, payload, links)

  record = read_record(page, Ref { partition: 3, page: 0, offset: u32(offset) })
  expect record.payload == payload and record.next_offset() == page.size
  expect record.link_count() == links.size
  for index, link in links { expect record.link(index) == link }
  expect record.link(-1) is none and record.link(links.size) is none
}
