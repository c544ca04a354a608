test "a record is laid out as the format says" {
  var page = List.filled(24, u8(0xee))
  write_record(edit page, Ref(BatchId { pool: 7, partition: 9, batch: 5 }, 3, 0), "hi", [
    Ref { pool: 7, partition: 9, batch: 5, page: 2, offset: 300 },
  ])

  expect page[..16] == [18, 0, 0, 0, 1, 0, 0, 0, 2, 0, 0, 0, 44, 1, 0, 0]
  expect page[16..] == ['h', 'i', 0, 0, 0, 0, 0xee, 0xee]
  expect is_end(page, 18) and not is_end(page, 0)
}

test "a record reads back as it was written" (
  payload: List<u8>,
  places: List<(u32, u32)>,
  gap: u8,
) {
  links = places.map(((page, offset)) => Ref { pool: 7, partition: 3, batch: 5, page, offset })
  offset = Int(gap)
  var page = List.filled(offset + record_size(payload.size, links.size) + end_mark_size, u8(0xee))
  write_record(
    edit page,
    Ref(BatchId { pool: 7, partition: 3, batch: 5 }, 0, u32(offset)),
    payload,
    links,
  )

  record = read_record(page, Ref { pool: 7, partition: 3, batch: 5, page: 0, offset: u32(offset) })
  expect record.payload == payload
  expect record.next_offset() == page.size - end_mark_size and is_end(page, record.next_offset())
  expect record.link_count() == links.size
  for index, link in links { expect record.link(index) == link }
  expect record.link(-1) is none and record.link(links.size) is none
}

test "a payload of any size is copied whole" {
  from = List.filled_by(each(0..=100), at => u8(at + 1))
  var to = List.filled(from.size, u8(0))
  copy_payload(edit to, from)
  expect to == from
}
