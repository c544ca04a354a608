// How records are laid out in a page. Every number is a little-endian u32.
//
//     page:   | end | record | record | ... | unused |
//     record: | next | link count | link | link | ... | payload |
//     link:   | page number | offset |
//
// `end`, `next` and `offset` count from the start of a page, and a page number counts from the
// start of the partition. Nothing says where a page is in memory, so it can move as it is.

pub const first_offset = 4
const record_header_size = 8
const link_size = 8

// A page has room for at least an empty record, and its offsets fit in a u32.
pub type PageSize = Int where first_offset + record_header_size <= it <= 0xffff_ffff

// Names a record for as long as its partition is unfinished, wherever its page is. Nothing ties it
// to one pool, so use it only with the pool that it came from.
pub type Ref { pub readonly partition: Size, internal page: u32, internal offset: u32 }

Ref is Equal

internal fn Ref.new(partition: Size, page: u32, offset: u32) -> Ref {
  Ref { partition, page, offset }
}

// A record as it lies in its page. It borrows the page, and copies nothing.
pub type Record { pub readonly ref: Ref, pub readonly payload: [u8], links: [u8] }

pub fn Record.link_count(self) -> Size { @links.size / link_size }

// Returns one of the links that the record was appended with, or none if it has too few.
pub fn Record.link(self, index: Int) -> Ref? {
  if not 0 <= index < @link_count() { return none }

  at = index * link_size
  Ref { partition: @ref.partition, page: @links.load_le32(at), offset: @links.load_le32(at + 4) }
}

// The offset of the record after this one, or the page's end if there's none.
internal fn Record.next_offset(self) -> Int {
  Int(@ref.offset) + record_size(@payload.size, @link_count())
}

// The number of bytes that a record takes in a page.
pub fn record_size(payload_size: Size, link_count: Size) -> Int {
  record_header_size + link_count * link_size + payload_size
}

internal fn write_record(edit page: [u8], offset: Int, payload: [u8], links: [Ref]) {
  require first_offset <= offset, record_size(payload.size, links.size) <= page.size - offset

  next = offset + record_size(payload.size, links.size)
  page.store_le32(offset, u32(next))
  page.store_le32(offset + 4, u32(links.size))

  var at = offset + record_header_size
  for link in links {
    page.store_le32(at, link.page)
    page.store_le32(at + 4, link.offset)
    at += link_size
  }

  page[at..next].copy_from(payload)
}

internal fn read_record(page: [u8], ref: Ref) -> Record {
  offset = Int(ref.offset)
  next = Int(page.load_le32(offset))
  links_start = offset + record_header_size
  payload_start = links_start + Int(page.load_le32(offset + 4)) * link_size
  Record { ref, payload: page[payload_start..next], links: page[links_start..payload_start] }
}

// Marks where a page's records end.
internal fn write_end(edit page: [u8], end: Int) { page.store_le32(0, u32(end)) }

internal fn read_end(page: [u8]) -> Int {
  require page.size >= first_offset

  page.load_le32(0)
}
