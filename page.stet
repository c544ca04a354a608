// How records are laid out in a page. Every number is a little-endian u32.
//
//     page:   | record | record | ... | 0 | unused |
//     record: | next | link count | link | link | ... | payload |
//     link:   | page number | offset |
//
// `next` and `offset` count from the start of a page, and a page number counts from the start of
// the partition. Nothing says where a page is in memory, so it can move as it is.

// The 0 after a page's last record, where another record's `next` would be.
pub const end_mark_size = 4
const record_header_size = 8
const link_size = 8

// A page has room for at least an empty record, and its offsets fit in a u32.
pub type PageSize = Int where record_header_size + end_mark_size <= it <= 0xffff_ffff

// Names a record for as long as its partition is unfinished, wherever its page is. Nothing ties it
// to one pool, so use it only with the pool that it came from.
pub type Ref { pub readonly partition: Size, internal page: u32, internal offset: u32 }

Ref is Equal

internal fn Ref.new(partition: Size, page: u32, offset: u32) -> Ref {
  Ref { partition, page, offset }
}

// A record as it lies in its page. It borrows the page, and copies nothing.
pub type Record { pub readonly ref: Ref, pub readonly payload: [u8], links: [u8] }

pub fn Record.link_count(self) -> Size { @links.size / link_size }

// Returns one of the links that the record was appended with, or none if it has too few.
pub fn Record.link(self, index: Int) -> Ref? {
  if not 0 <= index < @link_count() { return none }

  at = index * link_size
  Ref { partition: @ref.partition, page: @links.load_le32(at), offset: @links.load_le32(at + 4) }
}

// The offset of the record after this one, or the page's end if there's none.
internal fn Record.next_offset(self) -> Int {
  Int(@ref.offset) + record_size(@payload.size, @link_count())
}

// The number of bytes that a record takes in a page.
pub fn record_size(payload_size: Size, link_count: Size) -> Int {
  record_header_size + link_count * link_size + payload_size
}

// Writes a page's new last record, and the end mark after it.
internal inline fn write_record(edit page: [u8], offset: u32, payload: [u8], links: [Ref]) {
  size = record_size(payload.size, links.size)
  edit place = page[offset..offset + size + end_mark_size]
  place.store_le64(0, pair(u32(offset + size), u32(links.size)))
  for index, link in links {
    place.store_le64(record_header_size + index * link_size, pair(link.page, link.offset))
  }

  copy_payload(edit place[size - payload.size..size], payload)
  place.store_le32(size, 0)
}

fn pair(first: u32, second: u32) -> u64 { u64(first) | (u64(second) << 32) }

// Copies a short payload as four blocks that may overlap, so that no branch depends on its size.
inline fn copy_payload(edit to: [u8], from: [u8]) {
  require to.size == from.size

  if not 16 <= from.size <= 64 {
    to.copy_from(from)
    return
  }

  last = from.size - 16
  for at in [0, min(16, last), min(32, last), last] { to[at..at + 16].copy_from(from[at..at + 16]) }
}

internal fn read_record(page: [u8], ref: Ref) -> Record {
  offset = Int(ref.offset)
  next = Int(page.load_le32(offset))
  links_start = offset + record_header_size
  payload_start = links_start + Int(page.load_le32(offset + 4)) * link_size
  Record { ref, payload: page[payload_start..next], links: page[links_start..payload_start] }
}

internal fn is_end(page: [u8], offset: Int) -> Bool {
  require 0 <= offset <= page.size - end_mark_size

  page.load_le32(offset) == 0
}
