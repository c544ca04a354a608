// How records are laid out in a page. Every number is a little-endian u32.
//
//     page:   | record | record | ... | 0 | unused |
//     record: | next | link count | link | link | ... | payload |
//     link:   | page number | offset |
//
// `next` and `offset` count from the start of a page, and a page number counts from the start of
// the partition. Nothing says where a page is in memory, so it can move as it is. A link
// doesn't store its pool, its partition or its batch, which are those of its record.

part proofs/page

// The 0 after a page's last record, where another record's `next` would be.
pub const end_mark_size = 4
const record_header_size = 8
const link_size = 8

// A page has room for at least an empty record, and its offsets fit in a u32.
pub const min_page_size = record_header_size + end_mark_size
pub type PageSize = Int where min_page_size <= it <= 0xffff_ffff

// Tells one pool from another. The caller chooses it.
pub type PoolId = Int where 0 <= it <= 0xffff_ffff

// How often a partition had been reopened. It's wide enough that no number is ever used twice.
pub type Batch = u64

// Which batch of which partition of which pool. A record's links all have the same one as it does.
internal data BatchId { pool: PoolId, partition: Size, batch: Batch }

// Names a record for as long as its batch is unfinished, wherever its page is. It belongs to
// the pool that it came from, and a pool with another id refuses it.
pub type Ref {
  internal pool: PoolId,
  pub readonly partition: Size,
  internal batch: Batch,
  internal page: u32,
  internal offset: u32,
}

Ref is Equal

internal inline fn Ref.new(batch_id: BatchId, page: u32, offset: u32) -> Ref {
  Ref { pool: batch_id.pool, partition: batch_id.partition, batch: batch_id.batch, page, offset }
}

internal inline fn Ref.is_in(self, batch_id: BatchId) -> Bool {
  @pool == batch_id.pool and @partition == batch_id.partition and @batch == batch_id.batch
}

// A record as it lies in its page. It borrows the page, and copies nothing.
pub type Record { pub readonly ref: Ref, pub readonly payload: [u8], links: [u8] }

pub fn Record.link_count(self) -> Size {
  claim result == @entry().links.size

  @links.size / link_size
}

// Returns one of the links that the record was appended with, or none if it has too few.
pub fn Record.link(self, index: Int) -> Ref? {
  claim result == @entry().links.get(index)

  if not 0 <= index < @link_count() { return none }

  at = index * link_size
  Ref { ..@ref, page: @links.load_le32(at), offset: @links.load_le32(at + 4) }
}

// The offset of the record after this one, or the page's end if there's none.
internal fn Record.next_offset(self) -> Int {
  Int(@ref.offset) + record_size(@payload.size, @link_count())
}

// The number of bytes that a record takes in a page.
pub fn record_size(payload_size: Size, link_count: Size) -> Int {
  record_header_size + link_count * link_size + payload_size
}

// Writes a page's new last record, and the end mark after it.
internal inline fn write_record(edit page: [u8], ref: Ref, payload: [u8], links: [Ref]) {
  claim if every link in links { link.is_in(ref.batch_id()) } {
    was_written(old page, page, Entry { ref, payload, links })
  }

  (offset, size) = (ref.offset, record_size(payload.size, links.size))
  edit place = page[offset..offset + size + end_mark_size]
  store_pair(edit place, 0, u32(offset + size), u32(links.size))
  for index, link in links {
    invariant place.load_le32(0) == offset + size and place.load_le32(4) == links.size
    invariant every done in 0..index {
      link_at(place, record_header_size + done * link_size, links[done]) == links[done]
    }

    store_pair(edit place, record_header_size + index * link_size, link.page, link.offset)
  }

  copy_payload(edit place[size - payload.size..size], payload)
  place.store_le32(size, 0)
}

inline fn store_pair(edit bytes: [u8], at: Int, first: u32, second: u32) {
  require 0 <= at <= bytes.size - 8
  claim bytes.load_le32(at) == first and bytes.load_le32(at + 4) == second
  claim every other, byte in bytes { at <= other < at + 8 or byte == (old bytes)[other] }

  bytes.store_le64(at, u64(first) | (u64(second) << 32))
}

// Copies a short payload as four blocks that may overlap, so that no branch depends on its size.
inline fn copy_payload(edit to: [u8], from: [u8]) {
  require to.size == from.size
  claim to == from

  if not 16 <= from.size <= 64 {
    to.copy_from(from)
    return
  }

  last = from.size - 16
  for at in [0, min(16, last), min(32, last), last] { to[at..at + 16].copy_from(from[at..at + 16]) }
}

internal fn read_record(page: [u8], ref: Ref) -> Record {
  claim every entry: Entry {
    if entry.ref == ref and is_stored(page, entry) { result.entry() == entry }
  }

  offset = Int(ref.offset)
  links_start = offset + record_header_size
  header = page[offset..links_start]
  next = Int(header.load_le32(0))
  payload_start = links_start + Int(header.load_le32(4)) * link_size
  Record { ref, payload: page[payload_start..next], links: page[links_start..payload_start] }
}

internal fn is_end(page: [u8], offset: Int) -> Bool {
  require 0 <= offset <= page.size - end_mark_size

  page.load_le32(offset) == 0
}

// The rest is only for the proofs.

spec fn Ref.batch_id(self) -> BatchId {
  BatchId { pool: @pool, partition: @partition, batch: @batch }
}

// A record as its caller sees it.
pub spec data Entry { ref: Ref, payload: List<u8>, links: List<Ref> }

pub spec fn Entry.end(self) -> Int { @ref.offset + 8 + 8 * @links.size + @payload.size }

pub spec fn Record.entry(self) -> Entry {
  links = range_list(0, @links.size / 8).map(index => link_at(@links, 8 * index, @ref))
  Entry { ref: @ref, payload: @payload, links }
}

spec fn u32_at(bytes: [u8], at: Int) -> u32 {
  if 0 <= at <= bytes.size - 4 { bytes.load_le32(at) } else { 0 }
}

spec fn link_at(bytes: [u8], at: Int, from: Ref) -> Ref {
  Ref { ..from, page: u32_at(bytes, at), offset: u32_at(bytes, at + 4) }
}

pub spec fn is_stored(page: [u8], entry: Entry) -> Bool {
  opaque

  claim if result {
    entry.end() + 4 <= page.size and u32_at(page, entry.ref.offset) == entry.end()
  }

  (start, end) = (Int(entry.ref.offset), entry.end())
  end + 4 <= page.size
    and u32_at(page, start) == end
    and u32_at(page, start + 4) == entry.links.size
    and page[end - entry.payload.size..end] == entry.payload
    and every index, link in entry.links { link_at(page, start + 8 + 8 * index, entry.ref) == link }
}

pub spec fn has_end_mark(page: [u8], at: Int) -> Bool {
  0 <= at <= page.size - 4 and u32_at(page, at) == 0
}

// The page now ends with this record, whatever it held there, and is the same up to it.
pub spec fn was_written(before: [u8], after: [u8], entry: Entry) -> Bool {
  is_stored(after, entry)
    and has_end_mark(after, entry.end())
    and after.size == before.size
    and every at in 0..entry.ref.offset { after[at] == before[at] }
}

// The pages hold these records and no others: each starts where the one before it ends, or else at
// the start of the next page, after an end mark.
pub spec fn is_laid_out(pages: [List<u8>], entries: [Entry]) -> Bool {
  opaque

  claim if result { (entries.size == 0) == (pages.size == 0) }

  last = entries.last() else return pages.size == 0
  entries[0].is_at(0, 0)
    and last.ref.page == pages.size - 1
    and has_end_mark(pages[last.ref.page], last.end())
    and (every entry in entries {
      entry.ref.page < pages.size
        and is_stored(pages[entry.ref.page], entry)
        and (entry.ref.page < last.ref.page or entry.end() <= last.end())
    })
    and (every index in 1..entries.size { follows(pages, entries[index - 1], entries[index]) })
}

pub spec fn Entry.is_at(self, page: Int, offset: Int) -> Bool {
  @ref.page == page and @ref.offset == offset
}

spec fn follows(pages: [List<u8>], entry: Entry, next: Entry) -> Bool {
  page = Int(entry.ref.page)
  next.is_at(page, entry.end())
    or (next.is_at(page + 1, 0) and page < pages.size and has_end_mark(pages[page], entry.end()))
}

// A page ends here, and `next` starts the page after it, or else there's neither.
pub spec fn ends_before(pages: [List<u8>], page: Int, offset: Int, next: Entry?) -> Bool {
  0 <= page < pages.size and has_end_mark(pages[page], offset) and match next {
    some(entry) => entry.is_at(page + 1, 0) and page + 1 < pages.size
    none => page + 1 == pages.size
  }
}
