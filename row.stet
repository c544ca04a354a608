// A row is bytes that hold pages end to end, as the region and the disk's slabs do. This module
// proves that its pages don't overlap, so that other proofs needn't multiply.

// Copies a page from one row to another.
pub inline fn copy_page(edit to: [u8], at: Size, from: [u8], number: Size, page_size: Size) {
  claim page_at(to, at, page_size) == page_at(from, number, page_size)
  claim only_changed(old to, to, at, page_size)

  to.chunk(at, page_size).copy_from(from.chunk(number, page_size))
}

// A page that the row doesn't have has no bytes.
pub spec fn page_at(row: [u8], number: Int, page_size: Int) -> [u8] {
  opaque
  start = number * page_size
  if 0 <= start <= start + page_size <= row.size { row[start..start + page_size] } else { [] }
}

pub spec fn only_changed(before: [u8], after: [u8], number: Int, page_size: Int) -> Bool {
  every other: Int {
    other == number or page_at(after, other, page_size) == page_at(before, other, page_size)
  }
}

pub proof fn pages_are_apart(before: [u8], after: [u8], number: Int, page_size: Int) {
  require before.size == after.size, page_size >= 0
  require every at in 0..before.size {
    number * page_size <= at < number * page_size + page_size or after[at] == before[at]
  }

  claim only_changed(before, after, number, page_size)
}
