// Lemmas about adding a record to a partition's pages, and reading through them.

part of page

proof fn stays_stored(before: [u8], after: [u8], earlier: Entry, entry: Entry) {
  require is_stored(before, earlier), was_written(before, after, entry)
  require earlier.end() <= entry.ref.offset
  claim is_stored(after, earlier)
}

// A record that's written after the last, or on a new page, joins the others. `written_over` is
// what its page held, which for a new page may be any old records.
pub proof fn stays_laid_out(
  before: [List<u8>],
  entries: [Entry],
  written_over: [u8],
  after: [List<u8>],
  entry: Entry,
) {
  spec page = Int(entry.ref.page)

  require is_laid_out(before, entries)
  require after.size == page + 1, was_written(written_over, after[page], entry)
  require entry.is_at(before.size, 0)
    or (entries.last() is some(last)
      and entry.is_at(before.size - 1, last.end())
      and written_over == before[page])
  require every number in 0..page { after[number] == before[number] }

  claim is_laid_out(after, entries + [entry])
  claim every earlier in entries { earlier.ref != entry.ref }

  prove every earlier in entries { is_stored(after[earlier.ref.page], earlier) } by {
    if earlier.ref.page == page { stays_stored(written_over, after[page], earlier, entry) }
  }
}

// What a reader finds at a record, and after it.
pub proof fn leads_on(pages: [List<u8>], entries: [Entry], index: Int) {
  require is_laid_out(pages, entries)
  claim if entries.get(index) is some(entry) {
    (page, next) = (entry.ref.page, entries.get(index + 1))
    page < pages.size
      and is_stored(pages[page], entry)
      and ((next is some(after) and after.is_at(page, entry.end()))
        or ends_before(pages, page, entry.end(), next))
  }
}
