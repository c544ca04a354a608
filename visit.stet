// Gives a partition's records to a visitor, by `finish` or `drain`. A walk shares the Position that
// they carry on from, and the way that they close a partition.

part of spillway

// A place in a partition's pages. `returned` is the records that a visitor has accepted on the way
// here.
type Position { page: Size, offset: Size, returned: ProofOnly<List<Entry>> = proof_only([]) }

// Reloads a partition, gives each of its records to `visit` in order, and then frees its pages.
// `visit` also gets the pool, so that it can follow links with `get`. The partition has a pin of
// this call's own until it ends.
//
// If `visit` fails, the partition stays unfinished, and the next try starts with that record.
// That try reloads whatever has spilled since, which a pin, a walk or a drain would avoid.
pub fn Pool.finish<E>(edit self, partition: Int, visit: fn(Record, Pool) fails E)
    fails Refusal | NoRoom | E {
  spec freed = (old @pager).pages(partition).size

  claim if succeeds { @returned(partition) == @appended[partition] }
  claim was_visited(old self, self, partition, succeeds)
  claim (fails Refusal) == not (old self).is_open(partition)
  claim (fails NoRoom) == (old self).is_too_crowded_for(partition)

  // With nothing pinned, it's enough that it fits beside a page for each other partition.
  claim if (old self).has_no_pins() and freed + (old self).open_count() - 1 <= @page_count {
    never fails NoRoom
  } by {
    all_can_shrink(old self, @tails.size)
  }

  claim if fails Refusal or fails NoRoom(_) { identical(self, old self) }

  // It spills as `pin` would. The pages that it frees at the end don't count as left over.
  claim made_room(
    old @pager,
    @pager,
    partition,
    @pager.free_pages() - if succeeds { freed } else { 0 },
  )
  claim (old @pager).usage_of(partition).on_disk > 0 or spilled_no_other(old self, self, partition)

  @check_open(partition)
  @pager.pin(partition)

  batch_id = @batch_to_visit(partition)
  contents: ProofOnly<Contents> = proof_only(@contents(partition))
  var unread = @partitions[partition].unread
  spec loaded = self
  for at in unread.page..@pager.page_count(partition) {
    invariant identical(self, loaded)
    invariant unread.page == at and unread.is_next_in(contents)
    invariant unread.returned.size >= @partitions[partition].unread.returned.size

    (bytes, upcoming) = (@pager.page_bytes(partition, at), @pager.page_bytes(partition, at + 1))
    visit_page(
      bytes,
      upcoming,
      batch_id,
      edit unread,
      contents,
      record => visit(record, self),
    ) catch e {
      @partitions[partition].unread = unread
      @pager.unpin(partition)
      fail e
    }
  }

  @close(partition, unread)
}

// Finishes a partition a page at a time, so it works for one of any size and spills no other. But
// `visit` can't follow a link. It can only compare it with the `ref` of an earlier record.
pub fn Pool.drain<E>(edit self, partition: Int, visit: fn(Record) fails E) fails Refusal | E {
  claim if succeeds { @returned(partition) == @appended[partition] }
  claim was_visited(old self, self, partition, succeeds)
  claim (fails Refusal) == not (old self).is_open(partition)
  claim if fails Refusal(_) { identical(self, old self) }
  claim spilled_no_other(old self, self, partition)

  @check_open(partition)

  batch_id = @batch_to_visit(partition)
  contents: ProofOnly<Contents> = proof_only(@contents(partition))
  var unread = @partitions[partition].unread
  @pager.scan(partition, unread.page, (at, bytes, upcoming) => {
    invariant unread.page == at and unread.is_next_in(contents)
    invariant unread.returned.size >= @partitions[partition].unread.returned.size

    prove bytes == contents.pages[at]
    visit_page(bytes, upcoming, batch_id, edit unread, contents, visit)
  }) catch e {
    proof pager.all_stay_intact(old @pager, @pager)
    @partitions[partition].unread = unread
    fail e
  }

  proof pager.all_stay_intact(old @pager, @pager)
  @close(partition, unread)
}

// This reads `latest` itself, since the one cache miss that `Batches.of` might save is nothing to a
// whole partition. And with that call's branch ahead of it, the loop over the records compiles to
// more instructions, by about 1% of test/census.stet's.
inline fn Pool.batch_to_visit(self, partition: Size) -> BatchId {
  BatchId { pool: @id, partition, batch: @batches.latest[partition] }
}

// Visits the rest of a page, and moves `unread` past each record that `visit` accepts.
// Meanwhile it fetches the upcoming page at the same pace.
fn visit_page<E>(
  bytes: [u8],
  upcoming: [u8],
  batch_id: BatchId,
  edit unread: Position,
  contents: ProofOnly<Contents>,
  visit: fn(Record) fails E,
) fails E {
  spec is_right_page = (old unread).can_read(contents, batch_id, bytes)

  claim if is_right_page { unread.is_next_in(contents) }
  claim unread.page == old unread.page + Int(succeeds)
  claim unread.returned.size >= old unread.returned.size

  while not page.is_end(bytes, unread.offset) {
    invariant if is_right_page { unread.is_next_or_end_in(contents) }

    cache.prefetch(upcoming, unread.offset, 2 * cache.line_size)
    ref = Ref(batch_id, u32(unread.page), u32(unread.offset))
    record = page.read_record(bytes, ref)

    // The next record follows this one, or else the page ends with it.
    proof if is_right_page {
      page.leads_on(contents.pages, contents.entries, unread.returned.size)
    }

    // It's the first record that hasn't been returned.
    prove if is_right_page { record.entry() == contents.entries[unread.returned.size] }

    // `finish` and `drain` hand records over only here, and the claims go by this note of it.
    visit(record)
    unread.returned = proof_only(unread.returned + [record.entry()])
    unread.offset = record.next_offset()
  }

  proof if is_right_page {
    page.leads_on(contents.pages, contents.entries, unread.returned.size)
  }

  unread = Position { ..unread, page: unread.page + 1, offset: 0 }
}

// Frees a partition whose records have all been returned.
fn Pool.close(edit self, partition: Size, unread: Position) {
  proved require @is_open(partition) and unread.returned == @appended[partition]
  claim @partitions
    == (old @partitions).with_item_at(partition, Partition { unread, is_finished: true })
  claim @appended == old @appended and pager.was_released(old @pager, @pager, partition)
  claim pager.others_are_intact(old @pager, @pager, partition)

  @pager.release(partition)
  @tails[partition] = Tail {}
  @partitions[partition] = Partition { unread, is_finished: true }
}

// The rest is only for the proofs.

spec data Contents { pages: List<List<u8>>, entries: List<Entry> }

spec fn Pool.contents(self, partition: Int) -> Contents {
  Contents { pages: @pager.pages(partition), entries: @records(partition) }
}

// The records before this one have been returned, once each and in order.
spec fn Position.is_at_record(self, entries: [Entry]) -> Bool {
  @returned.is_prefix_of(entries)
    and entries.get(@returned.size) is some(next)
    and next.is_at(@page, @offset)
}

// Where a position is between calls, between pages, and within a page.
spec fn Position.is_waiting_in(self, entries: [Entry]) -> Bool {
  @is_at_record(entries)
    or (entries.size == 0 and @returned.size == 0 and @page == 0 and @offset == 0)
}

spec fn Position.is_next_in(self, contents: Contents) -> Bool {
  (@is_at_record(contents.entries) and @page < contents.pages.size)
    or (@returned == contents.entries and @page == contents.pages.size and @offset == 0)
}

spec fn Position.is_next_or_end_in(self, contents: Contents) -> Bool {
  @is_at_record(contents.entries)
    or (@returned.is_prefix_of(contents.entries)
      and page.ends_before(contents.pages, @page, @offset, contents.entries.get(@returned.size)))
}

spec fn Position.can_read(self, contents: Contents, batch_id: BatchId, bytes: [u8]) -> Bool {
  page.is_laid_out(contents.pages, contents.entries)
    and (every entry in contents.entries { entry.ref.is_in(batch_id) })
    and @is_next_in(contents)
    and @page < contents.pages.size
    and bytes == contents.pages[@page]
}

// A partition is finished just if its visit got to the end, and otherwise keeps its pins. No other
// partition's pins or progress have changed.
spec fn was_visited(before: Pool, after: Pool, partition: Int, to_the_end: Bool) -> Bool {
  state = after.partitions.get(partition) else return identical(after, before)
  after.partitions.size == before.partitions.size
    and after.partitions == before.partitions.with_item_at(partition, state)
    and after.open_count() == before.open_count() - Int(to_the_end)
    and after.page_count == before.page_count
    and pager.others_are_intact(before.pager, after.pager, partition)
    and after.is_open(partition) == (before.is_open(partition) and not to_the_end)
    and after.returned(partition).size >= before.returned(partition).size
    and has_pins(
      before.pager,
      after.pager,
      partition,
      if to_the_end { 0 } else { before.pager.pins(partition) },
    )
}
