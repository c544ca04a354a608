// Finishes a partition of any size, for a visitor that follows links.

part of spillway

pub type WalkPages = Int where it >= min_walk_pages

// What a visitor of `walk` reads records through. A Record borrows it, and `fetch` edits it, so the
// compiler refuses a visitor that keeps a Record while a fetch might copy over its page.
pub unique type Walk {
  // A fetch has to edit the pool, and the visitor mustn't. So it's kept here until the walk ends.
  pool: Pool,
  partition: Size,
  batch: Batch,
  copies: Copies,
  visited: Located,
  last_fetched: Located?,
}
  claim @pool.is_open(@partition) and @copies.slot_count <= @pool.pager.slots().size
  claim @batch == @pool.batch(@partition)
  // No copy is stale.
  claim every slot, page_number in @copies.pages {
    @pool.pager.has_page(@pool.pager.slots()[slot], @partition, page_number)
  }
  // Whatever a visitor calls, no page moves, and it's still at the same record.
  claim every pub method { is_same_walk(old self, self) and @visited == old @visited }
  claim every pub method {
    if (old self).is_readable() { @is_readable() }
  }

// A record, and the frame that has its page or a copy of it.
type Located { ref: Ref, frame: Size }

// Visits each of a partition's records in order, and then frees its pages. It works at any size,
// and `visit` can fetch any record of the batch.
//
// If some are on disk, it first spills until `pages` pages are free or no victim is left, and reads
// through that many. It needs 2.
//
// If `visit` fails, the partition stays unfinished, and the next try starts with that record.
pub fn Pool.walk<E>(edit self, partition: Int, pages: WalkPages, visit: fn(edit Walk) fails E)
    fails Refusal | NoRoom | E {
  spec is_spilled = (old self).is_open(partition) and (old self).usage_of(partition).on_disk > 0

  claim if succeeds { @returned(partition) == @appended[partition] }
  claim was_visited(old self, self, partition, succeeds)
  claim (fails Refusal) == not (old self).is_open(partition)
  claim (fails NoRoom) == (is_spilled and (old @pager).freeable() < 2)
  claim if fails NoRoom(told) {
    told.needed == 2 and told.available == (old @pager).freeable()
  }

  // With nothing pinned, it's enough that there are 2 pages beside one for each partition.
  claim if (old self).has_no_pins() and (old self).open_count() + 2 <= @page_count {
    never fails NoRoom
  } by {
    all_can_shrink(old self, (old @tails).size)
  }

  claim if fails Refusal or fails NoRoom(_) { identical(self, old self) }

  // It spills the best victims, and only under pressure. Its own pages don't count as left over.
  claim made_room(
    old @pager,
    @pager,
    partition,
    @pager.free_pages()
      - pages
      - if succeeds { (old self).usage_of(partition).in_memory } else { 0 },
  )
  claim is_spilled or spilled_no_other(old self, self, partition)

  @check_open(partition)
  if @pager.usage(partition).on_disk > 0 { @pager.free_up(needed: min_walk_pages, wanted: pages) }

  var unread = @partitions[partition].unread
  var walk = Walk.new(replace(edit self, stand_in(@id)), partition, pages)
  walk.visit_rest(edit unread, visit) catch e {
    self = take walk.pool
    @partitions[partition].unread = unread
    fail e
  }

  self = take walk.pool
  @close(partition, unread)
}

// The record that's being visited.
pub fn Walk.record(self) -> Record {
  claim if @is_readable() { @pool.is_record_of(result, @visited.ref) }

  @read(@visited)
}

// Brings a record within reach of `fetched`. One of another pool, partition or batch is refused
// just as `get` would refuse it, and that changes nothing.
pub fn Walk.fetch(edit self, ref: Ref) fails Refusal {
  spec is_own =
    ref.pool == old @pool.id and ref.partition == old @partition and ref.batch == old @batch

  claim succeeds == (is_own or (old @pool).can_get(ref))
  claim if fails { identical(self, old self) } else { @last_fetched?.ref == ref }

  // Only a record of the walked partition is read from disk.
  claim is_own or identical(@pool, old @pool)

  frame = if ref.is_in(@batch_id()) { @load(ref.page) } else { @pool.frame_of(ref) }

  @last_fetched = Located { ref, frame }
}

// The record that this visit last fetched. It panics if this visit has fetched none.
pub fn Walk.fetched(self) -> Record {
  claim if @is_readable() and @last_fetched is some(last) { @pool.is_record_of(result, last.ref) }

  @read(@last_fetched else panic("this visit hasn't fetched a record"))
}

inline fn Walk.batch_id(self) -> BatchId {
  BatchId { pool: @pool.id, partition: @partition, batch: @batch }
}

fn Walk.read(self, located: Located) -> Record {
  claim if @shows(located) { @pool.is_record_of(result, located.ref) }

  page.read_record(@pool.pager.bytes(located.frame), located.ref)
}

// The smallest pool there is, to leave in the place of one that's being walked.
fn stand_in(id: PoolId) -> Pool {
  Pool(page.min_page_size, page_count: 1, partition_count: 0, id)
}

fn Walk.new(take pool: Pool, partition: Size, pages: WalkPages) -> Walk {
  proved require pool.is_open(partition)

  copies = Copies(min(pages, pool.free_pages()))
  batch_id = pool.batches.id_of(pool.id, partition)
  visited = Located { ref: Ref(batch_id, 0, 0), frame: 0 }
  Walk { pool, partition, batch: batch_id.batch, copies, visited, last_fetched: none }
}

// Steps through each page as `visit_page` does, but can't call it. That borrows a page's bytes for
// all of its visits, while this visitor edits the Walk, which owns those bytes. So they have to be
// looked up again after each visit.
fn Walk.visit_rest<E>(edit self, edit unread: Position, visit: fn(edit Walk) fails E) fails E {
  spec contents = (old @pool).contents(old @partition)

  proved require unread.is_next_in(contents) and @last_fetched is none
  claim is_same_walk(old self, self)
  claim unread.is_next_in(contents) and succeeds == (unread.page == contents.pages.size)
  claim unread.returned.size >= old unread.returned.size

  for at in unread.page..@pool.pager.page_count(@partition) {
    invariant is_same_walk(old self, self) and @last_fetched is none
    invariant unread.page == at and unread.is_next_in(contents)
    invariant unread.returned.size >= old unread.returned.size

    frame = @turn_to(at)
    while not page.is_end(@pool.pager.bytes(frame), unread.offset) {
      invariant is_same_walk(old self, self) and @last_fetched is none
      invariant unread.page == at and unread.is_next_or_end_in(contents)
      invariant unread.returned.size >= old unread.returned.size
      invariant @pool.pager.has_page(frame, @partition, at) and @keeps(frame)

      prove @pool.pager.bytes(frame) == contents.pages[at]
      prove unread.is_at_record(contents.entries)
      ref = Ref(@batch_id(), u32(at), u32(unread.offset))
      @visited = Located { ref, frame }
      record = @record()
      next_offset = record.next_offset()
      spec entry = record.entry()

      // It's the first record that hasn't been returned, and the next follows it or ends the page.
      proof page.leads_on(contents.pages, contents.entries, unread.returned.size)
      prove contents.entries[unread.returned.size].ref == ref
      prove entry == contents.entries[unread.returned.size] and next_offset == entry.end()
      prove @is_readable()

      visit(edit self) catch e {
        @check_still_at(ref)
        fail e
      }

      @check_still_at(ref)
      @last_fetched = none
      unread.returned = proof_only(unread.returned + [entry])
      unread.offset = next_offset
    }

    proof page.leads_on(contents.pages, contents.entries, unread.returned.size)
    unread = Position { ..unread, page: at + 1, offset: 0 }
  }
}

// A visitor that starts a walk of another pool has two Walks, which it could swap. So this follows
// every visit, however it ends.
inline fn Walk.check_still_at(self, ref: Ref) {
  if @visited.ref != ref { panic("a visitor replaced its Walk") }
}

// Returns a frame that has the page, and keeps it there until the next is turned to.
fn Walk.turn_to(edit self, page_number: Size) -> Size {
  claim is_same_walk(old self, self)
  claim @pool.pager.has_page(result, @partition, page_number) and @keeps(result)

  @copies.let_go()
  frame = @load(page_number)
  @copies.hold(page_number)
  frame
}

// Returns a frame that has one of the partition's pages, and only reads the disk if none had.
inline fn Walk.load(edit self, page_number: Size) -> Size {
  claim is_same_walk(old self, self) and @copies.held_slot() == (old @copies).held_slot()
  claim @pool.pager.has_page(result, @partition, page_number)
  claim every frame: Size {
    if (old self).keeps(frame) {
      @pool.pager.frame_bytes(frame) == (old @pool.pager).frame_bytes(frame)
    }
  }

  claim if @copies.held_slot() is none {
    every slot, frame in @pool.pager.slots() {
      frame != result or @copies.slot_of(page_number) == slot
    }
  }

  if @pool.pager.frame_of(@partition, page_number) is some(frame) { return frame }
  if @copies.find(page_number) is some(slot) { return @pool.pager.free_frame(slot) }

  slot = @copies.add(page_number)
  @pool.pager.copy_page(@partition, page_number, slot)
  @pool.pager.free_frame(slot)
}

// The rest is only for the proofs.

// The visited record and the fetched one are where they were found, and a fetch can only copy over
// the second.
spec fn Walk.is_readable(self) -> Bool {
  @shows(@visited) and @keeps(@visited.frame) and if @last_fetched is some(last) { @shows(last) }
}

spec fn Walk.shows(self, located: Located) -> Bool {
  @pool.is_open(located.ref.partition)
    and @pool.pager.has_page(located.frame, located.ref.partition, located.ref.page)
}

// The frame isn't free, or else its copy is held.
spec fn Walk.keeps(self, frame: Size) -> Bool {
  every slot, each in @pool.pager.slots() { each != frame or @copies.held_slot() == slot }
}

spec fn is_same_walk(before: Walk, after: Walk) -> Bool {
  after.partition == before.partition
    and after.pool.id == before.pool.id
    and after.pool.page_count == before.pool.page_count
    and after.pool.partitions == before.pool.partitions
    and after.pool.batches == before.pool.batches
    and after.pool.appended == before.pool.appended
    and pager.moved_nothing(before.pool.pager, after.pool.pager)
}
