// Finishes a partition of any size, for a visitor that follows links.

part of spillway

pub type WalkPages = Int where it >= min_walk_pages

// What a visitor of `walk` reads records through. A Record borrows it, and `fetch` edits it, so the
// compiler refuses a visitor that keeps a Record while a fetch might copy over its page.
pub unique type Walk {
  // A fetch has to edit the pool, and the visitor mustn't. So it's kept here until the walk ends.
  pool: Pool,
  partition: Size,
  copies: Copies,
  visited: Located,
  last_fetched: Located?,
}

// A record, and the frame that has its page or a copy of it.
type Located { ref: Ref, frame: Size }

// Visits each of a partition's records in order, and then frees its pages for good. It works at any
// size, and `visit` can fetch any record of the partition.
//
// If some are on disk, it first spills until `pages` pages are free or no victim is left, and reads
// through that many. It needs 2.
//
// If `visit` fails, the partition stays unfinished, and the next try starts with that record.
pub fn Pool.walk<E>(edit self, partition: Int, pages: WalkPages, visit: fn(edit Walk) fails E)
    fails Refusal | NoRoom | E {
  number = @unfinished(partition)
  if @pager.usage(number).on_disk > 0 { @pager.free_up(needed: min_walk_pages, wanted: pages) }

  var unread = @partitions[number].unread
  var walk = Walk.new(replace(edit self, stand_in(@id)), number, pages)
  walk.visit_rest(edit unread, visit) catch e {
    self = take walk.pool
    @partitions[number].unread = unread
    fail e
  }

  self = take walk.pool
  @close(number, unread)
}

// The record that's being visited.
pub fn Walk.record(self) -> Record { @read(@visited) }

// Brings a record within reach of `fetched`. One of another partition or pool is refused just as
// `get` would refuse it, and that changes nothing.
pub fn Walk.fetch(edit self, ref: Ref) fails Refusal {
  frame = if ref.is_in(@pool.id, @partition) { @load(ref.page) } else { @pool.frame_of(ref) }
  @last_fetched = Located { ref, frame }
}

// The record that this visit last fetched. It panics if this visit has fetched none.
pub fn Walk.fetched(self) -> Record {
  @read(@last_fetched else panic("this visit hasn't fetched a record"))
}

fn Walk.read(self, located: Located) -> Record {
  page.read_record(@pool.pager.bytes(located.frame), located.ref)
}

// The smallest pool there is, to leave in the place of one that's being walked.
fn stand_in(id: PoolId) -> Pool {
  Pool(page.min_page_size, page_count: 1, partition_count: 0, id)
}

fn Walk.new(take pool: Pool, partition: Size, pages: WalkPages) -> Walk {
  copies = Copies(min(pages, pool.free_pages()))
  visited = Located { ref: Ref(pool.id, partition, 0, 0), frame: 0 }
  Walk { pool, partition, copies, visited, last_fetched: none }
}

fn Walk.visit_rest<E>(edit self, edit unread: Position, visit: fn(edit Walk) fails E) fails E {
  for at in unread.page..@pool.pager.page_count(@partition) {
    frame = @turn_to(at)
    while not page.is_end(@pool.pager.bytes(frame), unread.offset) {
      ref = Ref(@pool.id, @partition, u32(at), u32(unread.offset))
      @visited = Located { ref, frame }
      next_offset = @record().next_offset()
      visit(edit self)

      // A visitor that starts a walk of another pool has two Walks, which it could swap.
      if @visited.ref != ref { panic("a visitor replaced its Walk") }
      @last_fetched = none
      unread.offset = next_offset
    }

    unread = Position { ..unread, page: at + 1, offset: 0 }
  }
}

// Returns a frame that has the page, and keeps it there until the next is turned to.
fn Walk.turn_to(edit self, number: Size) -> Size {
  @copies.let_go()
  frame = @load(number)
  @copies.hold(number)
  frame
}

// Returns a frame that has one of the partition's pages, and only reads the disk if none had.
fn Walk.load(edit self, number: Size) -> Size {
  if @pool.pager.frame_of(@partition, number) is some(frame) { return frame }
  if @copies.find(number) is some(slot) { return @pool.pager.free_frame(slot) }

  slot = @copies.add(number)
  @pool.pager.copy_page(@partition, number, slot)
  @pool.pager.free_frame(slot)
}
