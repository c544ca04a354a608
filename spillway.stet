// Shares a fixed region of pages among many growing partitions of linked records.
//
// The calls that give records back are in visit.stet and walk.stet.

pub module

part visit, walk, terms, proofs/spillway

import ./cache
import ./copies { Copies, min_walk_pages }
import ./disk
import ./page { Batch, BatchId }
import ./pager { Pager, has_pins, made_room }
import ./plan

pub type PageSize = page.PageSize
pub type PageCount = Size where it >= 1
pub type PoolId = page.PoolId
pub type Ref = page.Ref
pub type Record = page.Record
pub type NoRoom = pager.NoRoom
pub type Usage = pager.Usage
pub type Traffic = disk.Traffic
pub type Step = plan.Step

// What the claims call a record. Only proofs can use it.
pub type Entry = page.Entry

// Why a call was refused, other than for lack of memory. A refused call changes nothing.
pub type Refusal =
  | no_such_partition(Int)
  | finished(Int)
  | too_large(TooLarge)
  | link_to_other_partition(Int)
  | spilled(Int)
  | not_pinned(Int)
  | other_pool(PoolId)
  | not_finished(Int)
  | earlier_batch(Int)

// Both sizes are in bytes, and count the record's header and links.
pub data TooLarge { record_size: Int, limit: Int }

Refusal is Shown {
  fn text(self) -> Text {
    match self {
      :no_such_partition(partition) => "there is no partition {partition}"
      :finished(partition) => "partition {partition} is finished"
      :too_large(sizes) =>
        "a record needs {sizes.record_size} bytes, and a page holds {sizes.limit}"
      :link_to_other_partition(partition) =>
        "a link leads out of its partition, to partition {partition}"
      :spilled(partition) => "the record is on disk, so pin partition {partition} to read it"
      :not_pinned(partition) => "partition {partition} isn't pinned"
      :other_pool(id) => "the record belongs to pool {id}"
      :not_finished(partition) => "partition {partition} isn't finished"
      :earlier_batch(partition) => "the record belongs to an earlier batch of partition {partition}"
    }
  }
}

// It's unique because a copy would double the memory, and return each record twice.
pub unique type Pool {
  internal readonly id: PoolId,
  page_size: PageSize,
  page_count: PageCount,
  pager: Pager,
  partitions: List<Partition>,
  batches: Batches,
  // These are all that most appends read, so they're kept small and together.
  tails: List<Tail>,
  // Only decides when to prefetch.
  latest_partition: Int,
  // The records of each partition's latest batch, in the order that they were appended.
  appended: ProofOnly<List<List<Entry>>>,
}
  claim @pager.is_valid() and @pager.page_size == @page_size and @pager.frame_count() == @page_count
  claim @partitions.size == @tails.size and @appended.size == @tails.size
  claim @pager.partition_count() == @tails.size and @batches.latest.size == @tails.size
  claim every partition, tail in @tails { tail.is_last_page_of(@pager, partition) }
  // Every Ref that it gives out is its own, and no other pool's is stored as a link.
  claim every entries in @appended {
    every entry in entries {
      entry.ref.pool == @id and every link in entry.links { link.pool == @id }
    }
  }
  // Nor is one of an earlier batch.
  claim every partition, entries in @appended {
    every entry in entries {
      entry.ref.batch == @batches.latest[partition]
        and every link in entry.links { link.batch == @batches.latest[partition] }
    }
  }
  // No record is lost. Either they've all been returned, or the pages hold them all.
  claim every partition, state in @partitions {
    if state.is_finished {
      state.unread.returned == @appended[partition]
        and @pager.pins(partition) == 0
        and @tails[partition].room == 0
    } else {
      holds(@pager, partition, @tails[partition], @appended[partition])
        and state.unread.is_waiting_in(@appended[partition])
    }
  }
  claim every pub method { @id == old @id }
  // No call brings a finished batch back.
  claim every pub method {
    every ref: Ref {
      if (old self).has_retired(ref) { @has_retired(ref) }
    }
  }
  claim every pub method except [append, reopen] { @appended == old @appended }
  claim every pub method except [finish, walk, drain, reopen] { @partitions == old @partitions }
  claim every pub method except [reopen] { @batches == old @batches }
  claim every pub method except [pin, unpin, finish, walk, drain] {
    every partition in 0..@tails.size { @pager.pins(partition) == (old @pager).pins(partition) }
  }

type Partition {
  // The first record that hasn't been returned, which is past the start if a visitor has failed.
  unread: Position = Position { page: 0, offset: 0 },
  is_finished: Bool = false,
}

// Where a partition's next record goes: its last page's frame and number, and the bytes left
// there, which include the end mark. A partition that's empty or finished has no page, and so no
// room.
type Tail { frame: Size = 0, page: u32 = 0, room: u32 = 0 }

fn Tail.has_page(self) -> Bool { @room > 0 }

fn Tail.next_page(self) -> u32 {
  if @has_page() { @page + 1 } else { 0 }
}

// Each partition's latest batch. A pool that never reopens is spared the cache miss of reading one.
type Batches { latest: List<Batch>, has_reopened: Bool }
  claim @has_reopened or every batch in @latest { batch == 0 }

inline fn Batches.of(self, partition: Int) -> Batch {
  if @has_reopened { @latest[partition] } else { 0 }
}

inline fn Batches.id_of(self, pool: PoolId, partition: Size) -> BatchId {
  BatchId { pool, partition, batch: @of(partition) }
}

fn Batches.start_next(edit self, partition: Size) {
  @has_reopened = true
  @latest[partition] += 1
}

// Allocates the whole region. The partitions are numbered from 0, and start with no pages.
// Give each pool its own `id`, since two with the same one can't be told apart.
pub fn Pool.new(
  page_size: PageSize,
  page_count: PageCount,
  partition_count: Size,
  id: PoolId,
) -> Pool {
  claim result.page_size == page_size and result.page_count == page_count and result.id == id
  claim every partition: Int {
    result.is_open(partition) == (0 <= partition < partition_count)
      and result.records(partition).size == 0
  }

  Pool {
    id,
    page_size,
    page_count,
    pager: Pager.new(page_size, page_count, partition_count),
    partitions: List.filled(partition_count, Partition {}),
    batches: Batches { latest: List.filled(partition_count, u64(0)), has_reopened: false },
    tails: List.filled(partition_count, Tail {}),
    latest_partition: 0,
    appended: proof_only(range_list(0, partition_count).map(_ => no_entries())),
  }
}

// The number of pages in the region that no partition is using.
pub fn Pool.free_pages(self) -> Size { @pager.free_pages() }

pub fn Pool.pages_on_disk(self) -> Int { @pager.pages_on_disk() }

// How many pages have been copied to and from the disk.
pub fn Pool.traffic(self) -> Traffic { @pager.traffic() }

pub fn Pool.usage(self, partition: Int) -> Usage fails Refusal {
  @check_open(partition)
  @pager.usage(partition)
}

// Returns the partition that would be spilled next, or none if no spill would release a page.
pub fn Pool.victim(self) -> Size? { @pager.victim() }

// Adds a record to the end of a partition. Its links have to be to records of the same pool,
// partition and batch, which may be on disk. If it needs a page and none is free, the victim is
// spilled.
//
// It's inline so that a caller's fixed payload size and number of links are folded in.
pub inline fn Pool.append(edit self, partition: Int, payload: [u8], links: [Ref] = []) -> Ref
    fails Refusal | NoRoom {
  spec needed = 8 + 8 * links.size + payload.size + 4
  spec is_allowed = (old self).is_open(partition)
    and needed <= old @page_size
    and every link in links {
      link.pool == old @id
        and link.partition == partition
        and link.batch == (old self).batch(partition)
    }

  spec must_spill = needed > (old @tails)[partition].room and (old @pager).free_pages() == 0
  spec spilling = (old @pager).victim() else partition

  claim (fails Refusal) == not is_allowed
  claim if is_allowed {
    can_spill = (old @pager).usage_of(spilling).in_memory > 0 and (old @pager).pins(spilling) == 0
    (fails NoRoom) == (must_spill and not can_spill)
  }

  // With a page for each partition, and nothing pinned, there's always room.
  claim if @page_count >= @tails.size and (old self).has_no_pins() { never fails NoRoom }

  // Only the victim spills, only under pressure, and it's left with one page.
  claim if succeeds {
    every each in 0..@tails.size {
      if must_spill and each == spilling {
        @pager.usage_of(each).in_memory == 1
      } else {
        @pager.usage_of(each).on_disk == (old @pager).usage_of(each).on_disk
      }
    }
  }

  claim if fails {
    identical(self, Pool { ..old self, latest_partition: @latest_partition })
  }

  claim if succeeds {
    entries = (old @appended)[partition] + [Entry { ref: result, payload, links }]
    result.partition == partition and @appended == (old @appended).with_item_at(partition, entries)
  }

  claim if succeeds {
    every entry in (old self).records(partition) { entry.ref != result }
  }

  // A spill reads no record.
  claim never uses page.read_record
  claim never uses page.is_end

  // Records tend to come a few at a time, and what they need has probably left the cache since the
  // partition's last few.
  if partition != @latest_partition and 0 <= partition < @tails.size {
    @latest_partition = partition
    @pager.prefetch_tables(partition)
    @pager.prefetch_room(@tails[partition].frame, @tails[partition].room)
  }

  size = page.record_size(payload.size, links.size)
  fits = 0 <= partition < @tails.size and size + page.end_mark_size <= @tails[partition].room
  if not (fits and links.all(link => link.is_in(@batches.id_of(@id, partition)))) {
    @check_append(partition, size, links)
    frame = @pager.add_page(partition)
    @tails[partition] = Tail { frame, page: @tails[partition].next_page(), room: u32(@page_size) }
  }

  Tail { frame, page: page_number, room } = @tails[partition]
  batch_id = @batches.id_of(@id, partition)
  ref = Ref(batch_id, page_number, u32(@page_size) - room)
  spec written_over = @pager.bytes(frame)
  @pager.edit_last_page(
    partition,
    frame,
    (edit bytes) => page.write_record(edit bytes, ref, payload, links),
  )
  @tails[partition].room = room - u32(size)

  spec entry = Entry { ref, payload, links }
  prove every link in links { link.is_in(batch_id) }
  spec earlier = @appended[partition]
  @appended = proof_only(@appended.with_item_at(partition, earlier + [entry]))
  proof page.stays_laid_out(
    (old @pager).pages(partition),
    earlier,
    written_over,
    @pager.pages(partition),
    entry,
  )
  ref
}

// Makes all of `append`'s Refusals. It's skipped for a record with good links that fits in its
// page.
fn Pool.check_append(self, partition: Int, size: Int, links: [Ref]) fails Refusal {
  // A partition with a page is unfinished, which saves a cache miss.
  has_page = @tails.get(partition) is some(tail) and tail.has_page()
  if not has_page { @check_open(partition) }

  limit = @page_size - page.end_mark_size
  if size > limit {
    fail Refusal.too_large(TooLarge { record_size: size, limit })
  }

  for link in links {
    if link.pool != @id { fail Refusal.other_pool(link.pool) }
    if link.partition != partition { fail Refusal.link_to_other_partition(link.partition) }
    if link.batch != @batches.of(partition) { fail Refusal.earlier_batch(partition) }
  }
}

// Brings all of a partition into memory, spilling others if need be. It stays there, with any
// pages that it gains, until each `pin` has had its `unpin` or the partition is finished.
pub fn Pool.pin(edit self, partition: Int) fails Refusal | NoRoom {
  claim (fails Refusal) == not (old self).is_open(partition)
  claim (fails NoRoom) == (old self).is_too_crowded_for(partition)
  claim if fails { identical(self, old self) }
  claim if succeeds {
    has_pins(old @pager, @pager, partition, (old @pager).pins(partition) + 1)
  }

  claim made_room(old @pager, @pager, partition, @pager.free_pages())

  // Neither a spill nor a reload reads a record.
  claim never uses page.read_record
  claim never uses page.is_end

  @check_open(partition)
  @pager.pin(partition)
}

pub fn Pool.unpin(edit self, partition: Int) fails Refusal {
  claim fails == ((old @pager).pins(partition) == 0)
  claim if fails { identical(self, old self) }
  claim if succeeds {
    has_pins(old @pager, @pager, partition, (old @pager).pins(partition) - 1)
  }

  claim spilled_no_other(old self, self, partition)

  @check_open(partition)
  if not @pager.usage(partition).is_pinned { fail :not_pinned(partition) }
  @pager.unpin(partition)
}

// Reads a record in place. It's refused if the record is another pool's, its batch is finished, or
// its page is on disk.
pub fn Pool.get(self, ref: Ref) -> Record fails Refusal {
  // A reference leads to the record that it was returned for, wherever its page has been.
  claim if succeeds {
    every entry in @appended[ref.partition] { entry.ref != ref or result.entry() == entry }
  }

  claim succeeds == @can_get(ref)

  page.read_record(@pager.bytes(@frame_of(ref)), ref)
}

fn Pool.frame_of(self, ref: Ref) -> Size fails Refusal {
  if ref.pool != @id { fail :other_pool(ref.pool) }
  partition = ref.partition
  @check_open(partition)
  if ref.batch != @batches.of(partition) { fail :earlier_batch(partition) }
  @pager.frame_of(partition, ref.page) else fail :spilled(partition)
}

// Returns a step for each unfinished partition. If they're taken in order, with no append, pin or
// reopen in between, none fails for lack of memory, and as many as possible are finishes.
pub fn Pool.finishing_order(self) -> List<Step> {
  claim @can_follow(result)

  // A walk is only suggested where a reload wouldn't fit, and a drain where a walk wouldn't either.
  claim @falls_back_only_if_crowded(result)
  claim if @tails.size + 2 <= @page_count {
    every step in result { step is not :drain(_) }
  }

  var unfinished = List<plan.Unfinished>()
  for partition, state in @partitions {
    if not state.is_finished {
      unfinished.push(plan.Unfinished { partition, usage: @pager.usage(partition) })
    }
  }

  steps = plan.finishing_order(unfinished, @page_count)
  prove every order: plan.Order {
    if is_permutation(order.partitions, unfinished)
        and plan.is_safe(steps, order.partitions, @page_count)
        and plan.fallbacks_are_needed(steps, order.partitions, @page_count) {
      @can_follow(steps) and @falls_back_only_if_crowded(steps)
    }
  } by {
    plan_can_be_followed(self, unfinished, order.partitions, steps)
  }

  steps
}

// Makes a finished partition unfinished and empty, for a new batch of records. The Refs of its
// earlier batches are still refused.
pub fn Pool.reopen(edit self, partition: Int) fails Refusal {
  spec exists = 0 <= partition < (old @partitions).size

  claim succeeds == (exists and not (old self).is_open(partition))
  claim if fails told {
    identical(self, old self)
      and told
        == if exists {
          Refusal.not_finished(partition)
        } else {
          Refusal.no_such_partition(partition)
        }
  }

  claim if succeeds {
    @is_open(partition)
      and @records(partition).size == 0
      and @returned(partition).size == 0
      and @usage_of(partition) == Usage { in_memory: 0, on_disk: 0, is_pinned: false }
      and @batch(partition) == (old self).batch(partition) + 1
  }

  // It takes no page, doesn't touch the disk, and changes no other partition.
  claim identical(@pager, old @pager) and @tails == old @tails
  claim every other in 0..@tails.size {
    if other != partition {
      @partitions[other] == (old @partitions)[other]
        and @batch(other) == (old self).batch(other)
        and @records(other) == (old self).records(other)
    }
  }

  claim never allocates

  if not 0 <= partition < @partitions.size { fail :no_such_partition(partition) }
  if not @partitions[partition].is_finished { fail :not_finished(partition) }

  @partitions[partition] = Partition {}
  @batches.start_next(partition)
  @appended = proof_only(@appended.with_item_at(partition, no_entries()))
}

// Refuses a partition that's missing or finished.
fn Pool.check_open(self, partition: Int) fails Refusal {
  if not 0 <= partition < @partitions.size { fail :no_such_partition(partition) }
  if @partitions[partition].is_finished { fail :finished(partition) }
}
