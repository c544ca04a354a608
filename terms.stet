// Defines the terms that a Pool's claims are written in. Only proofs use them. Some look like the
// code that they check, and are kept apart from it so that one slip can't change both.

part of spillway

// A tail lies within the last frame that its partition owns.
spec fn Tail.is_last_page_of(self, pager: Pager, partition: Int) -> Bool {
  if @room == 0 { return pager.pages(partition).size == 0 }

  pager.last_frame(partition) == @frame
    and @page == pager.pages(partition).size - 1
    and @room <= pager.page_size
}

// A partition's pages hold exactly these records, and its tail is just after the last.
spec fn holds(pager: Pager, partition: Int, tail: Tail, entries: [Entry]) -> Bool {
  page.is_laid_out(pager.pages(partition), entries)
    and (every entry in entries { entry.ref.partition == partition })
    and if entries.last() is some(last) { last.end() + tail.room == pager.page_size }
}

spec fn no_entries() -> List<Entry> { [] }

internal spec fn Pool.is_open(self, partition: Int) -> Bool {
  0 <= partition < @partitions.size and not @partitions[partition].is_finished
}

internal spec fn Pool.batch(self, partition: Int) -> Batch { @batches.latest.get(partition) else 0 }

internal spec fn Pool.returned(self, partition: Int) -> List<Entry> {
  @partitions.get(partition)?.unread.returned else []
}

internal spec fn Pool.records(self, partition: Int) -> List<Entry> {
  @appended.get(partition) else []
}

// A caller can have this Ref from a latest batch: by `append`, or as a record's `ref` or `link`.
internal spec fn Pool.gave_out(self, ref: Ref) -> Bool {
  any entry in @records(ref.partition) { entry.ref == ref or entry.links.has(ref) }
}

// The Ref is this pool's, and its batch has been finished.
internal spec fn Pool.has_retired(self, ref: Ref) -> Bool {
  latest = @batch(ref.partition)
  ref.pool == @id
    and ref.partition < @partitions.size
    and if @is_open(ref.partition) { ref.batch < latest } else { ref.batch <= latest }
}

spec fn Pool.can_get(self, ref: Ref) -> Bool {
  ref.pool == @id
    and @is_open(ref.partition)
    and ref.batch == @batch(ref.partition)
    and ref.page >= @usage_of(ref.partition).on_disk
}

// It has the payload and the links of the record that `ref` was made for.
spec fn Pool.is_record_of(self, record: Record, ref: Ref) -> Bool {
  record.ref == ref
    and every entry in @records(ref.partition) { entry.ref != ref or record.entry() == entry }
}

internal spec fn Pool.usage_of(self, partition: Int) -> Usage { @pager.usage_of(partition) }

internal spec fn Pool.has_no_pins(self) -> Bool {
  every partition in 0..@partitions.size { @pager.pins(partition) == 0 }
}

internal spec fn Pool.is_too_crowded_for(self, partition: Int) -> Bool {
  @is_open(partition) and @usage_of(partition).on_disk > @pager.obtainable(partition)
}

spec fn spilled_no_other(before: Pool, after: Pool, partition: Int) -> Bool {
  every other in 0..before.partitions.size {
    other == partition or after.usage_of(other) == before.usage_of(other)
  }
}

internal spec fn Pool.open_count(self) -> Int { @partitions.count(state => not state.is_finished) }

// The steps name each unfinished partition once. One that reads the disk comes after every pinned
// one, and fits beside a page for each later step. One that doesn't comes before any that could
// spill it.
internal spec fn Pool.can_follow(self, steps: [Step]) -> Bool {
  steps.size == @open_count()
    and (every partition in 0..@tails.size {
      if @is_open(partition) { steps.any(step => step.partition() == partition) }
    })
    and every turn, step in steps {
      usage = @usage_of(step.partition())
      @is_open(step.partition())
        and (every earlier in 0..turn { steps[earlier].partition() != step.partition() })
        and if usage.on_disk > 0 {
          (every later in turn..steps.size { @usage_of(steps[later].partition()).on_disk > 0 })
            and match step {
              :finish(_) => usage.in_memory + usage.on_disk + (steps.size - turn - 1) <= @page_count
              :walk(_) => 2 + (steps.size - turn) <= @page_count
              :drain(_) => true
            }
        }
    }
}

// A partition that's walked or drained has pages on disk, and doesn't fit beside a page for each
// later step. If it's drained, there aren't 2 pages beside one for it and each later step either.
spec fn Pool.falls_back_only_if_crowded(self, steps: [Step]) -> Bool {
  every turn, step in steps {
    if step is not :finish(_) {
      usage = @usage_of(step.partition())
      usage.on_disk > 0
        and usage.in_memory + usage.on_disk + (steps.size - turn - 1) > @page_count
        and (step is :walk(_) or 2 + (steps.size - turn) > @page_count)
    }
  }
}
