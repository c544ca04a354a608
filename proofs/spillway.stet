// Lemmas that tie the planner's order to a pool's partitions.

part of spillway

spec fn Pool.lists_unfinished(self, listed: [plan.Unfinished], end: Int) -> Bool {
  0 <= end <= @partitions.size
    and listed.size == @partitions[..end].count(state => not state.is_finished)
    and listed.all_distinct(each => each.partition)
    and (every each in listed {
      each.partition < end and @is_open(each.partition) and each.usage == @usage_of(each.partition)
    })
    and (every partition in 0..end {
      if @is_open(partition) { listed.any(each => each.partition == partition) }
    })
}

proof fn plan_can_be_followed(
  pool: Pool,
  listed: [plan.Unfinished],
  order: [plan.Unfinished],
  steps: [Step],
) {
  require pool.lists_unfinished(listed, pool.partitions.size), is_permutation(order, listed)
  require plan.is_safe(steps, order, pool.page_count)
  claim pool.can_follow(steps)
  claim if plan.fallbacks_are_needed(steps, order, pool.page_count) {
    pool.falls_back_only_if_crowded(steps)
  }

  prove pool.lists_unfinished(order, pool.partitions.size)
}

// With no pins, spilling leaves each unfinished partition at most one page.
proof fn all_can_shrink(pool: Pool, end: Int) {
  require pool.has_no_pins(), 0 <= end <= pool.partitions.size
  decreases end
  claim pool.pager.unspillable(end) <= pool.partitions[..end].count(state => not state.is_finished)

  if end > 0 { all_can_shrink(pool, end - 1) }
}
