// Suggests an order for finishing partitions.
//
// Every unfinished partition with records holds at least one page. So a partition can be reloaded
// once its pages, and one for each of the others that are left, fit in the region. Finishing one
// only ever makes more room, which is why the greedy choices here are safe.

import ./copies { min_walk_pages }
import ./pager { Usage }

// Which call to make, and for which partition.
pub type Step = finish(Size) | walk(Size) | drain(Size)

pub data Unfinished { partition: Size, usage: Usage }

fn Unfinished.pages(self) -> Int { @usage.in_memory + @usage.on_disk }

// Returns a step for each partition. Ties keep the order that the partitions are given in.
pub fn finishing_order(partitions: [Unfinished], page_count: Size) -> List<Step> {
  proved require every each in partitions { each.usage.on_disk == 0 or each.usage.in_memory > 0 }
  claim any order: Order {
    is_permutation(order.partitions, partitions)
      and is_safe(result, order.partitions, page_count)
      and fallbacks_are_needed(result, order.partitions, page_count)
  }

  // Those that are all in memory cost nothing, and they include every pinned one.
  resident = partitions.filter(each => each.usage.on_disk == 0)
  spilled = partitions.filter(each => each.usage.on_disk > 0)
  (too_large, reloadable) = choose_too_large(spilled, page_count)
  reloads = reload_order(reloadable, page_count)

  // A walk needs its pages beside one for each partition that's left. Until then, they're drained.
  drains = (spilled.size + min_walk_pages - page_count).clamp(0, too_large.size)

  steps = resident.map(each => Step.finish(each.partition))
    + too_large[..drains].map(each => Step.drain(each.partition))
    + too_large[drains..].map(each => Step.walk(each.partition))
    + reloads.map(each => Step.finish(each.partition))

  spec order = Order { partitions: resident + too_large + reloads }
  prove is_permutation(order.partitions, partitions)
  prove every each in too_large + reloads { each.usage.on_disk > 0 }
  steps
}

// Returns the partitions to walk or drain, and those to reload.
//
// Imagine reloading the largest last, when it has the region to itself, and work back from
// there. One that wouldn't fit at its turn is taken now, which leaves its pages to the rest.
fn choose_too_large(
  spilled: [Unfinished],
  page_count: Size,
) -> (List<Unfinished>, List<Unfinished>) {
  claim is_permutation(result.0 + result.1, spilled)
  claim fit_smallest_first(result.1, page_count)
  claim every each in result.0 { not fits(each, result.1.size + 1, page_count) }

  var too_large = List<Unfinished>(), reloadable = List<Unfinished>()
  largest_first = spilled.sorted_by(each => -each.pages())
  for at, each in largest_first {
    invariant is_permutation(too_large + reloadable, largest_first[..at])

    // A newcomer is no larger than those that were kept, so it can be reloaded before them all.
    invariant every kept in reloadable {
      every later in at..largest_first.size { kept.pages() >= largest_first[later].pages() }
    }

    if each.pages() + reloadable.size <= page_count {
      reloadable.push(each)
    } else {
      too_large.push(each)
    }
  }

  (too_large, reloadable)
}

fn reload_order(reloadable: [Unfinished], page_count: Size) -> List<Unfinished> {
  proved require fit_smallest_first(reloadable, page_count)
  proved require every each in reloadable { each.usage.in_memory > 0 }
  claim is_permutation(result, reloadable) and fit_in_turn(result, result.size, page_count)

  // Take those that fit in the free pages first, since they spill nothing and add to those pages.
  var roomy = List<Unfinished>(), crowded = List<Unfinished>()
  var free = page_count - reloadable.sum(each => each.usage.in_memory)
  cheapest_first = reloadable.sorted_by(each => each.usage.on_disk)
  for at, each in cheapest_first {
    invariant is_permutation(roomy + crowded, cheapest_first[..at])
    invariant roomy.size + crowded.size == at and pages_in_memory(crowded) >= crowded.size
    invariant free == page_count - pages_in_memory(crowded) - pages_in_memory(cheapest_first[at..])
    invariant fit_in_turn(roomy, reloadable.size, page_count)

    prove pages_in_memory(cheapest_first[at + 1..]) >= cheapest_first.size - at - 1
    if each.usage.on_disk <= free {
      roomy.push(each)
      free += each.usage.in_memory
    } else {
      crowded.push(each)
    }
  }

  smallest_first = crowded.sorted_by(each => each.pages())
  prove is_permutation(roomy + smallest_first, reloadable)
  prove every turn, each in smallest_first {
    fits(each, smallest_first.size - turn, page_count)
  } by {
    fits_at_turn(reloadable, roomy, smallest_first, turn, page_count)
  }

  roomy + smallest_first
}

// The rest is only for the proofs.

// The partition that each step is for.
pub spec data Order { partitions: List<Unfinished> }

pub spec fn Step.partition(self) -> Size {
  match self {
    :finish(partition) | :walk(partition) | :drain(partition) => partition
  }
}

// Those that are all in memory come first, and each other step has the pages that it needs.
pub spec fn is_safe(steps: [Step], order: [Unfinished], page_count: Int) -> Bool {
  steps.size == order.size and every turn, each in order {
    steps[turn].partition() == each.partition
      and if each.usage.on_disk > 0 {
        (every later in turn..order.size { order[later].usage.on_disk > 0 }) and match steps[turn] {
          :finish(_) => fits(each, order.size - turn, page_count)
          :walk(_) => can_walk(order.size - turn, page_count)
          :drain(_) => true
        }
      }
  }
}

pub spec fn fallbacks_are_needed(steps: [Step], order: [Unfinished], page_count: Int) -> Bool {
  steps.size == order.size and every turn, each in order {
    if steps[turn] is not :finish(_) {
      each.usage.on_disk > 0
        and not fits(each, order.size - turn, page_count)
        and (steps[turn] is :walk(_) or not can_walk(order.size - turn, page_count))
    }
  }
}

// The region holds all of a partition, and a page for each of the others that are left.
spec fn fits(each: Unfinished, left: Int, page_count: Int) -> Bool {
  each.usage.in_memory + each.usage.on_disk + (left - 1) <= page_count
}

spec fn can_walk(left: Int, page_count: Int) -> Bool { 2 + left <= page_count }

spec fn fit_in_turn(order: [Unfinished], left: Int, page_count: Int) -> Bool {
  every turn, each in order { fits(each, left - turn, page_count) }
}

spec fn fit_smallest_first(partitions: [Unfinished], page_count: Int) -> Bool {
  every each in partitions { fits(each, no_smaller(partitions, each.pages()), page_count) }
}

spec fn no_smaller(partitions: [Unfinished], pages: Int) -> Int {
  partitions.count(each => each.pages() >= pages)
}

spec fn pages_in_memory(partitions: [Unfinished]) -> Int {
  partitions.sum(each => each.usage.in_memory)
}

proof fn fits_at_turn(
  all: [Unfinished],
  gone: [Unfinished],
  rest: [Unfinished],
  turn: Int,
  page_count: Int,
) {
  require fit_smallest_first(all, page_count), is_permutation(gone + rest, all)
  require 0 <= turn < rest.size, every later in rest[turn..] { later.pages() >= rest[turn].pages() }
  claim fits(rest[turn], rest.size - turn, page_count)

  pages = rest[turn].pages()
  prove no_smaller(all, pages) == no_smaller(gone + rest, pages)
  prove no_smaller(rest[turn..], pages) == rest.size - turn
}
