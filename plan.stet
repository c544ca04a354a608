// Suggests an order for finishing partitions.
//
// Every unfinished partition with records holds at least one page. So a partition can be reloaded
// once its pages, and one for each of the others that are left, fit in the region. Finishing one
// only ever makes more room, which is why the greedy choices here are safe.

import ./pager { Usage }

// Which call to make, and for which partition.
pub type Step = finish(Size) | drain(Size)

pub data Unfinished { partition: Size, usage: Usage }

fn Unfinished.pages(self) -> Int { @usage.in_memory + @usage.on_disk }

// Returns a step for each partition. Ties keep the order that the partitions are given in.
pub fn finishing_order(partitions: [Unfinished], page_count: Size) -> List<Step> {
  // Those that are all in memory cost nothing, and they include every pinned one.
  var steps = List<Step>(), spilled = List<Unfinished>()
  for each in partitions {
    if each.usage.on_disk == 0 { steps.push(:finish(each.partition)) } else { spilled.push(each) }
  }

  // Imagine reloading the largest last, when it has the region to itself, and work back from
  // there. One that wouldn't fit at its turn is drained now, which leaves its pages to the rest.
  var reloadable = List<Unfinished>(), free = page_count
  for each in spilled.sorted_by(each => -each.pages()) {
    if each.pages() + reloadable.size <= page_count {
      reloadable.push(each)
      free -= each.usage.in_memory
    } else {
      steps.push(:drain(each.partition))
    }
  }

  // Take those that fit in the free pages first, since they spill nothing and add to those pages.
  var crowded = List<Unfinished>()
  for each in reloadable.sorted_by(each => each.usage.on_disk) {
    if each.usage.on_disk <= free {
      steps.push(:finish(each.partition))
      free += each.usage.in_memory
    } else {
      crowded.push(each)
    }
  }

  for each in crowded.sorted_by(each => each.pages()) { steps.push(:finish(each.partition)) }
  steps
}
