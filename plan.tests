import random

// Numbers some partitions, given each one's pages in memory and on disk.
fn numbered(pages: [(Size, Size)]) -> List<Unfinished> {
  List.filled_by(pages.size, partition => {
    Unfinished {
      partition,
      usage: Usage { in_memory: pages[partition].0, on_disk: pages[partition].1 },
    }
  })
}

expect finishing_order([], 1) == []

test "partitions that are all in memory go first" {
  expect finishing_order(numbered([(1, 1), (3, 0), (0, 0)]), 4)
    == [:finish(1), :finish(2), :finish(0)]
}

test "a large partition that's nearly all in memory goes before a small one that would spill it" {
  expect finishing_order(numbered([(1, 20), (50, 5)]), 57) == [:finish(1), :finish(0)]
}

test "one as large as the region goes last, and one that's larger is drained" {
  expect finishing_order(numbered([(1, 3), (1, 4), (1, 2)]), 4)
    == [:drain(1), :finish(2), :finish(0)]
}

test "of two that each need the whole region, one is walked, or drained if it has to be" {
  expect finishing_order(numbered([(1, 3), (1, 3)]), 4) == [:walk(1), :finish(0)]
  expect finishing_order(numbered([(1, 2), (1, 2)]), 3) == [:drain(1), :finish(0)]
}

// `too_large` counts the walks and the drains.
data Outcome { too_large: Int, spills: Bool }

// Works out what an order costs, or returns none if a reload wouldn't fit. Up to the first spill
// it knows how many pages are free, and after that it has no need to.
fn outcome(steps: [Step], pages: [(Size, Size)], page_count: Size) -> Outcome? {
  var left = Set.of(List.filled_by(pages.size, partition => partition))
  var result = Outcome { too_large: 0, spills: false }
  for step in steps {
    match step {
      :walk(partition) | :drain(partition) => {
        expect (step is :walk(_)) == (left.size + 2 <= page_count)
        result.too_large += 1
        expect left.swap_remove(partition)
      }
      :finish(partition) => {
        expect left.swap_remove(partition)
        others = left.map(other => pages[other].0)
        size = pages[partition].0 + pages[partition].1
        if size + others.count(in_memory => in_memory > 0) > page_count { return none }
        if size + others.sum() > page_count { result.spills = true }
      }
    }
  }

  expect left.is_empty()
  result
}

fn every_order(partitions: [Size], page_count: Size) -> List<List<Step>> {
  if partitions.is_empty() { return [[]] }

  var orders = List<List<Step>>()
  for first in partitions {
    page_by_page: Step = if partitions.size + 2 <= page_count {
      :walk(first)
    } else {
      :drain(first)
    }

    for rest in every_order(partitions.filter(other => other != first), page_count) {
      orders.push([Step.finish(first)] + rest)
      orders.push([page_by_page] + rest)
    }
  }

  orders
}

type InMemory = Size where 1 <= it <= 3
type OnDisk = Size where it <= 7
type Free = Size where it <= 3

test "no order walks and drains fewer, or avoids spills where this one doesn't" (
  drawn: [(InMemory, OnDisk); 4],
  free: Free,
) {
  count = each(1..=4)
  pages: List<(Size, Size)> = drawn[..count].map(((in_memory, on_disk)) => (in_memory, on_disk))
  page_count = free + pages.sum(((in_memory, _)) => in_memory)
  suggested = try outcome(finishing_order(numbered(pages), page_count), pages, page_count)

  for order in every_order(List.filled_by(count, partition => partition), page_count) {
    other = outcome(order, pages, page_count) else continue
    expect other.too_large >= suggested.too_large
    if other.too_large == 0 and not other.spills { expect not suggested.spills }
  }
}

// A partition of some size can only be reloaded in the last `page_count - size + 1` turns, and so
// can any that's larger. Whatever the order, those that don't get one of them can't be reloaded.
fn unavoidably_too_large(pages: [(Size, Size)], page_count: Size) -> Int {
  sizes =
    pages.filter(((_, on_disk)) => on_disk > 0).map(((in_memory, on_disk)) => in_memory + on_disk)
  var most = 0
  for size in sizes {
    most = max(most, sizes.count(other => other >= size) - max(page_count - size + 1, 0))
  }

  most
}

test "with hundreds of partitions, it walks and drains only as many as any order would" (
  free: Free,
  seed: u64,
) {
  var rng = random.new(seed)
  count = 1 + rng.below(400)
  largest = 1 + rng.below(3 * count)
  pages = List.filled_by(count, _ => (Size(1 + Int(rng.below(8) == 0)), Size(rng.below(largest))))
  page_count = free + pages.sum(((in_memory, _)) => in_memory)
  suggested = try outcome(finishing_order(numbered(pages), page_count), pages, page_count)
  expect suggested.too_large == unavoidably_too_large(pages, page_count)
}
