// Checks that a pool's memory depends on the most that it has held, and not on its rounds, and
// that a region that's too large is quick to say so.
import random
import runtime
import sim
import spillway { Pool, Traffic }
import tasks
import ./helpers { Way, fill, finish_by, names, new_pool, visit_by }

// Two of these fill a page.
const payload = "0123456789012345678901"

const rounds = 2000

// Each of the next four loads has to run all of its rounds in a tenth more memory than 10 of them
// were measured to need. That was with a disk whose tables grew with the rounds, which took at
// least a fifth more for 2,000.
fn a_tenth_over(kib: Int) -> tasks.Limits { tasks.Limits { memory: (kib + kib / 10) << 10 } }

fn renew(edit pool: Pool, way: Way, partition: Int) {
  visit_by(edit pool, way, partition, _ => {})
  pool.reopen(partition)
}

fn scatter(edit pool: Pool, edit rng: random.Rng) {
  for _ in 0..8000 { _ = pool.append(rng.below(4), payload) }
}

test "memory doesn't grow when four partitions are all walked in each round" {
  tasks.isolated(limits: a_tenth_over(kib: 312), () => {
    var pool = new_pool(100, 4), rng = random.new(1)
    for _ in 0..rounds {
      scatter(edit pool, edit rng)
      for partition in 0..4 { renew(edit pool, :walk, partition) }
      expect pool.pages_on_disk() == 0
    }
  })
}

test "memory doesn't grow beside a partition that stays on disk, and that keeps its records" {
  tasks.isolated(limits: a_tenth_over(kib: 560), () => {
    var pool = new_pool(100, 5), rng = random.new(1)
    for number in 0..400 { _ = pool.append(4, number.zero_pad(payload.size)) }
    for _ in 0..rounds {
      scatter(edit pool, edit rng)
      for partition in 0..4 { renew(edit pool, :walk, partition) }
      expect pool.pages_on_disk() > 0
    }

    var returned = 0
    pool.drain(4, record => {
      expect record.payload == returned.zero_pad(payload.size)
      returned += 1
    })

    expect returned == 400
  })
}

test "memory doesn't grow when four partitions are walked by turns" {
  tasks.isolated(limits: a_tenth_over(kib: 1076), () => {
    var pool = new_pool(100, 4), rng = random.new(1)
    for round in 0..rounds {
      scatter(edit pool, edit rng)
      renew(edit pool, :walk, round % 4)
      expect pool.pages_on_disk() > 0
    }
  })
}

test "memory doesn't grow when batches of different sizes are drained" {
  tasks.isolated(limits: a_tenth_over(kib: 288), () => {
    var pool = new_pool(100, 1), rng = random.new(1)
    for round in 0..rounds {
      count = if round == 0 { 8000 } else { 4000 + rng.below(4000) }
      for _ in 0..count { _ = pool.append(0, payload) }
      var returned = 0
      pool.drain(0, _ => returned += 1)
      expect returned == count
      pool.reopen(0)
    }
  })
}

test "a partition takes 100,000 batches, in less than a byte of memory for each" {
  tasks.isolated(limits: tasks.Limits { memory: 64 << 10 }, () => {
    var pool = new_pool(4, 1)
    for round in 0..100_000 {
      fill(edit pool, 0, "{round}", 10)
      expect finish_by(edit pool, :walk, 0) == names("{round}", 10)
      pool.reopen(0)
    }

    expect pool.free_pages() == 4 and pool.pages_on_disk() == 0
    expect pool.traffic() == Traffic { pages_written: 400_000, pages_read: 400_000 }
  })
}

// Each reuses all but a little of the last one's space on the disk.
test "memory doesn't grow over batches that get smaller" {
  tasks.isolated(limits: tasks.Limits { memory: 512 << 10 }, () => {
    var pool = new_pool(1, 1)
    for round in 0..250 {
      count = 1000 - 4 * round
      fill(edit pool, 0, "late", count)
      expect finish_by(edit pool, :drain, 0).size == count
      pool.reopen(0)
    }
  })
}

type PageSize = Int where 32 <= it <= 300
type Few = Int where 1 <= it <= 30

// Which partitions are finished when the disk is full.
type Choice = all | by_turns | at_random

// These partitions can be too large to reload.
type PageByPage = Way where it != :finish

data Load {
  page_size: PageSize,
  partitions: Few,
  spare_pages: Few,
  choice: Choice,
  way: PageByPage,
}

// Gives a page at a time to partitions at random, until the disk has that many bytes.
fn fill_disk(edit pool: Pool, load: Load, edit rng: random.Rng, bytes: Int) {
  whole_page = List.filled(load.page_size - 12, u8(1))
  while pool.pages_on_disk() * load.page_size < bytes {
    _ = pool.append(rng.below(load.partitions), whole_page)
  }
}

fn memory_left() -> Int { runtime.read(:memory_left) else panic("there's a limit") }

test "whatever its rounds, a pool takes little more memory than when it held the most" (
  load: Load,
  seed: u64,
) {
  tasks.isolated(limits: tasks.Limits { memory: 16 << 20 }, () => {
    at_start = memory_left()
    page_count = load.partitions + 10 * load.spare_pages
    var pool = Pool(load.page_size, page_count, load.partitions, id: 1), rng = random.new(seed)
    fill_disk(edit pool, load, edit rng, 400 << 10)
    for partition in 0..load.partitions { renew(edit pool, load.way, partition) }
    for_the_most = at_start - memory_left()

    // Each partition is finished about 50 times. The last spill of a round adds under 100 KiB.
    for round in 0..if load.choice == :all { 50 } else { 50 * load.partitions } {
      fill_disk(edit pool, load, edit rng, (150 << 10) + rng.below(130 << 10))
      match load.choice {
        :all => for partition in 0..load.partitions { renew(edit pool, load.way, partition) }
        :by_turns => renew(edit pool, load.way, round % load.partitions)
        :at_random => renew(edit pool, load.way, rng.below(load.partitions))
      }

      expect at_start - memory_left() <= for_the_most + for_the_most / 10
    }
  })
}

// A test counts CPU time in steps, so this is too little to list the pages of such a region.
const promptly = tasks.Limits { cpu: :total(50ms), memory: 1 << 30 }

fn make_pool(page_size: Int, page_count: Int) {
  _ = tasks.isolated(limits: promptly, () => Pool(page_size, page_count, 1, id: 1).free_pages())
}

test "a region that's far too large stops the program at once, as out of memory" {
  sim.allow_panics(1)
  page_count = each(1_073_741_824, 99_999_999_999_999)
  expect make_pool(4096, page_count) fails tasks.StopReport { reason: :memory, .. }
}

test "a region that fits is made, with all of its pages free" {
  expect Pool(4096, 16_384, 1, id: 1).free_pages() == 16_384
}
