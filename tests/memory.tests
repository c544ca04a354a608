// Checks that a pool's memory depends on the most that it has held, and not on its rounds.
import random
import spillway { Pool }
import tasks

// Two of these fill a page.
const payload = "0123456789012345678901"

// Each test's limit is a tenth more than its ticket measured for 10 rounds.
const rounds = 2000

fn walk_and_reopen(edit pool: Pool, partition: Int) {
  pool.walk(partition, pages: 2, (edit _) => {})
  pool.reopen(partition)
}

fn scatter(edit pool: Pool, edit rng: random.Rng) {
  for _ in 0..8000 { _ = pool.append(rng.below(4), payload) }
}

test "memory doesn't grow when four partitions are all walked in each round" {
  tasks.isolated(limits: tasks.Limits { memory: 343 << 10 }, () => {
    var pool = Pool(64, 100, 4, id: 1), rng = random.new(1)
    for _ in 0..rounds {
      scatter(edit pool, edit rng)
      for partition in 0..4 { walk_and_reopen(edit pool, partition) }
    }
  })
}

test "memory doesn't grow beside a partition that stays on disk, and that keeps its records" {
  tasks.isolated(limits: tasks.Limits { memory: 616 << 10 }, () => {
    var pool = Pool(64, 100, 5, id: 1), rng = random.new(1)
    for number in 0..400 { _ = pool.append(4, number.zero_pad(payload.size)) }
    for _ in 0..rounds {
      scatter(edit pool, edit rng)
      for partition in 0..4 { walk_and_reopen(edit pool, partition) }
      expect pool.pages_on_disk() > 0
    }

    var returned = 0
    pool.drain(4, record => {
      expect record.payload == returned.zero_pad(payload.size)
      returned += 1
    })

    expect returned == 400
  })
}

test "memory doesn't grow when four partitions are walked by turns" {
  tasks.isolated(limits: tasks.Limits { memory: 1183 << 10 }, () => {
    var pool = Pool(64, 100, 4, id: 1), rng = random.new(1)
    for round in 0..rounds {
      scatter(edit pool, edit rng)
      walk_and_reopen(edit pool, round % 4)
      expect pool.pages_on_disk() > 0
    }
  })
}

test "memory doesn't grow when batches of different sizes are drained" {
  tasks.isolated(limits: tasks.Limits { memory: 316 << 10 }, () => {
    var pool = Pool(64, 100, 1, id: 1), rng = random.new(1)
    for round in 0..rounds {
      count = if round == 0 { 8000 } else { 4000 + rng.below(4000) }
      for _ in 0..count { _ = pool.append(0, payload) }
      pool.drain(0, _ => {})
      pool.reopen(0)
    }
  })
}
