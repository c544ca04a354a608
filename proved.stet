// Callers of a Pool that are only here for their proofs. Each states a rule from a caller's side.
// A method that takes a visitor is proved for the visitors that it's given, so the first two may
// fail at any record.

import ./spillway { Pool, Refusal, Step }

pub data Stop {}

// A visitor of `finish` only gets records that were appended, and can follow any link of each.
pub fn follow_links(edit pool: Pool, partition: Int, index: Int, stop_at: Int) {
  claim if (old pool).is_open(partition) { never fails Refusal }

  spec appended = pool.records(partition)
  var count = 0
  pool.finish(partition, (record, loaded) => {
    // It has the payload and the links that it was appended with.
    prove appended.has(record.entry())

    if count == stop_at { fail Stop {} }
    count += 1
    if record.link(index) is some(link) {
      _target = loaded.get(link)

      // It's the record that was linked to.
      prove every entry in appended { entry.ref != link or _target.entry() == entry }
    }
  })
}

// A drain of an unfinished partition fails only if its visitor does.
pub fn drain_until(edit pool: Pool, partition: Int, stop_at: Int) {
  claim if (old pool).is_open(partition) { succeeds or fails Stop }

  spec appended = pool.records(partition)
  var count = 0
  pool.drain(partition, _record => {
    // It has the payload and the links that it was appended with.
    prove appended.has(_record.entry())

    if count == stop_at { fail Stop {} }
    count += 1
  })
}

// From any state, the suggested order is never refused, and leaves every record returned.
pub fn follow_the_order(edit pool: Pool) {
  claim never fails
  claim every partition: Int {
    not pool.is_open(partition) and pool.returned(partition) == (old pool).records(partition)
  }

  steps = pool.finishing_order()
  for turn in 0..steps.size {
    // Whatever a step spills, the rest of the order still fits.
    invariant pool.can_follow(steps[turn..])

    take_first_step(edit pool, steps[turn..])
  }
}

fn take_first_step(edit pool: Pool, steps: [Step]) {
  proved require steps.size > 0 and pool.can_follow(steps)
  claim never fails
  claim pool.can_follow(steps[1..])
  claim every partition: Int { pool.records(partition) == (old pool).records(partition) }

  match steps[0] {
    :finish(partition) => pool.finish(partition, (_, _) => {})
    :drain(partition) => pool.drain(partition, _ => {})
  }
}
