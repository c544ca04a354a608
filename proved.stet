// Callers of a Pool that are only here for their proofs. Each states a rule from a caller's side.
// A method that takes a visitor is proved for the visitors that it's given, so these ones may fail
// at any record.

import ./spillway { Pool, Refusal }

pub data Stop {}

// A visitor of `finish` only gets records that were appended, and can follow any link of each.
pub fn follow_links(edit pool: Pool, partition: Int, index: Int, stop_at: Int) {
  claim if (old pool).is_open(partition) { never fails Refusal }

  spec appended = pool.records(partition)
  var count = 0
  pool.finish(partition, (record, loaded) => {
    // It has the payload and the links that it was appended with.
    prove appended.has(record.entry())

    if count == stop_at { fail Stop {} }
    count += 1
    if record.link(index) is some(link) {
      _target = loaded.get(link)

      // It's the record that was linked to.
      prove every entry in appended { entry.ref != link or _target.entry() == entry }
    }
  })
}

// A drain of an unfinished partition fails only if its visitor does.
pub fn drain_until(edit pool: Pool, partition: Int, stop_at: Int) {
  claim if (old pool).is_open(partition) { succeeds or fails Stop }

  spec appended = pool.records(partition)
  var count = 0
  pool.drain(partition, _record => {
    // It has the payload and the links that it was appended with.
    prove appended.has(_record.entry())

    if count == stop_at { fail Stop {} }
    count += 1
  })
}
