// Callers of a Pool that are only here for their proofs. Each states a rule from a caller's side.
// A method that takes a visitor is proved for the visitors that it's given, so the first four may
// fail at any record.

import ./pager { Pager }
import ./spillway { Pool, Ref, Refusal, Step, Walk, WalkPages }

pub data Stop {}

// A visitor of `finish` only gets records that were appended, and can follow any link of each.
pub fn follow_links(edit pool: Pool, partition: Int, index: Int, stop_at: Int) {
  claim if (old pool).is_open(partition) { never fails Refusal }

  spec appended = pool.records(partition)
  var count = 0
  pool.finish(partition, (record, loaded) => {
    // It has the payload and the links that it was appended with.
    prove appended.has(record.entry())

    if count == stop_at { fail Stop {} }
    count += 1
    if record.link(index) is some(link) {
      _target = loaded.get(link)

      // It's the record that was linked to.
      prove every entry in appended { entry.ref != link or _target.entry() == entry }
    }
  })
}

// A visitor of `walk` only gets records that were appended. It can follow any link of each, then
// any link of that record, and then fetch any record of the partition, whatever its size.
pub fn walk_links(
  edit pool: Pool,
  partition: Int,
  pages: WalkPages,
  indexes: (Int, Int),
  kept: Ref,
  stop_at: Int,
) {
  proved require pool.gave_out(kept) and kept.partition == partition
  claim if (old pool).is_open(partition) { never fails Refusal }

  spec appended = pool.records(partition)
  var count = 0
  pool.walk(partition, pages, (edit walk) => {
    // It has the payload and the links that it was appended with.
    record = walk.record()
    spec visited = record.entry()
    prove appended.has(visited)

    if count == stop_at { fail Stop {} }
    count += 1
    if record.link(indexes.0) is some(link) {
      walk.fetch(link)
      target = walk.fetched()

      // It's the record that was linked to.
      prove every entry in appended { entry.ref != link or target.entry() == entry }

      if target.link(indexes.1) is some(onward) {
        walk.fetch(onward)
        _further = walk.fetched()

        // So is this.
        prove every entry in appended { entry.ref != onward or _further.entry() == entry }
      }
    }

    walk.fetch(kept)
    _fetched = walk.fetched()

    // It's the record that the Ref was made for, even if that's a later one.
    prove every entry in appended { entry.ref != kept or _fetched.entry() == entry }

    // The fetches haven't changed it.
    _again = walk.record()
    prove _again.entry() == visited
  })
}

// A visitor that's inside a walk of another pool can swap the two Walks, and then return or fail.
// No such walk ends, so the pool is never left with the other's records.
pub fn swap_walks(
  edit pool: Pool,
  partition: Int,
  pages: WalkPages,
  edit other: Walk,
  swap_at: Int,
  stop_at: Int,
) {
  claim pool.id == old pool.id
  claim every each: Int { pool.records(each) == (old pool).records(each) }

  var count = 0
  pool.walk(partition, pages, (edit walk) => {
    if count == swap_at and walk.record().ref.pool != other.record().ref.pool {
      swap(edit walk, edit other)
    }

    if count == stop_at { fail Stop {} }
    count += 1
  })
}

// A drain of an unfinished partition fails only if its visitor does.
pub fn drain_until(edit pool: Pool, partition: Int, stop_at: Int) {
  claim if (old pool).is_open(partition) { succeeds or fails Stop }

  spec appended = pool.records(partition)
  var count = 0
  pool.drain(partition, _record => {
    // It has the payload and the links that it was appended with.
    prove appended.has(_record.entry())

    if count == stop_at { fail Stop {} }
    count += 1
  })
}

// Refs of pools with different ids are never equal.
pub proof fn share_no_ref(pool: Pool, other: Pool, ref: Ref) {
  claim if pool.gave_out(ref) and other.gave_out(ref) { pool.id == other.id }
}

// Another pool's Ref never returns a record, and the refusal says whose it is.
pub fn get_from_other_pool(pool: Pool, _other: Pool, ref: Ref) {
  proved require _other.id != pool.id and _other.gave_out(ref)
  claim fails Refusal.other_pool(id) and id == _other.id
  claim never panics

  _ = pool.get(ref)
}

// Another pool's Ref is never accepted as a link, wherever it is among the links.
pub fn link_to_other_pool(
  edit pool: Pool,
  _other: Pool,
  partition: Int,
  payload: [u8],
  links: [Ref],
) {
  proved require _other.id != pool.id and any link in links { _other.gave_out(link) }
  claim fails Refusal

  // It's refused before anything is spilled or written.
  claim Pager.add_page never called and Pager.edit_last_page never called

  _ = pool.append(partition, payload, links)
}

// A pool never takes its own Refs for another's, wherever their pages are.
pub fn get_own(pool: Pool, ref: Ref) {
  proved require pool.gave_out(ref)
  claim never fails Refusal.other_pool(_)

  _ = pool.get(ref)
}

pub fn link_to_own(edit pool: Pool, partition: Int, payload: [u8], links: [Ref]) {
  proved require every link in links { pool.gave_out(link) or pool.has_retired(link) }
  claim never fails Refusal.other_pool(_)

  _ = pool.append(partition, payload, links)
}

// Finishing a batch retires its Refs, and until then none is. So no Ref of a later batch equals
// one.
pub proof fn retired_when_finished(pool: Pool, ref: Ref) {
  claim if pool.gave_out(ref) { pool.has_retired(ref) == not pool.is_open(ref.partition) }
}

// A finished batch's Ref never returns a record.
pub fn get_retired(pool: Pool, ref: Ref) {
  proved require pool.has_retired(ref)
  claim if pool.is_open(ref.partition) {
    fails Refusal.earlier_batch(told) and told == ref.partition
  } else {
    fails Refusal.finished(told) and told == ref.partition
  }

  claim never panics

  _ = pool.get(ref)
}

// It's never accepted as a link, wherever it is among the links.
pub fn link_to_retired(edit pool: Pool, partition: Int, payload: [u8], links: [Ref]) {
  proved require any link in links { pool.has_retired(link) }
  claim fails Refusal

  // It's refused before anything is spilled or written.
  claim Pager.add_page never called and Pager.edit_last_page never called

  _ = pool.append(partition, payload, links)
}

// No walk can fetch it, whichever partition is walked. This visitor would stop if it could.
pub fn fetch_retired(edit pool: Pool, partition: Int, pages: WalkPages, ref: Ref) {
  proved require pool.has_retired(ref)
  claim never fails Stop

  pool.walk(partition, pages, (edit walk) => {
    walk.fetch(ref) catch _ { return }
    fail Stop {}
  })
}

// From any state, the suggested order is never refused, and leaves every record returned.
// Each walk may be given any number of pages.
pub fn follow_the_order(edit pool: Pool, pages: [WalkPages]) {
  claim never fails
  claim every partition: Int {
    not pool.is_open(partition) and pool.returned(partition) == (old pool).records(partition)
  }

  steps = pool.finishing_order()
  for turn in 0..steps.size {
    // Whatever a step spills, the rest of the order still fits.
    invariant pool.can_follow(steps[turn..])

    take_first_step(edit pool, steps[turn..], pages.get(turn) else 2)
  }
}

fn take_first_step(edit pool: Pool, steps: [Step], pages: WalkPages) {
  proved require steps.size > 0 and pool.can_follow(steps)
  claim never fails
  claim pool.can_follow(steps[1..])
  claim every partition: Int { pool.records(partition) == (old pool).records(partition) }

  match steps[0] {
    :finish(partition) => pool.finish(partition, (_, _) => {})
    :walk(partition) => pool.walk(partition, pages, (edit _) => {})
    :drain(partition) => pool.drain(partition, _ => {})
  }
}
