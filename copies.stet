// Keeps track of which pages a walk has copies of, and which copy gives way next. Each is in one of
// a fixed number of slots. The bytes themselves are in the region.

import lru { Lru }

// One for the visited record, and one for the fetched.
pub const min_walk_pages = 2

// The tables grow as slots are first used, so it costs nothing to have many.
pub type Copies {
  pub readonly slot_count: Size,
  slots_used: Size,
  // The copy that's in use. It's kept apart from the others, so that it can't give way.
  held: Held?,
  // Each other copy's slot, by its page.
  others: Lru<Size, Size>,
  // The page that each used slot was last given out for.
  pub readonly pages: ProofOnly<List<Size>>,
}
  claim @pages.size == @slots_used <= @slot_count and lru.is_well_formed(@others)
  claim @others.max_weight == 0 and every entry in @others.entries { lru.never_expires(entry) }
  claim if @held is some(held) { @pages.get(held.slot) == held.page }
  claim every page: Size {
    if lru.value_of(@others, page) is some(slot) {
      @pages.get(slot) == page and @held?.slot != slot
    }
  }

type Held { page: Size, slot: Size }

pub fn Copies.new(slot_count: Size) -> Copies {
  claim result.slot_count == slot_count and result.pages.size == 0

  others = Lru<Size, Size>.new(max_entries: slot_count, max_weight: 0)
  Copies { slot_count, slots_used: 0, held: none, others, pages: proof_only([]) }
}

// Returns the slot that has a copy of a page, which counts as a use of it.
pub fn Copies.find(edit self, page: Size) -> Size? {
  claim @pages == old @pages and @held_slot() == (old self).held_slot()
  claim if result is some(slot) { @pages.get(slot) == page and @slot_of(page) == slot }

  if @held is some(held) and held.page == page { held.slot } else { @others.get(page) }
}

// Returns the slot to copy a page to, for one that has no copy. If they're all full, the copy that
// was used longest ago gives way.
pub fn Copies.add(edit self, page: Size) -> Size {
  claim result < @slot_count and @pages.get(result) == page
  claim every slot, each in @pages { slot == result or (old @pages).get(slot) == each }
  claim @held_slot() == (old self).held_slot() and @held_slot() != result
  claim if @held is none { @slot_of(page) == result }

  slot = if @slots_used < @slot_count {
    @slots_used += 1
    @slots_used - 1
  } else {
    (@others.pop_oldest() else panic("there's a slot beside the held one")).1
  }

  _ = @others.put(page, slot, weight: 0)
  @pages =
    proof_only(if slot < @pages.size { @pages.with_item_at(slot, page) } else { @pages + [page] })
  slot
}

// Keeps a page's copy, if it has one, from giving way.
pub fn Copies.hold(edit self, page: Size) {
  require @held is none
  claim @pages == old @pages and @held_slot() == (old self).slot_of(page)

  slot = @others.get(page) else return
  @others.remove(page)
  @held = Held { page, slot }
}

// Ends any hold. That copy then counts as the latest used.
pub fn Copies.let_go(edit self) {
  claim @pages == old @pages and @held is none

  if @held.take() is some(held) { _ = @others.put(held.page, held.slot, weight: 0) }
}

// The rest is only for the proofs.

pub spec fn Copies.held_slot(self) -> Size? { @held?.slot }

pub spec fn Copies.slot_of(self, page: Size) -> Size? {
  if @held is some(held) and held.page == page { held.slot } else { lru.value_of(@others, page) }
}
