// Lemmas that show that a change to one partition leaves the others' pages alone.

part of pager

proof fn pages_agree(before: Pager, after: Pager, partition: Int) {
  require 0 <= partition < before.arenas.size, before.arenas.size == after.arenas.size
  require before.pages(partition).size == after.pages(partition).size
  require every number in 0..before.pages(partition).size {
    after.page(after.arenas[partition], number) == before.page(before.arenas[partition], number)
  }

  claim after.pages(partition) == before.pages(partition)
}

// What's in a partition's page table isn't free, or in it twice.
proof fn owns_its_pages(pager: Pager, partition: Int) {
  require 0 <= partition < pager.arenas.size

  spec frames = pager.arenas[partition].frames.items()

  claim pager.disk.holds(pager.arenas[partition].file)
  claim every frame in frames { not pager.free_frames.has(frame) }
  claim every later in 0..frames.size {
    every earlier in 0..later { frames[earlier] != frames[later] }
  }
}

proof fn shares_no_space(pager: Pager, partition: Int, other: Int) {
  require 0 <= partition < pager.arenas.size, 0 <= other < pager.arenas.size, partition != other
  claim every frame in pager.arenas[other].frames.items() {
    not pager.arenas[partition].frames.items().has(frame)
  }

  claim every place: Place {
    pager.arenas[partition].file.uses(place) + pager.arenas[other].file.uses(place)
      <= pager.disk.allowed_uses(place)
  }
}

proof fn stays_intact(before: Pager, after: Pager, partition: Int) {
  require 0 <= partition < before.arenas.size, before.arenas.size == after.arenas.size
  require after.arenas[partition] == before.arenas[partition], after.page_size == before.page_size
  require every number in 0..before.arenas[partition].file.pages {
    after.disk.page(before.arenas[partition].file, number)
      == before.disk.page(before.arenas[partition].file, number)
  }

  require every frame in before.arenas[partition].frames.items() {
    page_at(after.region, frame, before.page_size)
      == page_at(before.region, frame, before.page_size)
  }

  claim is_intact(before, after, partition)
}

// A change to one partition's frames, and to free ones, can't harm another partition.
proof fn others_stay_intact(before: Pager, after: Pager, partition: Size) {
  require partition < before.arenas.size, others_unchanged(before.arenas, after.arenas, partition)
  require others_kept(before.disk, after.disk, before.arenas[partition].file)
  require every frame: Size {
    before.free_frames.has(frame)
      or before.arenas[partition].frames.items().has(frame)
      or page_at(after.region, frame, before.page_size)
        == page_at(before.region, frame, before.page_size)
  }

  claim others_are_intact(before, after, partition)

  prove every other in 0..before.arenas.size {
    if other != partition { is_intact(before, after, other) }
  } by {
    owns_its_pages(before, other)
    shares_no_space(before, partition, other)
    stays_intact(before, after, other)
  }
}

pub proof fn all_stay_intact(before: Pager, after: Pager) {
  require after.region == before.region, identical(after.arenas, before.arenas)
  require pages_kept(before.disk, after.disk)
  claim all_are_intact(before, after)

  prove every partition in 0..before.arenas.size { is_intact(before, after, partition) } by {
    owns_its_pages(before, partition)
  }
}
