// Shares the region's frames among the partitions, and moves their pages to and from the disk. A
// frame is a place in the region that holds one page.
//
// This module doesn't import the page format, so moving a page can't depend on its records.

part proofs/pager

import ./cache
import ./disk { Disk, File, Place, Traffic, files_kept, others_kept, pages_kept }
import ./frames { Frames }
import ./ranking { Ranking }
import ./row { page_at }

// How much of a frame is fetched ahead of an append or a spill, and how many of a victim's pages.
const frame_bytes_ahead = 512
const pages_ahead = 3

pub type Pager {
  pub readonly page_size: Size,
  region: List<u8>,
  free_frames: List<Size>,
  disk: Disk,
  arenas: List<Arena>,
  // Weighs each partition by the pages that spilling it would release.
  ranking: Ranking,
}
  claim is_ranked(@ranking, @arenas)
  claim every frame: Size { @owners(frame) <= 1 }
  // Each place on the disk is either vacant, or listed exactly once in one partition's file.
  claim every place: Place {
    @arenas.sum(arena => arena.file.uses(place)) == @disk.allowed_uses(place)
  }
  claim @disk.pages_stored == @arenas.sum(arena => arena.file.pages)
  claim @disk.page_size == @page_size
  claim every pub method {
    if (old self).is_valid() { @is_valid() }
  }
  // The pages of a partition that stays pinned don't move at all, even within memory.
  claim every pub method {
    if (old self).is_valid() { pinned_pages_stayed(old @arenas, @arenas) }
  }
  // A pin is only lost by a call that asks for that.
  claim every pub method except [unpin, release] { pins_kept(old @arenas, @arenas) }
  // No frame is lost, and none gains a second owner.
  claim every pub method {
    every frame: Size { @owners(frame) == (old self).owners(frame) }
  }
  claim every pub method { has_same_shape(old self, self) }
  // Wherever a page moves, its bytes stay the same. The exceptions each say what they change.
  claim every pub method except [add_page, edit_last_page, release] {
    if (old self).is_valid() { all_are_intact(old self, self) }
  }

// One partition's pages, in order. The first of them are in a file on disk, and the rest in frames.
type Arena { file: File = File.empty(), frames: Frames = Frames.empty(), pins: Size = 0 }

// A spill leaves one page behind.
fn Arena.releasable(self) -> Size {
  if @pins > 0 { 0 } else { max(@frames.size() - 1, 0) }
}

// Where a partition's pages are, and whether they may move.
pub data Usage { in_memory: Size, on_disk: Size, is_pinned: Bool = false }

// A call needed more pages than spilling could free for it. Nothing was spilled.
pub data NoRoom { needed: Int, available: Int }

NoRoom is Shown {
  fn text(self) -> Text {
    "needed {@needed.with_noun("page", "pages")} of memory, but could only free {@available}"
  }
}

pub fn Pager.new(page_size: Size, frame_count: Size, partition_count: Size) -> Pager {
  claim result.is_valid()
  claim result.page_size == page_size and result.frame_count() == frame_count
  claim result.partition_count() == partition_count
    and result.region.size == frame_count * page_size
  claim every partition in 0..partition_count {
    result.pages(partition).size == 0 and result.pins(partition) == 0
  }

  claim every frame: Size { result.owners(frame) == Int(frame < frame_count) }

  // Both are allocated before the list is filled, so a size that's too large stops at once.
  var free_frames = List<Size>()
  free_frames.reserve_exact(frame_count)
  region = List.filled(frame_count * page_size, u8(0))
  for next in reverse 0..frame_count {
    invariant free_frames.size == frame_count - next
    invariant every frame: Size {
      free_frames.count(each => each == frame) == Int(next <= frame < frame_count)
    }

    free_frames.push(next)
  }

  Pager {
    page_size,
    region,
    free_frames,
    disk: Disk(page_size),
    arenas: List.filled(partition_count, Arena {}),
    ranking: Ranking(partition_count),
  }
}

pub fn Pager.free_pages(self) -> Size { @free_frames.size }

pub fn Pager.traffic(self) -> Traffic { @disk.traffic }

pub fn Pager.pages_on_disk(self) -> Int { @disk.pages_stored }

pub fn Pager.usage(self, partition: Size) -> Usage {
  claim result == @usage_of(partition)

  arena = @arenas[partition]
  Usage { in_memory: arena.frames.size(), on_disk: arena.file.pages, is_pinned: arena.pins > 0 }
}

pub fn Pager.page_count(self, partition: Size) -> Int {
  @arenas[partition].file.pages + @arenas[partition].frames.size()
}

// Returns the frame that holds a page of a partition, or none if the page is on disk.
pub fn Pager.frame_of(self, partition: Size, page: Size) -> Size? {
  claim if result is some(frame) { @bytes(frame) == @pages(partition)[page] }
  claim if result is some(frame) {
    @has_page(frame, partition, page) and not @slots().has(frame)
  }

  arena = @arenas[partition]
  if page < arena.file.pages { none } else { arena.frames.items()[page - arena.file.pages] }
}

pub fn Pager.bytes(self, frame: Size) -> [u8] { @region.chunk(frame, @page_size) }

// The bytes of a page if it exists and is in memory, or else no bytes.
pub fn Pager.page_bytes(self, partition: Size, page: Size) -> [u8] {
  claim if @usage_of(partition).on_disk <= page < @pages(partition).size {
    result == @pages(partition)[page]
  }

  if page < @page_count(partition) and @frame_of(partition, page) is some(frame) {
    @bytes(frame)
  } else {
    []
  }
}

// Lends `write` a partition's last page, so that it can't reach another. The caller remembers its
// frame, since looking that up would slow every append.
pub inline fn Pager.edit_last_page(edit self, partition: Size, frame: Size, write: fn(edit [u8])) {
  proved require @last_frame(partition) == frame
  claim identical(@arenas, old @arenas) and others_are_intact(old self, self, partition)
  claim every number in 0..@pages(partition).size - 1 {
    @pages(partition)[number] == (old self).pages(partition)[number]
  }

  claim @pages(partition).last() is some(written) and written == @bytes(frame)

  write(edit @region.chunk(frame, @page_size))
  proof {
    row.pages_are_apart(old @region, @region, frame, @page_size)
    owns_its_pages(old self, partition)
    others_stay_intact(old self, self, partition)
  }
}

// Starts fetching what `add_page` will read.
pub fn Pager.prefetch_tables(self, partition: Size) {
  @arenas.prefetch(partition)
  @ranking.prefetch(partition)
}

// Starts fetching where the next few records will go, of the last `room` bytes of a frame.
pub fn Pager.prefetch_room(self, frame: Size, room: Size) {
  start = (frame + 1) * @page_size - room

  // The count is fixed, since a loop that stopped at the page's end would be mispredicted.
  for at in 0..frame_bytes_ahead by cache.line_size { @region.prefetch(start + min(at, room - 1)) }
}

// Returns the partition that would be spilled next, or none if no spill would release a page.
pub fn Pager.victim(self) -> Size? {
  claim match result {
    some(chosen) => is_best_victim(@arenas, chosen)
    none => every arena in @arenas { arena.pins > 0 or arena.frames.size() <= 1 }
  }

  heaviest = try @ranking.heaviest()
  if heaviest.weight > 0 { heaviest.player } else { none }
}

// Adds a page to the end of a partition, and returns its frame. The page isn't cleared. The one
// before it has to be complete, since it may go to disk. Apart from that, a partition's last page
// stays in its frame.
pub fn Pager.add_page(edit self, partition: Size) -> Size fails NoRoom {
  spec has_own_page =
    (old @arenas)[partition].pins == 0 and (old @arenas)[partition].frames.size() > 0

  claim if fails { identical(self, old self) }
  claim if (old self).is_valid() {
    succeeds == (old @free_frames.size > 0 or (old self).victim() is not none or has_own_page)
  }

  // Only the victim spills, only under pressure, and it's left with one page.
  claim if (old self).is_valid() and succeeds and old @free_frames.size == 0 {
    @arenas[(old self).victim() else partition].frames.size() == 1
  }

  claim every other in 0..@arenas.size {
    (old @free_frames.size == 0 and other == ((old self).victim() else partition))
      or @arenas[other].file == (old @arenas)[other].file
  }

  claim if succeeds { gained_page(old self, self, partition, result) }
  claim others_are_intact(old self, self, partition)

  if @free_frames.is_empty() {
    // With no victim, a partition that's down to one page can still make room in that one.
    victim = @victim() else partition
    if @arenas[victim].pins > 0 or @arenas[victim].frames.size() == 0 {
      fail NoRoom { needed: 1, available: 0 }
    }

    // If the partition is its own victim, the page that it's left with is the new one.
    @spill(victim, keep: if victim == partition { 0 } else { 1 })
  }

  frame = @take_frame(partition)
  if @free_frames.is_empty() { @prefetch_victim() }
  frame
}

// Makes a free frame a partition's last page.
inline fn Pager.take_frame(edit self, partition: Size) -> Size {
  spec before = (old @arenas)[partition]

  claim others_unchanged(old @arenas, @arenas, partition)
  claim @arenas[partition].frames.items() == before.frames.items() + [result]
    and @arenas[partition].file == before.file
    and @arenas[partition].pins == before.pins
  claim every frame: Size { @owners(frame) == (old self).owners(frame) }
  claim has_same_shape(old self, self) and others_are_intact(old self, self, partition)
  claim gained_page(old self, self, partition, result)

  frame = @free_frames.pop() else panic("a spill frees a frame")
  @arenas[partition].frames.push(frame)
  if @arenas[partition].releasable() > 0 { @ranking.increment(partition) }
  proof others_stay_intact(old self, self, partition)
  frame
}

// The next new page will need a spill, so start fetching the pages that it'll probably copy.
fn Pager.prefetch_victim(self) {
  arena = @arenas[@victim() else return]
  arena.file.prefetch_end()
  for frame in arena.frames.items()[..min(arena.frames.size() - 1, pages_ahead)] {
    cache.prefetch(@region, frame * @page_size, min(@page_size, frame_bytes_ahead))
  }
}

// Brings all of a partition into memory, spilling others if need be, and holds it there.
pub fn Pager.pin(edit self, partition: Size) fails NoRoom {
  spec before = old @arenas
  spec on_disk = before[partition].file.pages
  spec obtainable = (old self).obtainable(partition)

  claim if fails { identical(self, old self) } else { @arenas[partition].pins > 0 }
  claim has_pins(old self, self, partition, before[partition].pins + Int(succeeds))

  // It's refused only if spilling every other unpinned partition wouldn't free enough.
  claim fails == (on_disk > obtainable)
  claim if fails told { told.needed == on_disk and told.available == obtainable }

  // It spills the best victims, and none that it could have done without.
  claim made_room(old self, self, partition, @free_frames.size)
  claim on_disk > 0 or others_unchanged(before, @arenas, partition)

  needed = @arenas[partition].file.pages
  available = @free_frames.size + @ranking.total - @ranking.weight(partition)
  if needed > available { fail NoRoom { needed, available } }

  // The pin comes first, so that the partition can't be its own victim.
  @arenas[partition].pins += 1
  @ranking.set(partition, @arenas[partition].releasable())
  while @free_frames.size < needed {
    invariant @free_frames.size + @ranking.total == available
    invariant best_were_spilled(old @arenas, @arenas, partition)
    invariant spills_were_needed(old @arenas, @arenas, partition, @free_frames.size - needed)
    invariant @arenas[partition].file.pages == needed
    invariant needed > 0 or others_unchanged(old @arenas, @arenas, partition)
    invariant has_pins(old self, self, partition, (old @arenas)[partition].pins + 1)
    invariant has_same_shape(old self, self)
    invariant all_are_intact(old self, self)
    invariant pins_kept(old @arenas, @arenas) and @arenas[partition].pins > 0
    invariant if (old self).is_valid() {
      @arenas[partition].file == (old @arenas)[partition].file
        and @arenas[partition].frames.items() == (old @arenas)[partition].frames.items()
    }

    invariant if (old self).is_valid() {
      pinned_pages_stayed(old @arenas, @arenas) and every other, arena in @arenas {
        other == partition or arena.pins == 0 or arena.file.pages == 0
      }
    }

    @spill(@sure_victim(), keep: 1)
  }

  @reload(partition)
}

// Spills victims until `wanted` frames are free, or none is left. It spills nothing if that
// wouldn't leave `needed` free.
pub fn Pager.free_up(edit self, needed: Size, wanted: Int) fails NoRoom {
  spec freeable = (old self).freeable()

  claim fails == (needed > freeable)
  claim if fails told { told.needed == needed and told.available == freeable }
  claim if fails { identical(self, old self) } else { @free_frames.size >= min(wanted, freeable) }
  claim every each in 0..@arenas.size { @pins(each) == (old self).pins(each) }
  claim freed_up(old self, self, @free_frames.size - wanted)

  available = @free_frames.size + @ranking.total
  if needed > available { fail NoRoom { needed, available } }

  while @free_frames.size < min(wanted, available) {
    invariant @free_frames.size + @ranking.total == available
    invariant freed_up(old self, self, @free_frames.size - wanted)

    @spill(@sure_victim(), keep: 1)
  }
}

fn Pager.sure_victim(self) -> Size {
  proved require @ranking.total > 0
  claim is_best_victim(@arenas, result)

  // So a reload that wasn't refused never runs out of victims.
  prove @victim() is not none
  @victim() else panic("the ranking's total can be released")
}

pub fn Pager.unpin(edit self, partition: Size) {
  claim @arenas[partition].pins == (old @arenas)[partition].pins - 1
  claim others_unchanged(old @arenas, @arenas, partition) and @free_frames == old @free_frames

  @arenas[partition].pins -= 1
  @ranking.set(partition, @arenas[partition].releasable())
}

// The free frames are numbered from 0, and such a number is a slot. A slot keeps its frame until a
// frame is taken or freed.
pub fn Pager.free_frame(self, slot: Size) -> Size {
  claim @slots().get(slot) == result
  claim every other, frame in @slots() { frame != result or other == slot }

  @free_frames[slot]
}

// Copies a page that's on disk to a free frame. The frame stays free, so there's nothing to give
// back, and the copy is only good until a frame is next taken.
pub fn Pager.copy_page(edit self, partition: Size, page: Size, slot: Size) {
  proved require slot < @free_frames.size
  claim moved_nothing(old self, self)
  claim @has_page(@free_frames[slot], partition, page)
  claim every frame: Size {
    frame == @free_frames[slot] or @frame_bytes(frame) == (old self).frame_bytes(frame)
  }

  @disk.copy_to(@arenas[partition].file, page, edit @region, @free_frames[slot])
  prove every each in 0..@arenas.size { is_intact(old self, self, each) } by {
    owns_its_pages(old self, each)
  }
}

// Gives `visit` each of a partition's pages from `first` on. It needs no free frame, and leaves
// every page where it was. `visit` also gets the bytes that are worth prefetching.
pub fn Pager.scan<E>(edit self, partition: Size, first: Size, visit: fn(Int, [u8], [u8]) fails E)
    fails E {
  claim @region == old @region and identical(@arenas, old @arenas) and files_kept(old @disk, @disk)
  claim all_are_intact(old self, self) by { all_stay_intact(old self, self) }

  arena = @arenas[partition]
  if first < arena.file.pages {
    proof owns_its_pages(self, partition)
    prove every number in 0..arena.file.pages {
      @disk.page(arena.file, number) == @pages(partition)[number]
    }

    edit window = @region.chunk(arena.frames.items()[0], @page_size)
    scan_file(edit @disk, arena.file, first, edit window, visit)
  }

  for page in max(first, arena.file.pages)..@page_count(partition) {
    visit(page, @page_bytes(partition, page), @page_bytes(partition, page + 1))
  }
}

// Reads a file a page at a time through a frame that's in use. Its own page waits on the disk.
fn scan_file<E>(
  edit disk: Disk,
  file: File,
  first: Size,
  edit window: [u8],
  visit: fn(Int, [u8], [u8]) fails E,
) fails E {
  proved require window.size == disk.page_size and disk.holds(file)
  claim files_kept(old disk, disk) and window == old window

  var parked = File.empty()
  disk.append(edit parked, window, [0])
  prove every number in 0..file.pages { disk.page(file, number) == (old disk).page(file, number) }
  disk.scan(file, first, edit window, visit) catch e {
    disk.move_to(parked, edit window, [0])
    fail e
  }

  disk.move_to(parked, edit window, [0])
}

// Gives up all of a partition's pages, and its pins.
pub fn Pager.release(edit self, partition: Size) {
  claim was_released(old self, self, partition)
  claim others_are_intact(old self, self, partition)

  arena = replace(edit @arenas[partition], Arena {})
  @free_frames.extend(arena.frames.items())
  @disk.delete(take arena.file)
  @ranking.set(partition, @arenas[partition].releasable())
}

// Moves a partition's pages to disk, apart from the last if `keep` is 1.
fn Pager.spill(edit self, partition: Size, keep: Size) {
  require keep <= 1
  claim @free_frames.size == old @free_frames.size + (old @arenas)[partition].frames.size() - keep
  claim others_unchanged(old @arenas, @arenas, partition)
  claim @arenas[partition].frames.size() == keep
    and @arenas[partition].pins == (old @arenas)[partition].pins
  claim every frame: Size { @owners(frame) == (old self).owners(frame) }
  claim has_same_shape(old self, self) and others_are_intact(old self, self, partition)
  claim @pages(partition) == (old self).pages(partition)
  claim keep == 0 or @last_frame(partition) == (old self).last_frame(partition)

  @ranking.set(partition, 0)
  edit arena = @arenas[partition]
  in_memory = replace(edit arena.frames, Frames.empty())
  count = in_memory.size() - keep
  @disk.append(edit arena.file, @region, in_memory.items()[..count])
  @free_frames.extend(in_memory.items()[..count])
  if keep == 1 { arena.frames.push(in_memory.items()[count]) }
  proof { others_stay_intact(old self, self, partition) }
}

// Moves a pinned partition's pages from disk to frames that are already free.
fn Pager.reload(edit self, partition: Size) {
  proved require partition < @arenas.size and @arenas[partition].pins > 0
  claim identical(@ranking, old @ranking)
  claim @free_frames.size == old @free_frames.size - (old @arenas)[partition].file.pages
  claim others_unchanged(old @arenas, @arenas, partition)
  claim @arenas[partition].file.pages == 0
    and @arenas[partition].pins == (old @arenas)[partition].pins
  claim if (old @arenas)[partition].file.pages == 0 {
    @arenas[partition].frames.items() == (old @arenas)[partition].frames.items()
  }

  claim every frame: Size { @owners(frame) == (old self).owners(frame) }
  claim has_same_shape(old self, self) and others_are_intact(old self, self, partition)
  claim @pages(partition) == (old self).pages(partition)
  claim if (old self).last_frame(partition) is some(frame) { @last_frame(partition) == frame }

  // Rebuilding the page table takes time for every page in it, which most pins mustn't pay.
  if @arenas[partition].file.pages == 0 { return }

  edit arena = @arenas[partition]
  var frames = @free_frames.split_off(@free_frames.size - arena.file.pages)
  @disk.move_to(replace(edit arena.file, File.empty()), edit @region, frames)
  frames.extend(arena.frames.items())
  arena.frames = Frames.of(frames)
  proof {
    owns_its_pages(old self, partition)
    pages_agree(old self, self, partition)
    others_stay_intact(old self, self, partition)
  }
}

// The rest is only for the proofs.

pub spec fn Pager.is_valid(self) -> Bool {
  every arena in @arenas {
    arena.file.pages == 0 or (arena.pins == 0 and arena.frames.size() > 0)
  }
}

pub spec fn Pager.partition_count(self) -> Int { @arenas.size }

pub spec fn Pager.frame_count(self) -> Int {
  @free_frames.size + @arenas.sum(arena => arena.frames.size())
}

pub spec fn Pager.usage_of(self, partition: Int) -> Usage {
  arena = @arenas.get(partition) else return Usage { in_memory: 0, on_disk: 0 }
  Usage { in_memory: arena.frames.size(), on_disk: arena.file.pages, is_pinned: arena.pins > 0 }
}

pub spec fn Pager.pins(self, partition: Int) -> Int { @arenas.get(partition)?.pins else 0 }

// A partition now has that many pins, and the others have as many as they had.
pub spec fn has_pins(before: Pager, after: Pager, partition: Int, pins: Int) -> Bool {
  every each in 0..before.arenas.size {
    after.pins(each) == if each == partition { pins } else { before.pins(each) }
  }
}

// The pages that would be free if every unpinned partition spilled.
pub spec fn Pager.freeable(self) -> Int { @free_frames.size + @arenas.sum(spare_pages) }

// The pages that would be free if every other unpinned partition spilled.
pub spec fn Pager.obtainable(self, partition: Int) -> Int {
  own = @arenas.get(partition) else return 0
  @free_frames.size + @arenas.sum(spare_pages) - spare_pages(own)
}

// The pages that the partitions before `end` would still hold if they all spilled.
pub spec fn Pager.unspillable(self, end: Int) -> Int {
  arenas = @arenas[..max(0, min(end, @arenas.size))]
  arenas.sum(arena => arena.frames.size()) - arenas.sum(spare_pages)
}

pub spec fn made_room(before: Pager, after: Pager, loaded: Int, left_over: Int) -> Bool {
  best_were_spilled(before.arenas, after.arenas, loaded)
    and spills_were_needed(before.arenas, after.arenas, loaded, left_over)
}

// The same, where no partition is being loaded, so any may be a victim.
pub spec fn freed_up(before: Pager, after: Pager, left_over: Int) -> Bool {
  made_room(before, after, -1, left_over)
}

// Every page is where it was, with the same bytes. Only what's in a free frame may have changed.
pub spec fn moved_nothing(before: Pager, after: Pager) -> Bool {
  identical(after.arenas, before.arenas)
    and after.free_frames == before.free_frames
    and all_are_intact(before, after)
}

pub spec fn Pager.frame_bytes(self, frame: Int) -> [u8] { page_at(@region, frame, @page_size) }

// A frame has one of a partition's pages, or a copy of it.
pub spec fn Pager.has_page(self, frame: Int, partition: Int, page: Int) -> Bool {
  0 <= page < @pages(partition).size and @frame_bytes(frame) == @pages(partition)[page]
}

// The frame of each slot.
pub spec fn Pager.slots(self) -> [Size] { @free_frames }

pub spec fn Pager.last_frame(self, partition: Int) -> Size? {
  (try @arenas.get(partition)).frames.items().last()
}

// The bytes of each of a partition's pages, whether it's in memory or on disk.
pub spec fn Pager.pages(self, partition: Int) -> [List<u8>] {
  opaque

  claim if @arenas.get(partition) is some(arena) {
    result.size == arena.file.pages + arena.frames.size()
      and every number, bytes in result { bytes == @page(arena, number) }
  }

  arena = @arenas.get(partition) else return []
  range_list(0, arena.file.pages + arena.frames.size()).map(number => @page(arena, number))
}

spec fn Pager.page(self, arena: Arena, number: Int) -> List<u8> {
  match arena.frames.items().get(number - arena.file.pages) {
    some(frame) => page_at(@region, frame, @page_size)
    none => @disk.page(arena.file, number)
  }
}

// A partition's pages have the same bytes, and its last is in the same frame.
pub spec fn is_intact(before: Pager, after: Pager, partition: Int) -> Bool {
  after.pages(partition) == before.pages(partition)
    and after.last_frame(partition) == before.last_frame(partition)
}

pub spec fn all_are_intact(before: Pager, after: Pager) -> Bool {
  every partition in 0..before.arenas.size { is_intact(before, after, partition) }
}

pub spec fn others_are_intact(before: Pager, after: Pager, partition: Int) -> Bool {
  every other in 0..before.arenas.size { other == partition or is_intact(before, after, other) }
}

pub spec fn gained_page(before: Pager, after: Pager, partition: Int, frame: Size) -> Bool {
  after.last_frame(partition) == frame
    and after.pages(partition).size == before.pages(partition).size + 1
    and every number, bytes in before.pages(partition) { after.pages(partition)[number] == bytes }
}

pub spec fn was_released(before: Pager, after: Pager, partition: Size) -> Bool {
  after.arenas.get(partition) == Arena {}
    and others_unchanged(before.arenas, after.arenas, partition)
    and after.free_frames.size == before.free_frames.size + before.usage_of(partition).in_memory
}

spec fn has_same_shape(before: Pager, after: Pager) -> Bool {
  after.page_size == before.page_size
    and after.region.size == before.region.size
    and after.frame_count() == before.frame_count()
    and after.partition_count() == before.partition_count()
}

// The pages that spilling a partition would release.
spec fn spare_pages(arena: Arena) -> Int {
  if arena.pins == 0 and arena.frames.size() > 1 { arena.frames.size() - 1 } else { 0 }
}

spec fn is_ranked(ranking: Ranking, arenas: [Arena]) -> Bool {
  ranking.size == arenas.size
    and ranking.total == arenas.sum(spare_pages)
    and every partition, arena in arenas { ranking.weight(partition) == spare_pages(arena) }
}

// Apart from `loaded`, each partition is as it was, or has spilled all but one of its pages and
// was a better victim than any that hasn't.
spec fn best_were_spilled(before: [Arena], after: [Arena], loaded: Int) -> Bool {
  before.size == after.size and every spilled, arena in before {
    if spilled != loaded and after[spilled] != arena {
      spare_pages(arena) > 0 and after[spilled].frames.size() == 1 and every kept, other in before {
        if kept != loaded and after[kept] == other {
          spare_pages(arena) > spare_pages(other)
            or (spare_pages(arena) == spare_pages(other) and spilled < kept)
        }
      }
    }
  }
}

// Each spill released more pages than are left over.
spec fn spills_were_needed(before: [Arena], after: [Arena], loaded: Int, left_over: Int) -> Bool {
  before.size == after.size and every spilled, arena in before {
    spilled == loaded or after[spilled] == arena or spare_pages(arena) > left_over
  }
}

spec fn is_best_victim(arenas: [Arena], chosen: Size) -> Bool {
  chosen < arenas.size
    and arenas[chosen].pins == 0
    and arenas[chosen].frames.size() > 1
    and every other, arena in arenas {
      arena.pins > 0
        or arena.frames.size() < arenas[chosen].frames.size()
        or (arena.frames.size() == arenas[chosen].frames.size() and chosen <= other)
    }
}

spec fn pinned_pages_stayed(before: [Arena], after: [Arena]) -> Bool {
  before.size == after.size and every partition, arena in before {
    arena.pins == 0
      or after[partition].pins == 0
      or after[partition].frames.items().starts_with(arena.frames.items())
  }
}

spec fn pins_kept(before: [Arena], after: [Arena]) -> Bool {
  before.size == after.size
    and every partition, arena in before { after[partition].pins >= arena.pins }
}

spec fn others_unchanged(before: [Arena], after: [Arena], partition: Size) -> Bool {
  before.size == after.size
    and every other, arena in before { other == partition or after[other] == arena }
}

// How often a frame appears in the free list and in the page tables.
spec fn Pager.owners(self, frame: Size) -> Int {
  @free_frames.count(each => each == frame)
    + @arenas.sum(arena => arena.frames.items().count(each => each == frame))
}
