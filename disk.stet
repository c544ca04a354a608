// A simulated disk. It stores files of whole pages, never fails, and grows as needed.
//
// Pages are copied to and from a caller's `region`, which is a row of frames that each hold one.
//
// Space is given out in blocks that are all one size, and are never cut up. So a file's table
// depends only on how many pages it has, however often its space has been reused.

import ./cache
import ./row { page_at }

pub data Traffic { pages_written: Int = 0, pages_read: Int = 0 }

// A block is the fewest pages that make this many bytes. A smaller one would need longer tables,
// and a larger one would waste more at the end of each file.
const min_block_size = 512

// The disk grows a slab at a time. The slabs double up to these sizes, so a small disk stays small.
const max_slab_size = 32 << 20
const max_slab_pages = 1 << 16
const os_page_size = 4096
const huge_page_size = 2 << 20

// A reload or an append fetches this many blocks ahead. Only the start of a large one is fetched,
// since the processor carries on from there.
const blocks_ahead = 6
const block_bytes_ahead = 1024

// While it writes a page that's larger than this, the disk fetches the next. A smaller one is only
// a few cache lines, and fetching it made no clear difference to test/census.stet's times. This
// doesn't depend on how much the pager has fetched.
const max_small_page_size = 1024

// The list of vacant blocks is read too slowly for the processor to fetch ahead in it.
const vacancies_ahead = 16

type BlockPages = Int where 1 <= it <= min_block_size

// Where a block is: its slab, and its number there.
pub data Place { slab: u32, block: u32 }

// Every block but the last is full.
pub type File { blocks: List<Place> = [], pub readonly pages: Size = 0 }

pub fn File.empty() -> File {
  claim result.pages == 0 and every place: Place { result.uses(place) == 0 }

  File {}
}

// Starts fetching the entries that the next append to a file will read and add.
pub fn File.prefetch_end(self) {
  @blocks.prefetch(@blocks.size - 1)
  @blocks.prefetch(@blocks.size)
}

pub type Disk {
  pub readonly page_size: Size,
  block_pages: BlockPages,
  slabs: List<List<u8>>,
  // The blocks that no file has. The last is used first.
  vacant: List<Place>,
  pub readonly pages_stored: Int,
  pub readonly traffic: Traffic,
}
  // Only space that exists is vacant, and none of it is listed twice.
  claim every place: Place { @allowed_uses(place) >= 0 }

pub fn Disk.new(page_size: Size) -> Disk {
  require page_size > 0
  claim result.page_size == page_size and result.pages_stored == 0
  claim every place: Place { result.allowed_uses(place) == 0 }

  block_pages = min_block_size.ceil_div(page_size)
  Disk { page_size, block_pages, slabs: [], vacant: [], pages_stored: 0, traffic: Traffic {} }
}

// Copies pages to the end of a file.
// allow(slow-guard): it goes through the frames anyway.
pub fn Disk.append(edit self, edit file: File, region: [u8], frames: [Size]) {
  require frames.all(frame => (frame + 1) * @page_size <= region.size)
  proved require @holds(file)
  claim was_appended(old self, old file, self, file, region, frames)

  first = file.pages
  @lengthen(edit file, frames.size)
  @write(file, first, region, frames)
  @pages_stored += frames.size
  @traffic.pages_written += frames.size
}

// Adds pages to a file, and the blocks that they need, without writing them.
inline fn Disk.lengthen(edit self, edit file: File, pages: Size) {
  require file.pages <= file.blocks.size * @block_pages
  proved require @holds(file)
  claim file.pages == old file.pages + pages and @pages_stored == old @pages_stored
  claim pages_kept(old self, self) and took_blocks(old self, old file, self, file)
  claim every number in 0..old file.pages {
    @page(file, number) == (old self).page(old file, number)
  }

  file.pages += pages
  while file.blocks.size * @block_pages < file.pages {
    invariant file.blocks.starts_with(old file.blocks)
    invariant pages_kept(old self, self) and took_blocks(old self, old file, self, file)

    file.blocks.push(@allocate())
  }
}

// Copies frames over a file's pages from `first` on.
inline fn Disk.write(edit self, file: File, first: Size, region: [u8], frames: [Size]) {
  proved require @holds(file)
  claim only_wrote_to(old self, self, file)
  claim was_written(old self, self, file, first, region, frames, frames.size)

  // This is the page's block in the file, and its number in that block.
  var at = first / @block_pages, within = first % @block_pages
  for index, frame in frames {
    invariant at * @block_pages + within == first + index and 0 <= at and 0 <= within < @block_pages
    invariant only_wrote_to(old self, self, file)
    invariant was_written(old self, self, file, first, region, frames, index)

    if @page_size > max_small_page_size and frames.get(index + 1) is some(next) {
      cache.prefetch(region, next * @page_size, min(@page_size, os_page_size))
    }

    @write_page(file, at, within, region, frame)
    prove @page(file, first + index) == page_at(region, frame, @page_size)
    within += 1
    if within == @block_pages {
      at += 1
      within = 0
    }
  }
}

inline fn Disk.write_page(
  edit self,
  file: File,
  at: Size,
  within: Size,
  region: [u8],
  frame: Size,
) {
  spec written = at * old @block_pages + within

  proved require @holds(file) and within < @block_pages
  claim only_wrote_to(old self, self, file)
  claim @page(file, written) == page_at(region, frame, @page_size)
  claim every number: Size {
    number == written or @page(file, number) == (old self).page(file, number)
  }

  place = file.blocks[at]
  row.copy_page(edit @slabs[place.slab], @page_in_slab(place, within), region, frame, @page_size)
}

// Copies all of a file's pages, and deletes it.
pub fn Disk.move_to(edit self, take file: File, edit region: [u8], frames: [Size]) {
  require frames.size == file.pages <= file.blocks.size * @block_pages
  proved require @holds(file)
  proved require every later in 0..frames.size {
    every earlier in 0..later { frames[earlier] != frames[later] }
  }

  claim was_loaded(old self, file, old region, region, frames, frames.size)
  claim was_deleted(old self, self, file)

  for at, place in file.blocks {
    invariant was_loaded(
      self,
      file,
      old region,
      region,
      frames,
      min(at * @block_pages, frames.size),
    )

    if file.blocks.get(at + blocks_ahead) is some(later) { @prefetch(later) }
    (slab, start) = (@slabs[place.slab][..], at * @block_pages)
    for within, frame in frames[start..].first_items(@block_pages) {
      invariant was_loaded(self, file, old region, region, frames, start + within)

      proof page_in_block(self, file, at, within)
      row.copy_page(edit region, frame, slab, @page_in_slab(place, within), @page_size)
    }
  }

  @traffic.pages_read += frames.size
  @delete(file)
}

// Copies each of a file's pages from `first` on to `window`, and gives `visit` its number and
// bytes. That also gets the bytes that will probably be copied next, only so that it can prefetch
// them.
pub fn Disk.scan<E>(
  edit self,
  file: File,
  first: Size,
  edit window: [u8],
  visit: fn(Int, [u8], [u8]) fails E,
) fails E {
  claim files_kept(old self, self)

  for number in first..file.pages {
    window.copy_from(@stored(file, number))
    @traffic.pages_read += 1

    // It's the right page.
    prove window == (old self).page(file, number)
    visit(number, window, if number + 1 < file.pages { @stored(file, number + 1) } else { [] })
  }
}

// Copies one of a file's pages to a frame, and leaves the file as it is.
pub fn Disk.copy_to(edit self, file: File, number: Size, edit region: [u8], frame: Size) {
  require number < file.pages
  claim files_kept(old self, self)
  claim page_at(region, frame, @page_size) == (old self).page(file, number)
  claim row.only_changed(old region, region, frame, @page_size)

  (slab, in_slab) = @find(file, number)
  row.copy_page(edit region, frame, @slabs[slab], in_slab, @page_size)
  @traffic.pages_read += 1
}

// Lets later writes reuse a file's space, in the same order.
pub fn Disk.delete(edit self, take file: File) {
  proved require @holds(file)
  claim was_deleted(old self, self, file)

  @pages_stored -= file.pages
  file.blocks.reverse()
  @vacant.extend(file.blocks)
}

inline fn Disk.stored(self, file: File, number: Size) -> [u8] {
  claim result == @page(file, number)

  (slab, in_slab) = @find(file, number)
  @slabs[slab].chunk(in_slab, @page_size)
}

// Returns the slab that has one of a file's pages, and the page's number in that slab.
inline fn Disk.find(self, file: File, number: Size) -> (u32, Size) {
  (at, within) = (number / @block_pages, number % @block_pages)
  place = file.blocks[at]
  (place.slab, @page_in_slab(place, within))
}

inline fn Disk.page_in_slab(self, place: Place, within: Size) -> Size {
  place.block * @block_pages + within
}

fn Disk.block_size(self) -> Int { @block_pages * @page_size }

inline fn Disk.allocate(edit self) -> Place {
  claim pages_kept(old self, self) and @pages_stored == old @pages_stored
  claim every place: Place {
    @allowed_uses(place) == (old self).allowed_uses(place) + Int(place == result)
  }

  if @vacant.is_empty() { @add_slab() }
  @vacant.prefetch(@vacant.size - vacancies_ahead)
  if @vacant.get(@vacant.size - blocks_ahead) is some(later) { @prefetch(later) }
  @vacant.pop() else panic("a slab has a block")
}

fn Disk.add_slab(edit self) {
  claim files_kept(old self, self)

  size = min(2 * (@slabs.last()?.size else 0), min(max_slab_size, max_slab_pages * @page_size))
  count = max(size / @block_size(), 1)
  var slab = List.filled(count * @block_size(), u8(0))

  // The system only finds memory for a page when it's first written to. That can take longer than
  // appending the records did, so have every core do some of it now.
  if slab.size > 2 * huge_page_size {
    slab.parallel_chunks(huge_page_size, (_, edit part) => {
      for at in 0..part.size by os_page_size { part[at] = 0 }
    })
  }

  new_slab = u32(@slabs.size)
  for block in reverse 0..count {
    invariant every place: Place {
      uses_in(@vacant, place)
        == uses_in(old @vacant, place)
          + Int(place.slab == new_slab and block <= place.block < count)
    }

    @vacant.push(Place { slab: new_slab, block: u32(block) })
  }

  @slabs.push(slab)
}

inline fn Disk.prefetch(self, place: Place) {
  cache.prefetch(
    @slabs[place.slab],
    place.block * @block_size(),
    min(@block_size(), block_bytes_ahead),
  )
}

// The rest is only for the proofs.

spec fn uses_in(blocks: [Place], place: Place) -> Int { blocks.count(each => each == place) }

// How often a file lists a place.
pub spec fn File.uses(self, place: Place) -> Int {
  opaque

  claim result >= 0

  uses_in(@blocks, place)
}

// How often files may list a place: 1 if it exists, less 1 for each time that it's vacant.
pub spec fn Disk.allowed_uses(self, place: Place) -> Int {
  Int(exists(@slabs, place, @block_pages, @page_size)) - vacancies(@vacant, place)
}

spec fn exists(slabs: [List<u8>], place: Place, block_pages: Int, page_size: Int) -> Bool {
  place.slab < slabs.size and place.block < capacity(slabs[place.slab].size, block_pages, page_size)
}

spec fn capacity(slab_size: Int, block_pages: Int, page_size: Int) -> Int {
  opaque
  if block_pages * page_size > 0 { slab_size / (block_pages * page_size) } else { 0 }
}

spec fn vacancies(vacant: [Place], place: Place) -> Int {
  opaque

  claim result >= 0

  uses_in(vacant, place)
}

// One of a block's pages.
spec fn Disk.bytes_at(self, place: Place, within: Int) -> [u8] {
  if place.slab < @slabs.size {
    page_at(@slabs[place.slab], position(place.block, within, @block_pages), @page_size)
  } else {
    []
  }
}

spec fn position(block: Int, within: Int, block_pages: Int) -> Int {
  opaque
  block * block_pages + within
}

// Where one of a file's pages is: its block's place, and its number in that block.
spec fn File.locate(self, number: Int, block_pages: Int) -> (Place, Int)? {
  opaque

  claim if result is some((place, within)) { @uses(place) > 0 and 0 <= within < block_pages }

  if number < 0 or block_pages <= 0 { return none }
  (try @blocks.get(number / block_pages), number % block_pages)
}

pub spec fn Disk.page(self, file: File, number: Int) -> [u8] {
  if file.locate(number, @block_pages) is some((place, within)) {
    @bytes_at(place, within)
  } else {
    []
  }
}

// The file's blocks exist, are all different, and aren't vacant.
pub spec fn Disk.holds(self, file: File) -> Bool {
  every place: Place { file.uses(place) <= @allowed_uses(place) }
}

spec fn has_same_sizes(before: Disk, after: Disk) -> Bool {
  after.page_size == before.page_size and after.block_pages == before.block_pages
}

spec fn block_kept(before: Disk, after: Disk, place: Place) -> Bool {
  every within in 0..before.block_pages {
    after.bytes_at(place, within) == before.bytes_at(place, within)
  }
}

// No block that was in use has changed.
pub spec fn pages_kept(before: Disk, after: Disk) -> Bool {
  has_same_sizes(before, after) and every place: Place {
    if before.allowed_uses(place) > 0 { block_kept(before, after, place) }
  }
}

// The same, apart from this file's blocks.
pub spec fn others_kept(before: Disk, after: Disk, file: File) -> Bool {
  has_same_sizes(before, after) and every place: Place {
    if before.allowed_uses(place) > file.uses(place) { block_kept(before, after, place) }
  }
}

pub spec fn files_kept(before: Disk, after: Disk) -> Bool {
  pages_kept(before, after) and has_same_blocks_in_use(before, after)
}

spec fn only_wrote_to(before: Disk, after: Disk, file: File) -> Bool {
  others_kept(before, after, file) and has_same_blocks_in_use(before, after)
}

spec fn has_same_blocks_in_use(before: Disk, after: Disk) -> Bool {
  after.pages_stored == before.pages_stored
    and every place: Place { after.allowed_uses(place) == before.allowed_uses(place) }
}

// Any blocks that the file has gained are ones that no file had.
spec fn took_blocks(before: Disk, shorter: File, after: Disk, file: File) -> Bool {
  every place: Place {
    after.allowed_uses(place) - before.allowed_uses(place) == file.uses(place) - shorter.uses(place)
      and file.uses(place) >= shorter.uses(place)
  }
}

// The file's pages before `first` are as they were, and copies of the first `count` frames follow.
spec fn was_written(
  before: Disk,
  after: Disk,
  file: File,
  first: Int,
  region: [u8],
  frames: [Size],
  count: Int,
) -> Bool {
  count <= frames.size
    and (every number in 0..first { after.page(file, number) == before.page(file, number) })
    and (every number in first..first + count {
      after.page(file, number) == page_at(region, frames[number - first], after.page_size)
    })
}

// The file has gained copies of those frames, and no file's earlier pages have changed.
pub spec fn was_appended(
  before: Disk,
  shorter: File,
  after: Disk,
  file: File,
  region: [u8],
  frames: [Size],
) -> Bool {
  others_kept(before, after, shorter)
    and file.pages == shorter.pages + frames.size
    and after.pages_stored == before.pages_stored + frames.size
    and took_blocks(before, shorter, after, file)
    and (every number in 0..shorter.pages {
      after.page(file, number) == before.page(shorter, number)
    })
    and (every number in shorter.pages..file.pages {
      after.page(file, number) == page_at(region, frames[number - shorter.pages], after.page_size)
    })
}

// The file's space is vacant, and no other.
pub spec fn was_deleted(before: Disk, after: Disk, file: File) -> Bool {
  pages_kept(before, after)
    and after.pages_stored == before.pages_stored - file.pages
    and every place: Place {
      after.allowed_uses(place) == before.allowed_uses(place) - file.uses(place)
    }
}

// The file's first `count` pages are in their frames, and only the listed frames have changed.
pub spec fn was_loaded(
  disk: Disk,
  file: File,
  before: [u8],
  after: [u8],
  frames: [Size],
  count: Int,
) -> Bool {
  0 <= count <= frames.size
    and (every number in 0..count {
      page_at(after, frames[number], disk.page_size) == disk.page(file, number)
    })
    and (every other: Size {
      frames.has(other)
        or page_at(after, other, disk.page_size) == page_at(before, other, disk.page_size)
    })
}

proof fn page_in_block(disk: Disk, file: File, at: Int, within: Int) {
  require 0 <= at < file.blocks.size, 0 <= within < disk.block_pages

  spec place = file.blocks[at]

  claim disk.page(file, at * disk.block_pages + within) == disk.bytes_at(place, within)
  claim position(place.block, within, disk.block_pages) == place.block * disk.block_pages + within
}
