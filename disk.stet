// A simulated disk. It stores files of whole pages, never fails, and grows as needed.
//
// Pages are copied to and from a caller's `region`, which is a row of frames that each hold one.

import ./cache
import ./row { page_at }

pub data Traffic { pages_written: Int = 0, pages_read: Int = 0 }

// The disk grows a slab at a time. The slabs double up to this size, so a small disk stays small.
const max_slab_size = 32 << 20
const os_page_size = 4096
const huge_page_size = 2 << 20

// A reload fetches this many runs ahead. Only the start of a run is fetched, since the processor
// carries on from there.
const runs_ahead = 6
const bytes_ahead = 1024

// A shorter list of vacant runs has too little spare memory to be worth moving.
const min_runs_to_shrink = 8

// Pages that are next to each other in a slab. In a file, `start` is the number of the first.
type Run { slab: u32, first: u16, count: u16, start: Size = 0 }

pub type File { runs: List<Run> = [], pub readonly pages: Size = 0 }
  claim @pages == page_total(@runs)
  claim every at, run in @runs { run.start == page_total(@runs[..at]) }

pub fn File.empty() -> File {
  claim result.pages == 0 and every place: Place { result.uses(place) == 0 }

  File {}
}

// Starts fetching what the next append to a file will change.
pub fn File.prefetch_end(self) { @runs.prefetch(@runs.size) }

pub type Disk {
  pub readonly page_size: Size,
  slabs: List<List<u8>>,
  // Where the next pages go.
  next: Run,
  // The runs of deleted files. None of the lists is empty.
  vacant: List<List<Run>>,
  pub readonly pages_stored: Int,
  pub readonly traffic: Traffic,
}
  // Only space that exists is vacant, and none of it is listed twice.
  claim every place: Place { @owners(place) >= 0 }

pub fn Disk.new(page_size: Size) -> Disk {
  require page_size > 0
  claim result.page_size == page_size and result.pages_stored == 0
  claim every place: Place { result.owners(place) == 0 }

  next = Run { slab: 0, first: 0, count: 0 }
  Disk { page_size, slabs: [], next, vacant: [], pages_stored: 0, traffic: Traffic {} }
}

// Copies pages to the end of a file.
pub fn Disk.append(edit self, edit file: File, region: [u8], frames: [Size]) {
  require frames.all(frame => (frame + 1) * @page_size <= region.size)
  proved require @holds(file)
  claim was_appended(old self, old file, self, file, region, frames)

  var done = 0
  while done < frames.size { done += @append_run(edit file, region, frames[done..]) }
}

// Appends as many of the pages as go in one run, and returns how many that is.
inline fn Disk.append_run(edit self, edit file: File, region: [u8], frames: [Size]) -> Size {
  proved require @holds(file)
  claim result <= frames.size
    and was_appended(old self, old file, self, file, region, frames[..result])

  run = @allocate(frames.size)
  fill_run(edit @slabs[run.slab], run, region, frames, @page_size)
  file.push(run)
  @pages_stored += run.count
  @traffic.pages_written += run.count
  run.count
}

inline fn File.push(edit self, run: Run) {
  claim @pages == old @pages + run.count
  claim every place: Place { @uses(place) == (old self).uses(place) + Int(run.has(place)) }
  claim every number in 0..old @pages { @place(number) == (old self).place(number) }
  claim every number in old @pages..@pages { @place(number) == run.place(number - old @pages) }

  @runs.push(Run { ..run, start: @pages })
  @pages += run.count
}

inline fn fill_run(edit slab: [u8], run: Run, region: [u8], frames: [Size], page_size: Size) {
  proved require run.count <= frames.size
  claim every at: Int {
    page_at(slab, at, page_size)
      == if run.first <= at < run.first + run.count {
        page_at(region, frames[at - run.first], page_size)
      } else {
        page_at(old slab, at, page_size)
      }
  }

  for index, frame in frames[..run.count] {
    // The pager has already fetched small pages.
    if page_size > bytes_ahead and frames.get(index + 1) is some(next) {
      cache.prefetch(region, next * page_size, min(page_size, os_page_size))
    }

    row.copy_page(edit slab, run.first + index, region, frame, page_size)
  }
}

// Copies all of a file's pages, and deletes it.
pub fn Disk.move_to(edit self, take file: File, edit region: [u8], frames: [Size]) {
  require frames.size == file.pages
  proved require @holds(file)
  proved require every later in 0..frames.size {
    every earlier in 0..later { frames[earlier] != frames[later] }
  }

  claim was_loaded(old self, file, old region, region, frames, frames.size)
  claim was_deleted(old self, self, file)

  for number, run in file.runs {
    invariant was_loaded(self, file, old region, region, frames, page_total(file.runs[..number]))

    if file.runs.get(number + runs_ahead) is some(later) { @prefetch(later) }
    slab = @slabs[run.slab]
    for index, frame in frames[run.start..run.start + run.count] {
      invariant was_loaded(self, file, old region, region, frames, run.start + index)

      proof place_in_run(file.runs, number, run.start + index)
      row.copy_page(edit region, frame, slab, run.first + index, @page_size)
    }
  }

  @traffic.pages_read += frames.size
  @delete(file)
}

// Copies each of a file's pages from `first` on to `window`, and gives `visit` its number and
// bytes. That also gets the bytes that will probably be copied next, only so that it can prefetch
// them.
pub fn Disk.scan<E>(
  edit self,
  file: File,
  first: Size,
  edit window: [u8],
  visit: fn(Int, [u8], [u8]) fails E,
) fails E {
  claim files_kept(old self, self)

  // The run that has the page. A caller may stop and carry on at every page, so it's searched for.
  var at = file.runs.partition_point(run => run.start <= first) - 1
  for number in first..file.pages {
    invariant number >= file.pages or (0 <= at < file.runs.size and file.runs[at].start <= number)

    while number >= file.runs[at].start + file.runs[at].count {
      invariant 0 <= at < file.runs.size and file.runs[at].start <= number

      at += 1
    }

    run = file.runs[at]
    (slab, start) = (@slabs[run.slab][..], (run.first + number - run.start) * @page_size)
    window.copy_from(slab[start..start + @page_size])
    @traffic.pages_read += 1

    // It's the right page.
    prove window == (old self).page(file, number) by { place_in_run(file.runs, at, number) }
    visit(number, window, slab[start + @page_size..])
  }
}

// Copies one of a file's pages to a frame, and leaves the file as it is.
pub fn Disk.copy_to(edit self, file: File, number: Size, edit region: [u8], frame: Size) {
  require number < file.pages
  claim files_kept(old self, self)
  claim page_at(region, frame, @page_size) == (old self).page(file, number)
  claim row.only_changed(old region, region, frame, @page_size)

  at = file.runs.partition_point(run => run.start <= number) - 1
  run = file.runs[at]
  proof place_in_run(file.runs, at, number)
  row.copy_page(edit region, frame, @slabs[run.slab], run.first + number - run.start, @page_size)
  @traffic.pages_read += 1
}

// Lets later writes reuse a file's space.
pub fn Disk.delete(edit self, take file: File) {
  proved require @holds(file)
  claim was_deleted(old self, self, file)

  @pages_stored -= file.pages
  if not file.runs.is_empty() { @vacant.push(take file.runs) }
}

// Returns room for at least one page, and for no more than are wanted.
fn Disk.allocate(edit self, wanted: Int) -> Run {
  claim result.count <= wanted
  claim was_taken(old self, self, result)

  if @next.count == 0 { @next = @reuse() else @add_slab() }

  run = Run { ..@next, count: u16(min(wanted, @next.count)) }
  @next.first += run.count
  @next.count -= run.count
  run
}

fn Disk.reuse(edit self) -> Run? {
  claim if result is some(run) { was_taken(old self, self, run) } else { identical(self, old self) }

  edit runs = @vacant.last() else return none
  run = runs.pop() else panic("no vacant list is empty")

  // The rest may stay under later lists for good, so give back the spare memory as it halves.
  if runs.size >= min_runs_to_shrink and runs.size.is_power_of_two() { runs.shrink_to_fit() }
  if runs.is_empty() { @vacant.pop() }
  run
}

fn Disk.add_slab(edit self) -> Run {
  claim was_taken(old self, self, result)

  size = min(2 * (@slabs.last()?.size else 0), max_slab_size)
  count = u16((size / @page_size).clamp(1, u16.max_value()))
  var slab = List.filled(count * @page_size, u8(0))

  // The system only finds memory for a page when it's first written to. That can take longer than
  // appending the records did, so have every core do some of it now.
  if slab.size > 2 * huge_page_size {
    slab.parallel_chunks(huge_page_size, (_, edit part) => {
      for at in 0..part.size by os_page_size { part[at] = 0 }
    })
  }

  @slabs.push(slab)
  Run { slab: u32(@slabs.size - 1), first: 0, count }
}

fn Disk.prefetch(self, run: Run) {
  cache.prefetch(@slabs[run.slab], run.first * @page_size, min(run.count * @page_size, bytes_ahead))
}

// The rest is only for the proofs.

// Room for one page in a slab.
pub spec data Place { slab: Int, page: Int }

spec fn Run.place(self, index: Int) -> Place { Place { slab: @slab, page: @first + index } }

spec fn Run.has(self, place: Place) -> Bool {
  place.slab == @slab and @first <= place.page < @first + @count
}

spec fn page_total(runs: [Run]) -> Int { runs.sum(run => Int(run.count)) }

spec fn uses_in(runs: [Run], place: Place) -> Int { runs.count(run => run.has(place)) }

spec fn place_in(runs: [Run], number: Int) -> Place {
  claim if 0 <= number < page_total(runs) {
    uses_in(runs, result) > 0 and 0 <= result.page < 1 << 17
  }

  last = runs.last() else return Place { slab: 0, page: 0 }
  earlier = runs[..runs.size - 1]
  start = page_total(earlier)
  if number >= start { last.place(number - start) } else { place_in(earlier, number) }
}

// Where one of a file's pages is.
pub spec fn File.place(self, number: Int) -> Place {
  opaque

  claim if 0 <= number < @pages { @uses(result) > 0 }

  place_in(@runs, number)
}

// How many of a file's runs have a place.
pub spec fn File.uses(self, place: Place) -> Int {
  opaque

  claim result >= 0

  uses_in(@runs, place)
}

// How many runs of files may have a place: 1 if it exists, less 1 for each time that it's vacant.
pub spec fn Disk.owners(self, place: Place) -> Int {
  Int(exists(@slabs, place, @page_size)) - vacancies(@next, @vacant, place)
}

spec fn exists(slabs: [List<u8>], place: Place, page_size: Int) -> Bool {
  0 <= place.slab < slabs.size and 0 <= place.page < capacity(slabs[place.slab].size, page_size)
}

spec fn capacity(slab_size: Int, page_size: Int) -> Int {
  opaque

  claim result <= max(slab_size, 0)

  if page_size > 0 and slab_size > 0 { slab_size / page_size } else { 0 }
}

spec fn vacancies(next: Run, vacant: [List<Run>], place: Place) -> Int {
  opaque

  claim result >= 0

  Int(next.has(place)) + vacant.sum(runs => uses_in(runs, place))
}

pub spec fn Disk.bytes_at(self, place: Place) -> [u8] {
  if 0 <= place.slab < @slabs.size {
    page_at(@slabs[place.slab], place.page, @page_size)
  } else {
    []
  }
}

pub spec fn Disk.page(self, file: File, number: Int) -> [u8] { @bytes_at(file.place(number)) }

// The file's runs exist, don't overlap, and aren't vacant.
pub spec fn Disk.holds(self, file: File) -> Bool {
  every place: Place { file.uses(place) <= @owners(place) }
}

// No page that was in use has changed.
pub spec fn pages_kept(before: Disk, after: Disk) -> Bool {
  after.page_size == before.page_size and every place: Place {
    if before.owners(place) > 0 { after.bytes_at(place) == before.bytes_at(place) }
  }
}

pub spec fn files_kept(before: Disk, after: Disk) -> Bool {
  pages_kept(before, after)
    and after.pages_stored == before.pages_stored
    and every place: Place { after.owners(place) == before.owners(place) }
}

spec fn was_taken(before: Disk, after: Disk, run: Run) -> Bool {
  pages_kept(before, after) and after.pages_stored == before.pages_stored and every place: Place {
    after.owners(place) == before.owners(place) + Int(run.has(place))
  }
}

// The file has gained copies of those frames, in space that no file had.
pub spec fn was_appended(
  before: Disk,
  shorter: File,
  after: Disk,
  file: File,
  region: [u8],
  frames: [Size],
) -> Bool {
  pages_kept(before, after)
    and file.pages == shorter.pages + frames.size
    and after.pages_stored == before.pages_stored + frames.size
    and (every place: Place {
      after.owners(place) - before.owners(place) == file.uses(place) - shorter.uses(place)
        and file.uses(place) >= shorter.uses(place)
    })
    and (every number in 0..shorter.pages { file.place(number) == shorter.place(number) })
    and (every number in shorter.pages..file.pages {
      after.page(file, number) == page_at(region, frames[number - shorter.pages], after.page_size)
    })
}

// The file's space is vacant, and no other.
pub spec fn was_deleted(before: Disk, after: Disk, file: File) -> Bool {
  pages_kept(before, after)
    and after.pages_stored == before.pages_stored - file.pages
    and every place: Place {
      after.owners(place) == before.owners(place) - file.uses(place)
    }
}

// The file's first `count` pages are in their frames, and only the listed frames have changed.
pub spec fn was_loaded(
  disk: Disk,
  file: File,
  before: [u8],
  after: [u8],
  frames: [Size],
  count: Int,
) -> Bool {
  0 <= count <= frames.size
    and (every number in 0..count {
      page_at(after, frames[number], disk.page_size) == disk.page(file, number)
    })
    and (every other: Size {
      frames.has(other)
        or page_at(after, other, disk.page_size) == page_at(before, other, disk.page_size)
    })
}

proof fn place_in_run(runs: [Run], at: Int, number: Int) {
  require 0 <= at < runs.size, 0 <= number - page_total(runs[..at]) < runs[at].count
  decreases runs.size
  claim number < page_total(runs)
  claim place_in(runs, number) == runs[at].place(number - page_total(runs[..at]))

  if at < runs.size - 1 { place_in_run(runs[..runs.size - 1], at, number) }
}
