// A simulated disk. It stores files of whole pages, never fails, and grows as needed.
//
// Pages are copied to and from a caller's `region`, which is a row of frames that each hold one.

import ./cache

pub data Traffic { pages_written: Int = 0, pages_read: Int = 0 }

// The disk grows a slab at a time. The slabs double up to this size, so a small disk stays small.
const max_slab_size = 32 << 20
const os_page_size = 4096
const huge_page_size = 2 << 20

// A reload fetches this many runs ahead. Only the start of a run is fetched, since the processor
// carries on from there.
const runs_ahead = 6
const bytes_ahead = 1024

// Pages that are next to each other in a slab.
type Run { slab: u32, first: u16, count: u16 }

pub type File { runs: List<Run> = [], pub readonly pages: Size = 0 }

pub fn File.empty() -> File { File {} }

// Starts fetching what the next append to a file will change.
pub fn File.prefetch_end(self) { @runs.prefetch(@runs.size) }

pub type Disk {
  page_size: Size,
  slabs: List<List<u8>>,
  // Where the next pages go.
  next: Run,
  // The runs of deleted files. None of the lists is empty.
  vacant: List<List<Run>>,
  pub readonly pages_stored: Int,
  pub readonly traffic: Traffic,
}

pub fn Disk.new(page_size: Size) -> Disk {
  require page_size > 0

  next = Run { slab: 0, first: 0, count: 0 }
  Disk { page_size, slabs: [], next, vacant: [], pages_stored: 0, traffic: Traffic {} }
}

// Copies pages to the end of a file.
pub fn Disk.append(edit self, edit file: File, region: [u8], frames: [Size]) {
  require frames.all(frame => (frame + 1) * @page_size <= region.size)

  var done = 0
  while done < frames.size {
    run = @allocate(frames.size - done)
    file.runs.push(run)
    edit slab = @slabs[run.slab]
    for index, frame in frames[done..done + run.count] {
      // The pager has already fetched small pages.
      if @page_size > bytes_ahead and frames.get(done + index + 1) is some(next) {
        cache.prefetch(region, next * @page_size, min(@page_size, os_page_size))
      }

      slab.chunk(run.first + index, @page_size).copy_from(region.chunk(frame, @page_size))
    }

    done += run.count
  }

  file.pages += frames.size
  @pages_stored += frames.size
  @traffic.pages_written += frames.size
}

// Copies all of a file's pages, and deletes it.
pub fn Disk.move_to(edit self, take file: File, edit region: [u8], frames: [Size]) {
  require frames.size == file.pages

  var done = 0
  for number, run in file.runs {
    if file.runs.get(number + runs_ahead) is some(later) { @prefetch(later) }
    slab = @slabs[run.slab]
    for index, frame in frames[done..done + run.count] {
      region.chunk(frame, @page_size).copy_from(slab.chunk(run.first + index, @page_size))
    }

    done += run.count
  }

  @traffic.pages_read += frames.size
  @delete(file)
}

// Copies each of a file's pages from `first` on to `window`, and gives it to `visit`. That also
// gets the bytes that will probably be copied next, only so that it can prefetch them.
pub fn Disk.scan<E>(
  edit self,
  file: File,
  first: Size,
  edit window: [u8],
  visit: fn([u8], [u8]) fails E,
) fails E {
  var done = 0
  for run in file.runs {
    for index in max(first - done, 0)..run.count {
      (slab, start) = (@slabs[run.slab][..], (run.first + index) * @page_size)
      window.copy_from(slab[start..start + @page_size])
      @traffic.pages_read += 1
      visit(window, slab[start + @page_size..])
    }

    done += run.count
  }
}

// Lets later writes reuse a file's space.
pub fn Disk.delete(edit self, take file: File) {
  @pages_stored -= file.pages
  if not file.runs.is_empty() { @vacant.push(take file.runs) }
}

// Returns room for at least one page, and for no more than are wanted.
fn Disk.allocate(edit self, wanted: Int) -> Run {
  if @next.count == 0 { @next = @reuse() else @add_slab() }

  run = Run { ..@next, count: u16(min(wanted, @next.count)) }
  @next.first += run.count
  @next.count -= run.count
  run
}

fn Disk.reuse(edit self) -> Run? {
  edit runs = @vacant.last() else return none
  run = runs.pop()
  if runs.is_empty() { @vacant.pop() }
  run
}

fn Disk.add_slab(edit self) -> Run {
  size = min(2 * (@slabs.last()?.size else 0), max_slab_size)
  count = u16((size / @page_size).clamp(1, u16.max_value()))
  var slab = List.filled(count * @page_size, u8(0))

  // The system only finds memory for a page when it's first written to. That can take longer than
  // appending the records did, so have every core do some of it now.
  if slab.size > 2 * huge_page_size {
    slab.parallel_chunks(huge_page_size, (_, edit part) => {
      for at in 0..part.size by os_page_size { part[at] = 0 }
    })
  }

  @slabs.push(slab)
  Run { slab: u32(@slabs.size - 1), first: 0, count }
}

fn Disk.prefetch(self, run: Run) {
  cache.prefetch(@slabs[run.slab], run.first * @page_size, min(run.count * @page_size, bytes_ahead))
}
