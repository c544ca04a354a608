// Shares the region's frames among the partitions. A frame is a place in the region that holds one
// page. This module knows nothing of what a page holds.

pub type Pager { page_size: Size, region: List<u8>, free_frames: List<Size>, arenas: List<Arena> }

// One partition's pages, in order.
type Arena { frames: List<Size> = [] }

// A call needed more pages than could be freed for it.
pub data NoRoom { needed: Int, available: Int }

NoRoom is Shown {
  fn text(self) -> Text {
    "needed {@needed.with_noun("page", "pages")} of memory, but could only free {@available}"
  }
}

pub fn Pager.new(page_size: Size, frame_count: Size, partition_count: Size) -> Pager {
  Pager {
    page_size,
    region: List.filled(frame_count * page_size, u8(0)),
    free_frames: List.filled_by(frame_count, index => frame_count - 1 - index),
    arenas: List.filled(partition_count, Arena {}),
  }
}

pub fn Pager.free_pages(self) -> Size { @free_frames.size }

pub fn Pager.page_count(self, partition: Size) -> Int { @arenas[partition].frames.size }

// Returns the frame that holds a page of a partition.
pub fn Pager.frame_of(self, partition: Size, page: Size) -> Size { @arenas[partition].frames[page] }

pub fn Pager.bytes(self, frame: Size) -> edit [u8] { @region.chunk(frame, @page_size) }

// Adds a page to the end of a partition, and returns its frame. The page isn't cleared.
pub fn Pager.add_page(edit self, partition: Size) -> Size fails NoRoom {
  frame = @free_frames.pop() else fail NoRoom { needed: 1, available: 0 }
  @arenas[partition].frames.push(frame)
  frame
}

// Gives up all of a partition's pages.
pub fn Pager.release(edit self, partition: Size) {
  arena = replace(edit @arenas[partition], Arena {})
  @free_frames.extend(arena.frames)
}
