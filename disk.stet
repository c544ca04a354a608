// A simulated disk. It stores whole pages in numbered slots, never fails, and grows as needed.

pub data Traffic { pages_written: Int = 0, pages_read: Int = 0 }

pub type Disk {
  pub readonly page_size: Size,
  slots: List<List<u8>>,
  vacant: List<Size>,
  pub readonly traffic: Traffic,
}

pub fn Disk.new(page_size: Size) -> Disk {
  Disk { page_size, slots: [], vacant: [], traffic: Traffic {} }
}

pub fn Disk.pages_stored(self) -> Int { @slots.size - @vacant.size }

// Copies a page to a slot that isn't in use, and returns that slot.
pub fn Disk.write(edit self, page: [u8]) -> Size {
  require page.size == @page_size

  @traffic.pages_written += 1
  if @vacant.pop() is some(slot) {
    @slots[slot].copy_from(page)
    return slot
  }

  @slots.push(copy page)
  @slots.size - 1
}

pub fn Disk.read(edit self, slot: Size, edit page: [u8]) {
  @traffic.pages_read += 1
  page.copy_from(@slots[slot])
}

// Lets a later write reuse a slot.
pub fn Disk.discard(edit self, slot: Size) { @vacant.push(slot) }

// Reads a slot for the last time.
pub fn Disk.move_to(edit self, slot: Size, edit page: [u8]) {
  @read(slot, edit page)
  @discard(slot)
}
