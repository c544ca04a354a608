// A list of frames that holds its first few itself. With many partitions, most have only a few
// pages in memory, and a List would cost each an allocation, and each new page a cache miss.

const max_few = 4

type Few { size: u8, items: [Size; max_few] } where size <= max_few
type Storage = few(Few) | many(List<Size>)

pub type Frames { storage: Storage }

pub fn Frames.empty() -> Frames {
  Frames { storage: :few(Few { size: 0, items: [0; max_few] }) }
}

pub fn Frames.of(take items: List<Size>) -> Frames { Frames { storage: :many(items) } }

pub fn Frames.items(self) -> [Size] {
  match @storage {
    :few(few) => few.items[..few.size]
    :many(items) => items[..]
  }
}

pub fn Frames.size(self) -> Size { @items().size }

pub fn Frames.push(edit self, frame: Size) {
  claim @items() == (old self).items() + [frame]

  match edit @storage {
    :few(few) if few.size < max_few => {
      few.items[few.size] = frame
      few.size += 1
    }
    :few(few) => {
      var items = List<Size>()
      items.reserve(4 * max_few)
      items.extend(few.items)
      items.push(frame)
      @storage = :many(items)
    }
    :many(items) => items.push(frame)
  }
}
