fn Disk.take_bytes(edit self, take file: File) -> List<u8> {
  var region = List.filled(file.pages * @page_size, u8(0))
  @move_to(file, edit region, List.filled_by(file.pages, frame => frame))
  region
}

test "a deleted file's space is reused, and the others keep their pages" {
  var disk = Disk(3), first = File {}, second = File {}, third = File {}
  disk.append(edit first, "one", [0])
  disk.append(edit second, "tentwo", [1, 0])
  place = first.blocks[0]
  disk.delete(first)
  expect disk.pages_stored == 2
  disk.append(edit third, "six", [0])
  expect third.blocks == [place]

  expect disk.take_bytes(third) == "six"
  expect disk.take_bytes(second) == "twoten"
  expect disk.traffic == Traffic { pages_written: 4, pages_read: 3 }
}

type Name = Int where 0 <= it < 3
type Frame = Size where it < 5
type Change = append(Name, List<Frame>) | delete(Name)

test "files hold what was appended, however their space is reused" (changes: List<Change>) {
  // A block has 256 pages, 3 or 1.
  size = each(2, 200, 512)
  region = List.filled_by(5 * size, at => u8(at % 251))
  var disk = Disk(size), files = List.filled(3, File {}), plain = List.filled(3, List<u8>())
  for change in changes {
    match change {
      :append(name, frames) => {
        disk.append(edit files[name], region, frames.map(frame => Size(frame)))
        for frame in frames { plain[name].extend(region.chunk(frame, size)) }
      }
      :delete(name) => {
        disk.delete(replace(edit files[name], File {}))
        plain[name].clear()
      }
    }
  }

  expect disk.pages_stored * size == plain.sum(bytes => bytes.size)
  for name, file in files {
    for first in 0..=min(file.pages, 8) {
      var window = List.filled(size, u8(0)), scanned = List<u8>()
      disk.scan(file, first, edit window, (_, page, _) => scanned.extend(page))
      expect scanned == plain[name][first * size..]
    }

    for number in reverse 0..file.pages {
      var frames = List.filled(3 * size, u8('.'))
      disk.copy_to(file, number, edit frames, 1)
      expect frames == concat([".".repeat(size), plain[name].chunk(number, size), ".".repeat(size)])
    }

    expect disk.take_bytes(file) == plain[name]
  }
}

test "one write can be longer than the largest slab" {
  region = List.filled_by(200_000, at => u8(at % 251))
  var disk = Disk(1), file = File {}
  disk.append(edit file, region, List.filled_by(region.size, frame => frame))
  expect disk.take_bytes(file) == region
}
