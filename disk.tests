fn Disk.take_contents(edit self, take file: File) -> List<u8> {
  var region = List.filled(file.pages * @page_size, u8(0))
  @move_to(file, edit region, List.filled_by(file.pages, frame => frame))
  region
}

test "a deleted file's space is reused, and the others keep their pages" {
  var disk = Disk(3), first = File {}, second = File {}, third = File {}
  disk.append(edit first, "one", [0])
  disk.append(edit second, "tentwo", [1, 0])
  place = first.runs[0]
  disk.delete(first)
  expect disk.pages_stored == 2
  disk.append(edit third, "six", [0])
  expect third.runs == [place]

  expect disk.take_contents(third) == "six"
  expect disk.take_contents(second) == "twoten"
  expect disk.traffic == Traffic { pages_written: 4, pages_read: 3 }
}

type Name = Int where 0 <= it < 3
type Frame = Size where it < 5
type Change = append(Name, List<Frame>) | delete(Name)

test "files hold what was appended, however their space is reused" (changes: List<Change>) {
  region = "aAbBcCdDeE".bytes
  var disk = Disk(2), files = List.filled(3, File {}), plain = List.filled(3, List<u8>())
  for change in changes {
    match change {
      :append(name, frames) => {
        disk.append(edit files[name], region, frames.map(frame => Size(frame)))
        for frame in frames { plain[name].extend(region.chunk(frame, 2)) }
      }
      :delete(name) => {
        disk.delete(replace(edit files[name], File {}))
        plain[name].clear()
      }
    }
  }

  expect disk.pages_stored * 2 == plain.sum(bytes => bytes.size)
  for name, file in files {
    for first in 0..=min(file.pages, 8) {
      var window = [u8(0); 2], scanned = List<u8>()
      disk.scan(file, first, edit window, (_, page, _) => scanned.extend(page))
      expect scanned == plain[name][first * 2..]
    }

    for number in reverse 0..file.pages {
      var frames = [u8('.'); 6]
      disk.copy_to(file, number, edit frames, 1)
      expect frames[..] == concat(["..", plain[name].chunk(number, 2), ".."])
    }

    expect disk.take_contents(file) == plain[name]
  }
}

test "one write can be longer than the longest run" {
  region = List.filled_by(200_000, at => u8(at % 251))
  var disk = Disk(1), file = File {}
  disk.append(edit file, region, List.filled_by(region.size, frame => frame))
  expect disk.take_contents(file) == region
}
