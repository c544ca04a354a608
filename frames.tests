test "frames keep their order, however many there are" {
  var frames = Frames.empty(), plain = List<Size>()
  for frame in reverse 0..3 * max_few {
    frames.push(frame)
    plain.push(frame)
    expect frames.items() == plain and frames.size() == plain.size
  }

  expect Frames.of(plain).items() == plain
}
