import system { FakeLog, FakeStdout }

test "each district's report is the same as with memory to spare" {
  var tight = FakeStdout.new(), roomy = FakeStdout.new()
  code = with Console = edit tight, Log = FakeLog.new() { main() }
  printed = tight.out.utf8_lossy()
  expect code == 0 and printed.count("(walked)") == 1

  var pool = Pool(512, 200, districts.size, id: 1)
  take_census(edit pool)
  with Console = edit roomy {
    for district in 0..districts.size { report_with_links(edit pool, district) }
  }

  expect pool.traffic().pages_written == 0
  for line in roomy.out.utf8_lossy().lines() { expect printed.contains(line) }
}
