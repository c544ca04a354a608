// Checks that a pool that doesn't fit stops at once as out of memory, whatever its page size.
//
// It's a script because a test charges CPU time for each byte of a region, even one that's refused.
import spillway { Pool }
import tasks

// That's far too little time to fill the memory.
const limits = tasks.Limits { cpu: :total(100ms), memory: 8 << 30 }

fn expect_out_of_memory(page_size: Int, page_count: Int) {
  tasks.isolated(limits, f: () => _ = Pool(page_size, page_count, 1, id: 1)) catch report {
    if report.reason == :memory { return }
    panic("a pool wasn't refused at once")
  }

  panic("a pool that doesn't fit was made")
}

fn main() {
  for page_size in [12, 13, 64, 512, 4096, 65_536, 4 << 20, 0xffff_ffff] {
    // Each page also takes 8 bytes in the list of free ones.
    var page_count = limits.memory / (page_size + 8) + 1
    while page_count <= 1 << 56 {
      expect_out_of_memory(page_size, page_count)
      page_count *= 16
    }
  }
}
