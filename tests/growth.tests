// Checks that a call's work doesn't grow with the pages that it leaves alone. A test counts CPU
// time in steps, so these limits don't depend on the machine.
import spillway { Pool }
import tasks

// A page of this size holds one record of four bytes.
const tiny_page = 16

const linear_time = tasks.Limits { cpu: :total(200ms) }

test "a partition can be pinned around each of its appends, however large it grows" {
  tasks.isolated(limits: linear_time, () => {
    var pool = Pool(tiny_page, 100_000, 1)
    for _ in 0..100_000 {
      pool.pin(0)
      _ = pool.append(0, "Ames")
      pool.unpin(0)
    }

    expect pool.free_pages() == 0 and pool.pages_on_disk() == 0
  })
}
