// Checks that a call's work doesn't grow with the pages that it leaves alone. A test counts CPU
// time in steps, so these limits don't depend on the machine.
import spillway { NoRoom, Pool, Ref }
import tasks
import ./helpers { Stop }

// A page of this size holds one record of four bytes.
const tiny_page = 16

const linear_time = tasks.Limits { cpu: :total(200ms) }

test "a partition can be pinned around each of its appends, however large it grows" {
  tasks.isolated(limits: linear_time, () => {
    var pool = Pool(tiny_page, 100_000, 1, id: 1)
    for _ in 0..100_000 {
      pool.pin(0)
      _ = pool.append(0, "Ames")
      pool.unpin(0)
    }

    expect pool.free_pages() == 0 and pool.pages_on_disk() == 0
  })
}

test "a partition on disk can be drained a record at a time" {
  tasks.isolated(limits: linear_time, () => {
    var pool = Pool(tiny_page, 1, 1, id: 1)
    for _ in 0..40_000 { _ = pool.append(0, "Ames") }
    for _ in 1..40_000 {
      var taken = 0
      expect pool.drain(0, _ => take_one(edit taken)) fails Stop {}
    }

    var left = 0
    pool.drain(0, _ => left += 1)
    expect left == 1
  })
}

// Where partition 0's pages are. It has more than the calls below can read or add.
type Shape = in_memory | pinned | among_many | on_disk

const many_pages = 60_000
const many_calls = 20_000

// Returns the pool, and partition 0's last record. Partition 1 is empty.
fn large_pool(shape: Shape) -> (Pool, Ref) {
  others = if shape == :among_many { many_pages } else { 0 }
  page_count = if shape == :on_disk { 1 } else { others + many_pages + many_calls }
  var pool = Pool(tiny_page, page_count, 2 + others, id: 1)
  for other in 2..2 + others { _ = pool.append(other, "Judd") }
  for _ in 1..many_pages { _ = pool.append(0, "Ames") }
  last = pool.append(0, "Byrd")
  if shape == :pinned { pool.pin(0) }
  (pool, last)
}

// Every call but `finishing_order`, which has to list each partition.
type Call = append | get | pin_and_unpin | finish_one | walk_one | drain_one | reopen | ask

fn take_one(edit taken: Int) {
  if taken == 1 { fail Stop {} }
  taken += 1
}

fn make_call(edit pool: Pool, call: Call, last: Ref) {
  var taken = 0
  match call {
    :append => _ = pool.append(0, "Cole")
    :get => expect pool.get(last).payload == "Byrd"
    :pin_and_unpin => {
      pool.pin(0)
      pool.unpin(0)
    }
    :finish_one => {
      pool.finish(0, (_, _) => take_one(edit taken)) catch Stop {} { return }
      panic("the visitor stops it")
    }
    :walk_one => {
      pool.walk(0, many_pages, (edit _) => take_one(edit taken)) catch Stop {} { return }
      panic("the visitor stops it")
    }
    :drain_one => expect pool.drain(0, _ => take_one(edit taken)) fails Stop {}
    :reopen => {
      pool.drain(1, _ => {})
      pool.reopen(1)
    }
    :ask =>
      _ = (pool.usage(0), pool.victim(), pool.free_pages(), pool.pages_on_disk(), pool.traffic())
  }
}

test "a call that touches a few pages is quick, however many others there are" {
  (shape, call) = (each(Shape.all), each(Call.all))
  tasks.isolated(limits: linear_time, () => {
    var (pool, last) = large_pool(shape)
    is_refused = shape == :on_disk and call is :pin_and_unpin | :finish_one | :walk_one
    for _ in 0..many_calls {
      if is_refused {
        expect make_call(edit pool, call, last) fails NoRoom { .. }
      } else {
        make_call(edit pool, call, last)
      }
    }
  })
}

// Partition 0 went to disk a page at a time, and `free` pages are free. Also returns its Refs.
fn spilled_pool(free: Int) -> (Pool, List<Ref>) {
  var pool = Pool(tiny_page, free + 1, 2, id: 1)
  pool.pin(1)
  for _ in 0..free { _ = pool.append(1, "Judd") }
  refs = List.filled_by(many_pages, _ => pool.append(0, "Ames"))
  pool.drain(1, _ => {})
  (pool, refs)
}

test "a walk is quick to start, however many pages it borrows or has on disk" {
  tasks.isolated(limits: linear_time, () => {
    var (pool, _) = spilled_pool(free: many_pages)
    for _ in 0..many_calls {
      var taken = 0
      expect pool.walk(0, many_pages, (edit _) => take_one(edit taken)) fails Stop {}
    }

    expect pool.traffic().pages_read == 2 * many_calls
  })
}

test "a visit and a fetch are quick, however many copies there are" {
  pages = each(2, many_pages / 2, many_pages)
  tasks.isolated(limits: linear_time, () => {
    var (pool, refs) = spilled_pool(free: pages)
    var visits = 0
    pool.walk(0, pages, (edit walk) => {
      walk.fetch(refs[visits * 7919 % many_pages])
      visits += 1
    })

    expect visits == many_pages
  })
}
