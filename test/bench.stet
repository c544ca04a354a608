// What the timing scripts share. It has no main, so it isn't a script itself.
import spillway { Pool, Record, Ref, Step }

pub data Load { name: Text, records: Int, districts: Int, page_size: Int, page_count: Int }

// A record didn't come back as it was appended.
pub data Mismatch { district: Int, position: Int? = none }

// A small generator, so that the times are mostly the pool's.
pub data Dice { state: u64 = 1 }

pub inline fn Dice.below(edit self, limit: Int) -> Int {
  @state = @state *% 6364136223846793005 +% 1442695040888963407
  Int(@state.mul_high(u64(limit)))
}

pub fn district_of(step: Step) -> Size {
  match step {
    :finish(district) | :walk(district) | :drain(district) => district
  }
}

pub fn link_or_self(record: Record) -> Ref? { record.link(0) else record.ref }

// Takes a step, and gives `check` each record, along with any other that `follow` asks for. A drain
// can't get that one, so it checks that each link is to the latest record that has none, which is
// the head of its household.
pub inline fn take_step(
  edit pool: Pool,
  step: Step,
  follow: fn(Record) -> Ref?,
  check: fn(Record, Record?) fails Mismatch,
) {
  match step {
    :finish(district) => pool.finish(district, (record, loaded) => {
      if follow(record) is some(ref) { check(record, loaded.get(ref)) } else { check(record, none) }
    })
    :walk(district) => pool.walk(district, pages: 2, (edit walk) => {
      if follow(walk.record()) is some(ref) {
        walk.fetch(ref)
        check(walk.record(), walk.fetched())
      } else {
        check(walk.record(), none)
      }
    })
    :drain(district) => {
      var head: Ref? = none
      pool.drain(district, record => {
        if record.link(0) is none { head = record.ref }
        if head != link_or_self(record) { fail Mismatch { district } }
        check(record, none)
      })
    }
  }
}

pub fn expect_empty(pool: Pool, page_count: Int) {
  if pool.free_pages() != page_count or pool.pages_on_disk() != 0 { panic("a page was lost") }
}

// Fills a pool, has `check` take each step of the suggested order, and prints the times. `fill`
// returns its own account of what it appended, which `check` and then the caller are given.
pub fn run<Appended: Owned, E>(
  load: Load,
  fill: fn(edit Pool) -> Appended fails E,
  check: fn(edit Pool, Step, Appended) fails E,
) -> Appended {
  start = Clock.monotonic()
  var pool = Pool(load.page_size, load.page_count, load.districts, id: 1)
  appended = fill(edit pool)
  filled = Clock.monotonic()

  steps = pool.finishing_order()
  for step in steps { check(edit pool, step, appended) }
  finished = Clock.monotonic()
  expect_empty(pool, load.page_count)

  // The times go to the log, so that two builds' outputs can be compared.
  traffic = pool.traffic()
  Console.print(
    "{load.name}: {traffic.pages_written.with_commas()} pages written, "
      + "{traffic.pages_read.with_commas()} read, {steps.count(step => step is :walk(_))} walked, "
      + "{steps.count(step => step is :drain(_))} drained"
  )
  Log.line("appended in {(filled - start).ms()} ms, finished in {(finished - filled).ms()} ms")
  appended
}
