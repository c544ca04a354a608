// Takes a census a household at a time, returns it in the suggested order, checks every record and
// link, and prints the times. With no arguments it runs three loads of 50 million records. To run
// one, give its records, districts, page size and region size.
import spillway { Pool, Record, Ref }

const region_size = 64 << 20
const head_size = 64

data Load { records: Int, districts: Int, page_size: Int, region_size: Int = region_size }

const loads = [
  Load { records: 50_000_000, districts: 3000, page_size: 4096 },
  Load { records: 50_000_000, districts: 80_000, page_size: 512 },
  Load { records: 50_000_000, districts: 50, page_size: 4096 },
]

data Mismatch { district: Int }

// Sums up records, in any order.
data Tally { records: Int = 0, sum: u64 = 0 }

fn Tally.add(edit self, district: Int, household: u64, size: Int) {
  @records += 1
  @sum +%= household *% (u64.wrap(district) +% 1) +% u64.wrap(size)
}

// A small generator, so that the times are mostly the pool's.
data Dice { state: u64 = 1 }

fn Dice.below(edit self, limit: Int) -> Int {
  @state = @state *% 6364136223846793005 +% 1442695040888963407
  Int(@state.mul_high(u64(limit)))
}

// Half of the households live anywhere, 30% in a fifth of the districts, and 20% in a fortieth. So
// a district has a half, twice or ten times the mean.
const spreads = [1, 1, 1, 1, 1, 5, 5, 5, 40, 40]

fn Dice.district(edit self, districts: Int) -> Int {
  spread = spreads[@below(spreads.size)]
  @below(max(districts / spread, 1)) * spread
}

// Every payload starts with its household's number, and ends with its own size.
fn fill(edit pool: Pool, load: Load) -> Tally {
  var tally = Tally {}, dice = Dice {}, payload = [u8('.'); head_size], household = u64(0)
  while tally.records < load.records {
    district = dice.district(load.districts)
    household += 1
    payload.store_le64(0, household)
    payload[head_size - 1] = head_size
    head = pool.append(district, payload)
    tally.add(district, household, head_size)

    for _ in 0..min(dice.below(6), load.records - tally.records) {
      size = 20 + dice.below(21)
      payload[size - 1] = u8(size)
      _ = pool.append(district, payload[..size], [head])
      tally.add(district, household, size)
    }
  }

  tally
}

fn household_of(record: Record, district: Int) -> u64 {
  payload = record.payload
  if Int(payload[payload.size - 1]) != payload.size { fail Mismatch { district } }
  payload.load_le64(0)
}

fn check_head(head: Record, household: u64, district: Int) {
  if household_of(head, district) != household or head.payload.size != head_size {
    fail Mismatch { district }
  }
}

fn check_finish(edit pool: Pool, district: Int, edit tally: Tally) {
  var latest = u64(0)
  pool.finish(district, (record, loaded) => {
    household = household_of(record, district)
    if record.link(0) is some(link) {
      if household != latest { fail Mismatch { district } }
      check_head(loaded.get(link), household, district)
    } else {
      if household <= latest { fail Mismatch { district } }
      latest = household
    }

    tally.add(district, household, record.payload.size)
  })
}

fn check_walk(edit pool: Pool, district: Int, edit tally: Tally) {
  var latest = u64(0)
  pool.walk(district, pages: 2, (edit walk) => {
    household = household_of(walk.record(), district)
    if walk.record().link(0) is some(link) {
      if household != latest { fail Mismatch { district } }
      walk.fetch(link)
      check_head(walk.fetched(), household, district)
    } else {
      if household <= latest { fail Mismatch { district } }
      latest = household
    }

    tally.add(district, household, walk.record().payload.size)
  })
}

fn check_drain(edit pool: Pool, district: Int, edit tally: Tally) {
  var latest = u64(0), head: Ref? = none
  pool.drain(district, record => {
    household = household_of(record, district)
    if record.link(0) is some(link) {
      if household != latest or head != link { fail Mismatch { district } }
    } else {
      if household <= latest { fail Mismatch { district } }
      (latest, head) = (household, record.ref)
    }

    tally.add(district, household, record.payload.size)
  })
}

fn run(load: Load) {
  start = Clock.monotonic()
  page_count = load.region_size / load.page_size
  var pool = Pool(load.page_size, page_count, load.districts, id: 1)
  var returned = Tally {}
  var walks = 0, drains = 0
  appended = fill(edit pool, load)
  filled = Clock.monotonic()

  for step in pool.finishing_order() {
    match step {
      :finish(district) => check_finish(edit pool, district, edit returned)
      :walk(district) => check_walk(edit pool, district, edit returned)
      :drain(district) => check_drain(edit pool, district, edit returned)
    }

    walks += Int(step is :walk(_))
    drains += Int(step is :drain(_))
  }

  finished = Clock.monotonic()
  if returned != appended {
    panic("the records that came back aren't those that went in")
  }

  if pool.free_pages() != page_count or pool.pages_on_disk() != 0 { panic("a page was lost") }

  // The times go to the log, so that two builds' outputs can be compared.
  traffic = pool.traffic()
  Console.print(
    "{load.districts.with_commas()} districts: {traffic.pages_written.with_commas()} pages "
      + "written, {traffic.pages_read.with_commas()} read, {walks} walked, {drains} drained"
  )
  Log.line("appended in {(filled - start).ms()} ms, finished in {(finished - filled).ms()} ms")
}

fn main() {
  match Env.args().map(arg => arg.to_int() else panic("the arguments are numbers")) {
    [] => for load in loads { run(load) }
    [records, districts, page_size, region] =>
      run(Load { records, districts, page_size, region_size: region })
    else => panic("there are four arguments, or none")
  }
}
