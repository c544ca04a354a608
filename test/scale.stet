// Runs census-sized loads through a pool, checks every record and link, and prints the times. An
// argument sets the number of records in each load.
import spillway { Pool, Record, Ref }

const payload_size = 32

data Load { name: Str, page_size: Int, page_count: Int, districts: Int }

const loads = [
  Load { name: "3,000 districts", page_size: 4096, page_count: 16_384, districts: 3000 },
  Load { name: "a page each", page_size: 512, page_count: 100_000, districts: 100_000 },
  Load { name: "one district", page_size: 65_536, page_count: 16, districts: 1 },
]

data Mismatch { district: Int, position: Int }

// What has been appended to a district.
data Filed { count: Int = 0, head: Ref? = none }

// Scatters the records among the districts. Each holds its district and its position there. Every
// fourth is the head of a household, and the next three link to it.
fn fill(edit pool: Pool, districts: Int, records: Int) -> List<Filed> {
  var filed = List.filled(districts, Filed {}), payload = [u8(0); payload_size], state = u64(1)
  for _ in 0..records {
    state = state *% 6364136223846793005 +% 1442695040888963407
    district = Int(state.mul_high(u64(districts)))
    edit entry = filed[district]
    payload.store_le64(0, u64(district))
    payload.store_le64(payload_size - 8, u64(entry.count))

    if entry.count % 4 > 0 and entry.head is some(head) {
      _ = pool.append(district, payload, [head])
    } else {
      entry.head = pool.append(district, payload)
    }

    entry.count += 1
  }

  filed
}

fn expect_at(record: Record, district: Int, position: Int) {
  found = (record.payload.load_le64(0), record.payload.load_le64(payload_size - 8))
  if found != (u64(district), u64(position)) { fail Mismatch { district, position } }
}

// Returns how many records the district had.
fn check_finish(edit pool: Pool, district: Int) -> Int {
  var position = 0
  pool.finish(district, (record, loaded) => {
    expect_at(record, district, position)
    expect_at(loaded.get(record.link(0) else record.ref), district, position - position % 4)
    position += 1
  })

  position
}

fn check_walk(edit pool: Pool, district: Int) -> Int {
  var position = 0
  pool.walk(district, pages: 2, (edit walk) => {
    walk.fetch(walk.record().link(0) else walk.record().ref)
    expect_at(walk.record(), district, position)
    expect_at(walk.fetched(), district, position - position % 4)
    position += 1
  })

  position
}

fn check_drain(edit pool: Pool, district: Int) -> Int {
  var position = 0, head: Ref? = none
  pool.drain(district, record => {
    expect_at(record, district, position)
    if position % 4 == 0 { head = record.ref }
    if head != (record.link(0) else record.ref) { fail Mismatch { district, position } }
    position += 1
  })

  position
}

fn run(load: Load, records: Int) {
  var pool = Pool(load.page_size, load.page_count, load.districts, id: 1)
  var returned = 0, walks = 0, drains = 0
  start = Clock.monotonic()
  filed = fill(edit pool, load.districts, records)
  filled = Clock.monotonic()

  for step in pool.finishing_order() {
    (district, count) = match step {
      :finish(district) => (district, check_finish(edit pool, district))
      :walk(district) => (district, check_walk(edit pool, district))
      :drain(district) => (district, check_drain(edit pool, district))
    }

    if count != filed[district].count { fail Mismatch { district, position: count } }
    returned += count
    walks += Int(step is :walk(_))
    drains += Int(step is :drain(_))
  }

  finished = Clock.monotonic()
  if returned != records { panic("a district was left out") }
  if pool.free_pages() != load.page_count or pool.pages_on_disk() != 0 { panic("a page was lost") }

  Console.print(
    "{load.name}: appended in {filled - start}, finished in {finished - filled}, "
      + "{pool.traffic().pages_written.with_commas()} pages written, "
      + "{walks} walked, {drains} drained"
  )
}

fn main() {
  records = match Env.args() {
    [] => 5_000_000
    [count] => count.to_int() else panic("the argument is a number of records")
    else => panic("there's at most one argument")
  }

  for load in loads { run(load, records) }
}
