// Takes a census a household at a time, returns it in the suggested order, checks every record and
// link, and prints the times. With no arguments it runs three loads of 50 million records. To run
// one, give its records, districts, page size and region size.
import spillway { Pool, Record, Ref, Step }
import ./bench { Dice, Load, Mismatch }

const head_size = 64

// Sums up records, in any order.
data Tally { records: Int = 0, sum: u64 = 0 }

fn Tally.add(edit self, district: Int, household: u64, size: Int) {
  @records += 1
  @sum +%= household *% (u64.wrap(district) +% 1) +% u64.wrap(size)
}

// Half of the households live anywhere, 30% in a fifth of the districts, and 20% in a fortieth. So
// a district has a half, twice or ten times the mean.
const spreads = [1, 1, 1, 1, 1, 5, 5, 5, 40, 40]

fn draw_district(edit dice: Dice, districts: Int) -> Int {
  spread = spreads[dice.below(spreads.size)]
  dice.below(max(districts / spread, 1)) * spread
}

// Every payload starts with its household's number, and ends with its own size.
fn fill(edit pool: Pool, districts: Int, records: Int) -> Tally {
  var tally = Tally {}, dice = Dice {}, payload = [u8('.'); head_size], household = u64(0)
  while tally.records < records {
    district = draw_district(edit dice, districts)
    household += 1
    payload.store_le64(0, household)
    payload[head_size - 1] = head_size
    head = pool.append(district, payload)
    tally.add(district, household, head_size)

    for _ in 0..min(dice.below(6), records - tally.records) {
      size = 20 + dice.below(21)
      payload[size - 1] = u8(size)
      _ = pool.append(district, payload[..size], [head])
      tally.add(district, household, size)
    }
  }

  tally
}

fn household_of(record: Record, district: Int) -> u64 {
  payload = record.payload
  if Int(payload[payload.size - 1]) != payload.size { fail Mismatch { district } }
  payload.load_le64(0)
}

fn check_head(head: Record, household: u64, district: Int) {
  if household_of(head, district) != household or head.payload.size != head_size {
    fail Mismatch { district }
  }
}

fn first_link(record: Record) -> Ref? { record.link(0) }

// A district's households come in order. Each member follows its head, and links to it.
fn check_district(edit pool: Pool, step: Step, edit tally: Tally) {
  district = bench.district_of(step)
  var latest = u64(0)
  bench.take_step(edit pool, step, first_link, (record, linked) => {
    household = household_of(record, district)
    if record.link_count() > 0 {
      if household != latest { fail Mismatch { district } }
      if linked is some(head) { check_head(head, household, district) }
    } else {
      if household <= latest { fail Mismatch { district } }
      latest = household
    }

    tally.add(district, household, record.payload.size)
  })
}

fn take_census(records: Int, districts: Int, page_size: Int, region_size: Int = 64 << 20) {
  name = "{districts.with_commas()} districts"
  load = Load { name, records, districts, page_size, page_count: region_size / page_size }
  var returned = Tally {}
  appended = bench.run(
    load,
    (edit pool) => fill(edit pool, districts, records),
    (edit pool, step, _) => check_district(edit pool, step, edit returned),
  )

  if returned != appended {
    panic("the records that came back aren't those that went in")
  }
}

fn main() {
  match Env.args().map(arg => arg.to_int() else panic("the arguments are numbers")) {
    [] => {
      take_census(records: 50_000_000, districts: 3000, page_size: 4096)
      take_census(records: 50_000_000, districts: 80_000, page_size: 512)
      take_census(records: 50_000_000, districts: 50, page_size: 4096)
    }
    [records, districts, page_size, region] => take_census(records, districts, page_size, region)
    else => panic("there are four arguments, or none")
  }
}
