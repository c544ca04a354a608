// Runs census-sized loads through a pool, checks every record and link, and prints the times. An
// argument sets the number of records in each load.
import spillway { Pool, Record, Ref, Step }
import ./bench { Dice, Load, Mismatch, link_or_self }

const payload_size = 32

// What has been appended to a district.
data Filed { count: Int = 0, head: Ref? = none }

// Scatters the records among the districts. Each holds its district and its position there. Every
// fourth is the head of a household, and the next three link to it.
fn fill(edit pool: Pool, districts: Int, records: Int) -> List<Filed> {
  var filed = List.filled(districts, Filed {}), payload = [u8(0); payload_size], dice = Dice {}
  for _ in 0..records {
    district = dice.below(districts)
    edit entry = filed[district]
    payload.store_le64(0, u64(district))
    payload.store_le64(payload_size - 8, u64(entry.count))

    if entry.count % 4 > 0 and entry.head is some(head) {
      _ = pool.append(district, payload, [head])
    } else {
      entry.head = pool.append(district, payload)
    }

    entry.count += 1
  }

  filed
}

fn expect_at(record: Record, district: Int, position: Int) {
  found = (record.payload.load_le64(0), record.payload.load_le64(payload_size - 8))
  if found != (u64(district), u64(position)) { fail Mismatch { district, position } }
}

// Returns how many records the district had.
fn check_district(edit pool: Pool, step: Step, filed: [Filed]) -> Int {
  district = bench.district_of(step)
  var position = 0
  bench.take_step(edit pool, step, link_or_self, (record, linked) => {
    expect_at(record, district, position)
    if linked is some(head) {
      expect_at(head, district, position - position % 4)
    } else if (record.link(0) is none) != (position % 4 == 0) {
      fail Mismatch { district, position }
    }

    position += 1
  })

  if position != filed[district].count { fail Mismatch { district, position } }
  position
}

fn run(load: Load) {
  var returned = 0
  _ = bench.run(
    load,
    (edit pool) => fill(edit pool, load.districts, load.records),
    (edit pool, step, filed) => returned += check_district(edit pool, step, filed),
  )

  if returned != load.records { panic("a district was left out") }
}

fn main() {
  records = match Env.args() {
    [] => 5_000_000
    [count] => count.to_int() else panic("the argument is a number of records")
    else => panic("there's at most one argument")
  }

  run(Load {
    name: "3,000 districts",
    records,
    districts: 3000,
    page_size: 4096,
    page_count: 16_384,
  })

  run(Load {
    name: "a page each",
    records,
    districts: 100_000,
    page_size: 512,
    page_count: 100_000,
  })

  run(Load { name: "one district", records, districts: 1, page_size: 65_536, page_count: 16 })
}
