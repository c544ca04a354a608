// A small census. People arrive in no particular order, each is filed under a district, and each
// member of a household links to its head. The region has room for about a third of them.
import random
import spillway { Pool, Ref }

const districts: List<Text> = ["Harbor", "Hillside", "Mill End", "Old Town"]
const surnames: List<Text> = ["Ames", "Byrd", "Cole", "Dunn", "Eddy", "Ford", "Gray"]

fn take_census(edit pool: Pool) {
  var rng = random.new(1), latest_heads = List<Ref?>.filled(districts.size, none)
  for person in 0..2000 {
    // The lower a district's number, the more people live there.
    district = min(rng.below(districts.size), rng.below(districts.size))
    if latest_heads[district] is some(head) and rng.below(3) > 0 {
      _ = pool.append(district, "person {person}", [head])
    } else {
      surname = surnames[rng.below(surnames.size)]
      latest_heads[district] = pool.append(district, "{surname} household")
    }
  }
}

// The whole district is in memory, so its links can be followed.
fn report_with_links(edit pool: Pool, district: Int) {
  var people = 0, ames_people = 0
  pool.finish(district, (record, loaded) => {
    head = loaded.get(record.link(0) else record.ref)
    people += 1
    if head.payload.starts_with("Ames ") { ames_people += 1 }
  })

  Console.print("{districts[district]}: {people} people, {ames_people} in Ames households")
}

// The district doesn't fit, so this remembers what it needs of each head as it goes by.
fn report_page_by_page(edit pool: Pool, district: Int) {
  var people = 0, ames_people = 0, ames_heads = Set<Ref>()
  pool.drain(district, record => {
    if record.payload.starts_with("Ames ") { ames_heads.add(record.ref) }
    people += 1
    if ames_heads.has(record.link(0) else record.ref) { ames_people += 1 }
  })

  Console.print(
    "{districts[district]}: {people} people, {ames_people} in Ames households (drained)"
  )
}

fn main() {
  var pool = Pool(page_size: 512, page_count: 36, partition_count: districts.size, id: 1)
  take_census(edit pool)

  for district, name in districts {
    usage = pool.usage(district)
    Console.print(
      "{name} has {usage.in_memory} of its pages in memory, and {usage.on_disk} on disk"
    )
  }

  for step in pool.finishing_order() {
    match step {
      :finish(district) => report_with_links(edit pool, district)
      :drain(district) => report_page_by_page(edit pool, district)
    }
  }

  Console.print("{pool.traffic().pages_written} pages written, {pool.traffic().pages_read} read")
}
