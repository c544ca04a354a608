// A small census. People arrive in no particular order, each is filed under a district, and each
// member of a household links to its head. The region has room for about a third of them.
import random
import spillway { Pool, Ref }

const districts: List<Text> = ["Harbor", "Hillside", "Mill End", "Old Town"]
const surnames: List<Text> = ["Ames", "Byrd", "Cole", "Dunn", "Eddy", "Ford", "Gray"]

fn take_census(edit pool: Pool) {
  var rng = random.new(1), latest_heads = List<Ref?>.filled(districts.size, none)
  for person in 0..2000 {
    // The lower a district's number, the more people live there.
    district = min(rng.below(districts.size), rng.below(districts.size))
    if latest_heads[district] is some(head) and rng.below(3) > 0 {
      _ = pool.append(district, "person {person}", [head])
    } else {
      surname = surnames[rng.below(surnames.size)]
      latest_heads[district] = pool.append(district, "{surname} household")
    }
  }
}

// The whole district is brought into memory.
fn report_with_links(edit pool: Pool, district: Int) {
  var people = 0, ames_people = 0
  pool.finish(district, (record, loaded) => {
    head = loaded.get(record.link(0) else record.ref)
    people += 1
    if head.payload.starts_with("Ames ") { ames_people += 1 }
  })

  Console.print("{districts[district]}: {people} people, {ames_people} in Ames households")
}

// The district doesn't fit, so it's read through two pages, and a head may come from the disk.
fn report_page_by_page(edit pool: Pool, district: Int) {
  var people = 0, ames_people = 0
  pool.walk(district, pages: 2, (edit walk) => {
    walk.fetch(walk.record().link(0) else walk.record().ref)
    people += 1
    if walk.fetched().payload.starts_with("Ames ") { ames_people += 1 }
  })

  Console.print("{districts[district]}: {people} people, {ames_people} in Ames households (walked)")
}

fn main() {
  var pool = Pool(page_size: 512, page_count: 36, partition_count: districts.size, id: 1)
  take_census(edit pool)

  for district, name in districts {
    usage = pool.usage(district)
    Console.print(
      "{name} has {usage.in_memory} of its pages in memory, and {usage.on_disk} on disk"
    )
  }

  for step in pool.finishing_order() {
    match step {
      :finish(district) => report_with_links(edit pool, district)
      :walk(district) => report_page_by_page(edit pool, district)
      :drain(_) => panic("with 2 more pages than districts, none is drained")
    }
  }

  Console.print("{pool.traffic().pages_written} pages written, {pool.traffic().pages_read} read")
}
