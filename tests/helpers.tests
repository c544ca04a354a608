// What the tests of a Pool share: pools of named records, and ways to get the records back.
import spillway { Pool, PoolId, Record, Ref, Walk }

// Two records exactly fill a page.
pub const page_size = 64
pub const record_size = 30

// What a test's visitor fails with.
pub data Stop {}

pub fn new_pool(page_count: Int, partition_count: Int, id: PoolId = 1) -> Pool {
  Pool(page_size, page_count, partition_count, id)
}

// Appends a record of `record_size` bytes. Its payload is its name, and then spaces.
pub fn add(edit pool: Pool, partition: Int, name: Str, links: [Ref] = []) -> ignorable Ref {
  pool.append(partition, name.pad_end(record_size - 8 - 8 * links.size), links)
}

pub fn name_of(record: Record) -> Text { record.payload.trim().utf8_lossy() }

// The names that `fill` gives to its first records, such as "late:0" and "late:1".
pub fn names(label: Str, count: Int) -> List<Text> { List.filled_by(count, at => "{label}:{at}") }

// What each record but the first links to.
pub type Links = previous | previous_and_first

pub fn fill(
  edit pool: Pool,
  partition: Int,
  label: Str,
  count: Int,
  kind: Links = :previous,
) -> ignorable List<Ref> {
  var refs = List<Ref>()
  for name in names(label, count) {
    var links = copy refs.last_items(1)
    if kind == :previous_and_first { links.extend(refs.first_items(1)) }
    refs.push(add(edit pool, partition, name, links))
  }

  refs
}

// Fills each partition in turn with that many records, whose label is the partition, as in "0:19".
pub fn pool_with(page_count: Int, record_counts: [Int]) -> Pool {
  var pool = new_pool(page_count, record_counts.size)
  for partition, count in record_counts { fill(edit pool, partition, "{partition}", count) }
  pool
}

pub type Way = finish | walk | drain

pub fn visit_by(edit pool: Pool, way: Way, partition: Int, visit: fn(Record) fails Stop) {
  match way {
    :finish => pool.finish(partition, (record, _) => visit(record))
    :walk => pool.walk(partition, pages: 2, (edit walk) => visit(walk.record()))
    :drain => pool.drain(partition, visit)
  }
}

// Finishes a partition, and returns the names of the records that came back.
pub fn finish_by(edit pool: Pool, way: Way, partition: Int) -> ignorable List<Text> {
  var returned = List<Text>()
  visit_by(edit pool, way, partition, record => returned.push(name_of(record)))
  returned
}

// The same, but the visitor fails if it's given more than `count` records.
pub fn accept_up_to(edit pool: Pool, way: Way, partition: Int, count: Int) -> List<Text> {
  var accepted = List<Text>()
  visit_by(edit pool, way, partition, record => {
    if accepted.size == count { fail Stop {} }
    accepted.push(name_of(record))
  }) catch Stop {} {}

  accepted
}

// Expects a visitor to be given the record with that name, and fails there.
pub fn stop_at(edit pool: Pool, way: Way, partition: Int, name: Str) {
  expect visit_by(edit pool, way, partition, record => {
    if name_of(record) == name { fail Stop {} }
  }) fails Stop {}
}

// Expects a fetch to give the record with that name, and to leave the visited one as it was.
pub fn expect_fetch(edit walk: Walk, ref: Ref, expected: Str) {
  visited = name_of(walk.record())
  walk.fetch(ref) catch _ { panic("{expected} was refused") }
  (record, fetched) = (walk.record(), walk.fetched())
  expect name_of(record) == visited and name_of(fetched) == expected and fetched.ref == ref
}

// Fetches each of the links that `fill` gave the visited record, whose label is its partition.
pub fn follow_links(edit walk: Walk) {
  partition = walk.record().ref.partition
  number = name_of(walk.record())[2..].to_int() else panic("a record is numbered")
  for index, target in [number - 1, 0] {
    if walk.record().link(index) is some(link) {
      expect_fetch(edit walk, link, "{partition}:{target}")
    }
  }
}

// The records that a walk's visitor accepted, and that walk's own traffic.
pub data Outcome { returned: List<Text>, writes: Int, reads: Int }

pub fn walked(
  edit pool: Pool,
  partition: Int,
  pages: Int,
  visit: fn(edit Walk) fails Stop,
) -> Outcome {
  before = pool.traffic()
  var returned = List<Text>()
  pool.walk(partition, pages, (edit walk) => {
    visit(edit walk)
    returned.push(name_of(walk.record()))
  }) catch Stop {} {}

  Outcome {
    returned,
    writes: pool.traffic().pages_written - before.pages_written,
    reads: pool.traffic().pages_read - before.pages_read,
  }
}
