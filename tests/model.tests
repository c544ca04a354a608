// Compares a Pool with a plain model, which keeps records in lists and only counts pages. The model
// is written from SPEC.md and NOTES.md, and calls nothing of the package's.
import random
import spillway { NoRoom, Pool, Record, Ref, Refusal, TooLarge, Traffic, Usage, Walk }
import ./helpers { Stop }

data Entry { payload: List<u8>, links: List<Ref>, ref: Ref, page: Int }

data District {
  entries: List<Entry> = [],
  returned: Int = 0,
  in_memory: Int = 0,
  on_disk: Int = 0,
  bytes_left: Int = 0,
  pins: Int = 0,
  is_finished: Bool = false,
  // The Refs of every batch that it has finished.
  retired: List<Ref> = [],
}

data Model {
  id: Int,
  page_size: Int,
  page_count: Int,
  districts: List<District>,
  traffic: Traffic = Traffic {},
}

fn Model.free(self) -> Int { @page_count - @districts.sum(district => district.in_memory) }

fn Model.victim(self) -> Int? {
  var victim: Int? = none, most = 0
  for partition, district in @districts {
    if district.pins == 0 and district.in_memory - 1 > most {
      victim = partition
      most = district.in_memory - 1
    }
  }

  victim
}

fn Model.write_out(edit self, partition: Int, pages: Int) {
  @districts[partition].in_memory -= pages
  @districts[partition].on_disk += pages
  @traffic.pages_written += pages
}

fn Model.add_page(edit self, partition: Int) -> Bool {
  if @free() == 0 {
    district = @districts[partition]
    match @victim() {
      some(victim) if victim != partition => @write_out(victim, @districts[victim].in_memory - 1)
      else => {
        if district.pins > 0 or district.in_memory == 0 { return false }
        @write_out(partition, district.in_memory)
      }
    }
  }

  @districts[partition].in_memory += 1
  @districts[partition].bytes_left = @page_size - 4
  true
}

// Tries it on a copy, so that a pin that fails changes nothing.
fn Model.pin(edit self, partition: Int) -> Bool {
  var next = copy self
  needed = next.districts[partition].on_disk
  next.districts[partition].pins += 1
  while next.free() < needed {
    victim = next.victim() else return false
    next.write_out(victim, next.districts[victim].in_memory - 1)
  }

  next.districts[partition].in_memory += needed
  next.districts[partition].on_disk = 0
  next.traffic.pages_read += needed
  self = next
  true
}

// What a pin is told when it doesn't fit.
fn Model.shortage(self, partition: Int) -> NoRoom {
  var available = @free()
  for other, district in @districts {
    if other != partition and district.pins == 0 { available += max(district.in_memory - 1, 0) }
  }

  NoRoom { needed: @districts[partition].on_disk, available }
}

// Spills for a walk, and returns how many pages that leaves free. If that's under 2, it's undone.
fn Model.free_up(edit self, pages: Int) -> Int {
  var next = copy self
  while next.free() < pages and next.victim() is some(victim) {
    next.write_out(victim, next.districts[victim].in_memory - 1)
  }

  free = next.free()
  if free >= 2 { self = next }
  free
}

// The pages that a walk has copies of, with the latest used last.
data Borrowed { room: Int, on_disk: Int, pages: List<Int> = [], reads: Int = 0 }

fn Borrowed.use(edit self, page: Int, visited: Int) {
  if page >= @on_disk { return }
  if not @pages.has(page) {
    @reads += 1
    if @pages.size == @room {
      @pages.remove(if @pages[0] == visited { 1 } else { 0 })
    }
  }

  @pages = @pages.filter(other => other != page) + [page]
}

// A Ref, with the pool and the district that it was returned for.
data Issued { ref: Ref, pool: Int, partition: Int }

fn Model.append_refusal(self, partition: Int, payload_size: Int, links: [Issued]) -> Refusal? {
  district = @districts.get(partition) else return Refusal.no_such_partition(partition)
  if district.is_finished { return Refusal.finished(partition) }

  (record_size, limit) = (8 + 8 * links.size + payload_size, @page_size - 4)
  if record_size > limit { return Refusal.too_large(TooLarge { record_size, limit }) }

  bad = try links.first_where(link => {
    (link.pool, link.partition) != (@id, partition) or district.retired.has(link.ref)
  })

  if bad.pool != @id { return Refusal.other_pool(bad.pool) }
  if bad.partition != partition { return Refusal.link_to_other_partition(bad.partition) }
  Refusal.earlier_batch(partition)
}

fn District.retired_refusal(self, partition: Int) -> Refusal {
  if @is_finished { Refusal.finished(partition) } else { Refusal.earlier_batch(partition) }
}

type PartitionIndex = Int where 0 <= it < 5
type PayloadSize = Int where 0 <= it <= 20
type LinkCount = Int where 0 <= it <= 2
type Pages = Int where 2 <= it <= 9

// A finish, a walk or a drain has a visitor that fails after that many records.
type Action =
  | append(PartitionIndex, PayloadSize, LinkCount)
  | pin(PartitionIndex)
  | unpin(PartitionIndex)
  | finish(PartitionIndex, u8)
  | walk(PartitionIndex, Pages, u8)
  | drain(PartitionIndex, u8)
  | reopen(PartitionIndex)

fn expect_entry(record: Record, entry: Entry) {
  expect record.ref == entry.ref and record.payload == entry.payload
  expect List.filled_by(record.link_count(), at => record.link(at))
    == entry.links.map(link => some(link))
}

// Expects the district's next record, and counts it as returned.
fn District.accept(edit self, record: Record, stop_at: Int) fails Stop {
  if @returned == stop_at { fail Stop {} }
  expect_entry(record, @entries[@returned])
  @returned += 1
}

fn District.close(edit self) {
  expect @returned == @entries.size
  self = District { is_finished: true, retired: @retired + @entries.map(entry => entry.ref) }
}

fn append(edit pool: Pool, edit model: Model, partition: Int, payload: List<u8>, links: List<Ref>) {
  size = 8 + 8 * links.size + payload.size
  if size > model.districts[partition].bytes_left and not model.add_page(partition) {
    expect pool.append(partition, payload, links) fails NoRoom { needed: 1, available: 0 }
    return
  }

  edit district = model.districts[partition]
  district.bytes_left -= size
  ref = pool.append(partition, payload, links)
  expect district.entries.all(entry => entry.ref != ref) and not district.retired.has(ref)
  district.entries.push(Entry {
    payload,
    links,
    ref,
    page: district.on_disk + district.in_memory - 1,
  })
}

fn finish(edit pool: Pool, edit model: Model, partition: Int, limit: Int) {
  if not model.pin(partition) {
    expect pool.finish(partition, (_, _) => {}) fails NoRoom(told)
      and told == model.shortage(partition)
    return
  }

  edit district = model.districts[partition]
  stop_at = district.returned + limit
  pool.finish(partition, (record, loaded) => {
    district.accept(record, stop_at)
    for at in 0..record.link_count() {
      link = record.link(at) else panic("it has that many links")
      target = district.entries.first_where(entry => entry.ref == link) else panic("a lost link")
      expect_entry(loaded.get(link), target)
    }
  }) catch Stop {} {
    district.pins -= 1
    return
  }

  district.close()
}

// Its visitor fetches each of a record's links, and a few other records of any district.
fn walk(
  edit pool: Pool,
  edit model: Model,
  edit rng: random.Rng,
  partition: Int,
  pages: Int,
  limit: Int,
) {
  if model.districts[partition].on_disk > 0 {
    available = model.free_up(pages)
    if available < 2 {
      expect pool.walk(partition, pages, (edit _) => {}) fails NoRoom(told)
        and told == NoRoom { needed: 2, available }
      return
    }
  }

  var district = copy model.districts[partition]
  var borrowed = Borrowed { room: min(pages, model.free()), on_disk: district.on_disk }
  stop_at = district.returned + limit
  {
    pool.walk(partition, pages, (edit reader) => {
      visited = district.entries[district.returned]
      borrowed.use(visited.page, visited.page)
      for target in targets(district, visited, edit rng) {
        expect reader.fetch(target.ref) succeeds
        borrowed.use(target.page, visited.page)
        expect_entry(reader.fetched(), target)
        expect_entry(reader.record(), visited)
      }

      other = rng.below(model.districts.size)
      fetch_retired(edit reader, model.districts[other], other, edit rng)
      if other != partition {
        fetch_elsewhere(edit reader, model.districts[other], other, edit rng)
      }

      borrowed.use(visited.page, visited.page)
      district.accept(reader.record(), stop_at)
    })

    district.close()
  } catch Stop {} {}

  model.districts[partition] = district
  model.traffic.pages_read += borrowed.reads
}

fn targets(district: District, visited: Entry, edit rng: random.Rng) -> List<Entry> {
  linked = visited.links.flat_map(link => district.entries.filter(entry => entry.ref == link))
  linked + List.filled_by(rng.below(4), _ => district.entries[rng.below(district.entries.size)])
}

fn fetch_retired(edit reader: Walk, district: District, partition: Int, edit rng: random.Rng) {
  ref = rng.choice(district.retired) else return
  expect reader.fetch(ref) fails Refusal(told) and told == district.retired_refusal(partition)
}

fn fetch_elsewhere(edit reader: Walk, district: District, partition: Int, edit rng: random.Rng) {
  entry = rng.choice(district.entries) else return
  if entry.page < district.on_disk {
    expect reader.fetch(entry.ref) fails Refusal(told) and told == Refusal.spilled(partition)
  } else {
    expect reader.fetch(entry.ref) succeeds
    expect_entry(reader.fetched(), entry)
  }
}

fn drain(edit pool: Pool, edit model: Model, partition: Int, limit: Int) {
  edit district = model.districts[partition]
  stop_at = district.returned + limit

  // It reads each page that it visits, and writes out and reads back the one that it reads through.
  if district.entries.get(district.returned) is some(first) and first.page < district.on_disk {
    last_page = district.entries.get(stop_at)?.page else district.on_disk
    model.traffic.pages_written += 1
    model.traffic.pages_read += min(last_page + 1, district.on_disk) - first.page + 1
  }

  pool.drain(partition, record => district.accept(record, stop_at)) catch Stop {} { return }
  district.close()
}

fn reopen(edit pool: Pool, edit model: Model, partition: Int) {
  if model.districts[partition].is_finished {
    pool.reopen(partition)
    model.districts[partition].is_finished = false
  } else {
    expect pool.reopen(partition) fails Refusal(told) and told == Refusal.not_finished(partition)
  }
}

fn any_bytes(edit rng: random.Rng, size: Int) -> List<u8> {
  List.filled_by(size, _ => u8(rng.below(256)))
}

fn act(edit pool: Pool, edit model: Model, edit rng: random.Rng, action: Action) {
  partition = match action {
    :append(n, _, _) | :pin(n) | :unpin(n) | :finish(n, _) | :walk(n, _, _) | :drain(n, _) => n
    :reopen(n) => n
  }

  if model.districts[partition].is_finished and action is not :reopen(_) {
    expect pool.append(partition, "late") fails Refusal.finished(partition)
    return
  }

  match action {
    :append(_, size, link_count) => {
      var links = List<Ref>()
      for _ in 0..link_count {
        if rng.choice(model.districts[partition].entries) is some(entry) { links.push(entry.ref) }
      }

      append(edit pool, edit model, partition, any_bytes(edit rng, size), links)
    }
    :pin(_) => if model.pin(partition) {
      pool.pin(partition)
    } else {
      expect pool.pin(partition) fails NoRoom(told) and told == model.shortage(partition)
    }
    :unpin(_) => if model.districts[partition].pins == 0 {
      expect pool.unpin(partition) fails Refusal.not_pinned(partition)
    } else {
      pool.unpin(partition)
      model.districts[partition].pins -= 1
    }
    :finish(_, limit) => finish(edit pool, edit model, partition, limit)
    :walk(_, pages, limit) => walk(edit pool, edit model, edit rng, partition, pages, limit)
    :drain(_, limit) => drain(edit pool, edit model, partition, limit)
    :reopen(_) => reopen(edit pool, edit model, partition)
  }

  expect_agreement(pool, model)
}

fn expect_agreement(pool: Pool, model: Model) {
  expect pool.free_pages() == model.free() and pool.victim() == model.victim()
  expect pool.pages_on_disk() == model.districts.sum(district => district.on_disk)
  expect pool.traffic() == model.traffic

  for partition, district in model.districts {
    for ref in district.retired {
      expect pool.get(ref) fails Refusal(told) and told == district.retired_refusal(partition)
    }

    if district.is_finished { continue }
    District { in_memory, on_disk, pins, .. } = district
    expect pool.usage(partition) == Usage { in_memory, on_disk, is_pinned: pins > 0 }
    if pins > 0 { expect on_disk == 0 }

    for entry in district.entries {
      if entry.page < on_disk {
        expect pool.get(entry.ref) fails Refusal.spilled(partition)
      } else {
        expect_entry(pool.get(entry.ref), entry)
      }
    }
  }
}

fn start(page_size: Int, page_count: Int, districts: Int, id: Int = 1) -> (Pool, Model) {
  model = Model { id, page_size, page_count, districts: List.filled(districts, District {}) }
  (Pool(page_size, page_count, districts, id), model)
}

// Finishes what's left in the suggested order.
fn finish_all(edit pool: Pool, edit model: Model, edit rng: random.Rng) {
  for step in pool.finishing_order() {
    match step {
      :finish(partition) =>
        finish(edit pool, edit model, partition, model.districts[partition].entries.size)
      :walk(partition) => {
        pages = 2 + rng.below(model.page_count)
        walk(
          edit pool,
          edit model,
          edit rng,
          partition,
          pages,
          model.districts[partition].entries.size,
        )
      }
      :drain(partition) =>
        drain(edit pool, edit model, partition, model.districts[partition].entries.size)
    }

    expect_agreement(pool, model)
  }

  expect model.districts.all(district => district.is_finished)
  expect pool.free_pages() == model.page_count and pool.pages_on_disk() == 0
}

fn run(page_count: Int, actions: [Action], edit rng: random.Rng) {
  var (pool, model) = start(48, page_count, 5)
  for action in actions { act(edit pool, edit model, edit rng, action) }
  finish_all(edit pool, edit model, edit rng)
}

type FewPages = Int where 1 <= it <= 8
type MorePages = Int where 1 <= it <= 30

test "a pool agrees with the model" (page_count: FewPages, actions: List<Action>, seed: u64) {
  var rng = random.new(seed)
  run(page_count, actions, edit rng)
}

fn usually_an_append(edit rng: random.Rng) -> Action {
  partition = min(rng.below(5), rng.below(5))
  match rng.below(45) {
    0 => Action.pin(partition)
    1..=3 => Action.unpin(partition)
    4 => Action.finish(partition, u8(rng.below(6)))
    5 => Action.drain(partition, u8(rng.below(6)))
    6 | 7 => Action.walk(partition, 2 + rng.below(8), u8(rng.below(6)))
    8..=10 => Action.reopen(partition)
    else => Action.append(partition, rng.below(21), rng.below(3))
  }
}

// Generated lists are short, and finish their partitions before much has spilled.
test "it still agrees after a long run that's mostly appends" (page_count: MorePages, seed: u64) {
  var rng = random.new(seed)
  actions = List.filled_by(150, _ => usually_an_append(edit rng))
  run(page_count, actions, edit rng)
}

test "it agrees on long walks, where many copies give way" (pages: Pages, seed: u64) {
  var (pool, model) = start(48, 9, 2)
  var rng = random.new(seed)
  for _ in 0..50 {
    act(edit pool, edit model, edit rng, :append(rng.below(2), rng.below(21), rng.below(3)))
  }

  for partition in 0..2 {
    act(edit pool, edit model, edit rng, :walk(partition, pages, 50))
  }

  expect model.districts.all(district => district.is_finished)
}

test "it agrees over many batches" (page_count: FewPages, seed: u64) {
  var (pool, model) = start(48, page_count, 3)
  var rng = random.new(seed), issued = List<Issued>()
  for _ in 0..12 {
    for _ in 0..rng.below(12) {
      act(edit pool, edit model, edit rng, :append(rng.below(3), rng.below(21), rng.below(3)))
    }

    (partition, limit) = (rng.below(3), u8(rng.below(20)))
    for entry in model.districts[partition].entries {
      issued.push(Issued { ref: entry.ref, pool: model.id, partition })
    }

    endings: List<Action> = [
      :finish(partition, limit),
      :walk(partition, 2, limit),
      :drain(partition, limit),
    ]
    act(edit pool, edit model, edit rng, endings[rng.below(endings.size)])
    act(edit pool, edit model, edit rng, :reopen(partition))
    offer_refs(edit pool, edit model, edit rng, issued)
  }

  finish_all(edit pool, edit model, edit rng)
}

test "it agrees on a small census" {
  (districts, page_size, page_count) = each((20, 4096, 24), (150, 128, 240), (3, 512, 30))
  var (pool, model) = start(page_size, page_count, districts)
  var rng = random.new(1)
  for _ in 0..600 {
    partition = min(rng.below(districts), rng.below(districts))
    append(edit pool, edit model, partition, any_bytes(edit rng, 64), [])
    head = (try model.districts[partition].entries.last()).ref
    for _ in 0..rng.below(6) {
      size = 20 + rng.below(21)
      append(edit pool, edit model, partition, any_bytes(edit rng, size), [head])
    }

    expect pool.victim() == model.victim() and pool.traffic() == model.traffic
  }

  expect pool.pages_on_disk() > 0
  finish_all(edit pool, edit model, edit rng)
}

type AnyPageSize = Int where 12 <= it <= 400

test "it agrees on pages and records of any size" (page_size: AnyPageSize, seed: u64) {
  var (pool, model) = start(page_size, 6, 3)
  var rng = random.new(seed)
  for _ in 0..40 {
    (partition, size) = (rng.below(3), rng.below(page_size - 11))
    append(edit pool, edit model, partition, any_bytes(edit rng, size), [])
  }

  expect_agreement(pool, model)
  finish_all(edit pool, edit model, edit rng)
}

// Offers a pool a few Refs of either pool, in calls that may have other faults too.
fn offer_refs(edit pool: Pool, edit model: Model, edit rng: random.Rng, issued: [Issued]) {
  links = List.filled_by(min(1 + rng.below(3), issued.size), _ => issued[rng.below(issued.size)])
  for link in links.filter(link => link.pool != model.id) {
    expect pool.get(link.ref) fails Refusal(told) and told == Refusal.other_pool(link.pool)
    expect issued.all(each => each.pool == link.pool or each.ref != link.ref)
  }

  // It's usually the first link's district, and otherwise may not exist.
  partition = if links.first() is some(link) and rng.below(4) > 0 {
    link.partition
  } else {
    rng.below(7) - 1
  }

  (payload, refs) = (any_bytes(edit rng, rng.below(21)), links.map(link => link.ref))
  match model.append_refusal(partition, payload.size, links) {
    some(reason) =>
      expect pool.append(partition, payload, refs) fails Refusal(told) and told == reason
    none => append(edit pool, edit model, partition, payload, refs)
  }

  expect_agreement(pool, model)
}

test "two pools that are offered each other's Refs agree with their models" (
  page_count: MorePages,
  seed: u64,
) {
  var sides = List.filled_by(2, id => start(48, page_count, 5, id))
  var rng = random.new(seed), issued = List<Issued>()
  for _ in 0..80 {
    id = rng.below(2)
    edit pool = sides[id].0
    edit model = sides[id].1
    act(edit pool, edit model, edit rng, usually_an_append(edit rng))
    for partition, district in model.districts {
      if district.entries.last() is some(entry) {
        issued.push_unique(Issued { ref: entry.ref, pool: id, partition })
      }
    }

    offer_refs(edit pool, edit model, edit rng, issued)
  }
}
