// Puts batch after batch through one partition of a 64 MiB region, checks every record and link,
// and prints the times. To run one load, give its rounds and the records in each.
import spillway { Pool, Ref, Refusal }
import ./bench

const page_count = 16_384

// Each record holds its round and its position, and links to the one before. Returns the first.
fn fill(edit pool: Pool, round: Int, records: Int) -> Ref {
  var payload = [u8(0); 32]
  payload.store_le64(0, u64(round))
  first = pool.append(0, payload)
  var previous = first
  for position in 1..records {
    payload.store_le64(8, u64(position))
    previous = pool.append(0, payload, [previous])
  }

  first
}

fn expect_at(payload: [u8], round: Int, position: Int) {
  if (payload.load_le64(0), payload.load_le64(8)) != (u64(round), u64(position)) {
    panic("a record isn't the one that was appended")
  }
}

fn check_batch(edit pool: Pool, round: Int, records: Int) {
  var position = 0
  bench.take_step(edit pool, :walk(0), bench.link_or_self, (record, linked) => {
    expect_at(record.payload, round, position)
    expect_at((linked else panic("a walk follows links")).payload, round, max(position - 1, 0))
    position += 1
  })

  if position != records { panic("a record was lost") }
}

fn expect_refused(pool: Pool, ref: Ref) {
  _ = pool.get(ref) catch Refusal.earlier_batch(_) { return }
  panic("an earlier batch's Ref returned a record")
}

fn run(rounds: Int, records: Int) {
  var pool = Pool(page_size: 4096, page_count: page_count, partition_count: 1, id: 1)
  var oldest: Ref? = none
  start = Clock.monotonic()
  for round in 0..rounds {
    first = fill(edit pool, round, records)
    if oldest is some(ref) { expect_refused(pool, ref) } else { oldest = first }
    check_batch(edit pool, round, records)
    pool.reopen(0)
  }

  bench.expect_empty(pool, page_count)

  Console.print(
    "{rounds.with_commas()} batches of {records.with_commas()}: {Clock.monotonic() - start}, "
      + "{pool.traffic().pages_written.with_commas()} pages written"
  )
}

fn main() {
  match Env.args().map(arg => arg.to_int() else panic("the arguments are numbers")) {
    [] => {
      run(rounds: 3, records: 5_000_000)
      run(rounds: 1_000_000, records: 10)
    }
    [rounds, records] => run(rounds, records)
    else => panic("there are two arguments, or none")
  }
}
