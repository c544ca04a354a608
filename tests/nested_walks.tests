// Checks walks of several pools, each inside the visitor of another.
import sim
import spillway { Pool, PoolId }
import tasks

data Stop {}

// Two records fill a page. Each is named for its pool and its number, as in "1:2".
fn pool_of_three(id: PoolId) -> Pool {
  var pool = Pool(page_size: 64, page_count: 4, partition_count: 1, id)
  for number in 0..3 { _ = pool.append(0, "{id}:{number}".pad_end(22)) }
  pool
}

fn drained(edit pool: Pool) -> List<Text> {
  var names = List<Text>()
  pool.drain(0, record => names.push(record.payload.trim().utf8_lossy()))
  names
}

test "an inner visitor that swaps the Walks panics, before the outer one can catch its failure" {
  does_fail = each(false, true)
  sim.allow_panics(1)
  expect tasks.isolated(() => {
    var a = pool_of_three(1), b = pool_of_three(2)
    a.walk(0, pages: 2, (edit outer) => if outer.record().payload.starts_with("1:2") {
      b.walk(0, pages: 2, (edit inner) => {
        swap(edit outer, edit inner)
        if does_fail { fail Stop {} }
      }) catch _ {}

      // It only gets here if the inner walk ended with no panic.
      fail Stop {}
    })
  }) fails tasks.StopReport { reason: :panic, .. }
}

test "an inner visitor's failure passes through the outer walk, and each pool keeps its records" {
  var a = pool_of_three(1), b = pool_of_three(2)
  expect a.walk(0, pages: 2, (edit outer) => if outer.record().payload.starts_with("1:2") {
    b.walk(0, pages: 2, (edit _) => fail Stop {})
  }) fails Stop {}

  expect drained(edit a) == ["1:2"]
  expect drained(edit b) == ["2:0", "2:1", "2:2"]
}
