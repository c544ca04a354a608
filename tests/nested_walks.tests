// Checks walks of several pools, each inside the visitor of another, and swaps of their Walks.
import sim
import spillway { Pool, PoolId, Refusal, Walk }
import tasks
import ./helpers { Stop, fill, finish_by, name_of, names, new_pool }

// Its records' label is its id, as in "1:2", so that they can be told from another pool's.
fn pool_of_three(id: PoolId) -> Pool {
  var pool = new_pool(4, 1, id)
  fill(edit pool, 0, "{id}", 3)
  pool
}

fn records_left(edit pool: Pool) -> List<Text> {
  finish_by(edit pool, :drain, 0) catch Refusal.finished(_) { [] }
}

test "a visitor that swaps two pools' Walks panics" {
  sim.allow_panics(1)
  expect tasks.isolated(() => {
    var a = new_pool(1, 1, id: 1), b = new_pool(1, 1, id: 2)
    _ = (a.append(0, "Ames"), b.append(0, "Byrd"))
    a.walk(0, 2, (edit outer) => {
      b.walk(0, 2, (edit inner) => swap(edit outer, edit inner)) catch _ {}
    })
  }) fails tasks.StopReport { .. }
}

test "an inner visitor that swaps the Walks panics, before the outer one can catch its failure" {
  does_fail = each(false, true)
  sim.allow_panics(1)
  expect tasks.isolated(() => {
    var a = pool_of_three(1), b = pool_of_three(2)
    a.walk(0, pages: 2, (edit outer) => if name_of(outer.record()) == "1:2" {
      b.walk(0, pages: 2, (edit inner) => {
        swap(edit outer, edit inner)
        if does_fail { fail Stop {} }
      }) catch _ {}

      // It only gets here if the inner walk ended with no panic.
      fail Stop {}
    })
  }) fails tasks.StopReport { reason: :panic, .. }
}

test "an inner visitor's failure passes through the outer walk, and each pool keeps its records" {
  var a = pool_of_three(1), b = pool_of_three(2)
  expect a.walk(0, pages: 2, (edit outer) => if name_of(outer.record()) == "1:2" {
    b.walk(0, pages: 2, (edit _) => fail Stop {})
  }) fails Stop {}

  expect records_left(edit a) == ["1:2"]
  expect records_left(edit b) == ["2:0", "2:1", "2:2"]
}

// Three walks are nested, each at the depth that's its pool's id.
type Depth = Int where 0 <= it < 3

// A visitor acts at one record, and then returns or fails.
data Visitor { acts_at: Number, does_fail: Bool }
type Number = Int where 0 <= it < 3

// The middle visitor may swap its Walk with the outer, before or after the inner walk. The inner
// one makes any swaps among the three.
data Swaps { before: Bool, within: List<Depth>, after: Bool }

// Swaps the two that aren't at that depth.
fn swap_others<T>(depth: Depth, edit outer: T, edit middle: T, edit inner: T) {
  match depth {
    0 => swap(edit middle, edit inner)
    1 => swap(edit outer, edit inner)
    else => swap(edit outer, edit middle)
  }
}

// Whether each visit ends with the Walk that it began with.
fn Swaps.are_undone(self) -> Bool {
  var outer = 0, middle = 1, inner = 2
  if @before { swap(edit outer, edit middle) }
  for depth in @within { swap_others(depth, edit outer, edit middle, edit inner) }
  if @after { swap(edit outer, edit middle) }
  (outer, middle, inner) == (0, 1, 2)
}

fn Visitor.walk(self, edit pool: Pool, act: fn(edit Walk)) {
  var number = 0
  pool.walk(0, pages: 2, (edit walk) => {
    if number == @acts_at {
      act(edit walk)
      if @does_fail { fail Stop {} }
    }

    number += 1
  }) catch Stop {} {}
}

// Returns the records that are left in each pool.
fn walk_nested(visitors: [Visitor; 3], swaps: Swaps) -> List<List<Text>> {
  var a = pool_of_three(0), b = pool_of_three(1), c = pool_of_three(2)
  visitors[0].walk(edit a, (edit outer) => visitors[1].walk(edit b, (edit middle) => {
    if swaps.before { swap(edit outer, edit middle) }
    visitors[2].walk(edit c, (edit inner) => {
      for depth in swaps.within { swap_others(depth, edit outer, edit middle, edit inner) }
    })

    if swaps.after { swap(edit outer, edit middle) }
  }))

  [records_left(edit a), records_left(edit b), records_left(edit c)]
}

test "however Walks are swapped and visits end, it panics or each pool has just its own records" (
  visitors: [Visitor; 3],
  swaps: Swaps,
) {
  if not swaps.are_undone() {
    sim.allow_panics(1)
    expect tasks.isolated(() => walk_nested(visitors, swaps)) fails tasks.StopReport {
      reason: :panic,
      ..,
    }

    return
  }

  for id, left in walk_nested(visitors, swaps) {
    first = if visitors[id].does_fail { visitors[id].acts_at } else { 3 }
    expect left == names("{id}", 3)[first..]
  }
}
