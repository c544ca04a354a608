// Keeps track of which of some numbered weights is the heaviest. Finding it takes constant time,
// and changing a weight takes logarithmic time. A scan wouldn't do: with nearly as many partitions
// as pages, almost every new page needs a victim.

pub data Entry { number: Size, weight: Size }

// A tournament. The second half of `nodes` has the entries in order, and every node before that
// has the winner of nodes 2i and 2i + 1. So node 1 has the overall winner, and node 0 isn't used.
pub type Ranking { nodes: List<Entry>, pub readonly total: Int }

// Every weight starts at 0.
pub fn Ranking.new(size: Size) -> Ranking {
  var nodes = List.filled(size, Entry { number: 0, weight: 0 })
  for number in 0..size { nodes.push(Entry { number, weight: 0 }) }
  for node in reverse 1..size { nodes[node] = winner(nodes[2 * node], nodes[2 * node + 1]) }
  Ranking { nodes, total: 0 }
}

pub fn Ranking.size(self) -> Size { @nodes.size / 2 }

pub fn Ranking.weight(self, number: Size) -> Size { @nodes[@size() + number].weight }

pub fn Ranking.set(edit self, number: Size, weight: Size) {
  var node = @size() + number
  @total += weight - @nodes[node].weight
  @nodes[node] = Entry { number, weight }
  while node > 1 {
    node /= 2
    @nodes[node] = winner(@nodes[2 * node], @nodes[2 * node + 1])
  }
}

// Returns the entry with the greatest weight, and of those the one with the lowest number.
pub fn Ranking.heaviest(self) -> Entry? { @nodes.get(1) }

// The numbers are compared because, unless the size is a power of two, a left child's entries
// don't always come before a right child's.
fn winner(a: Entry, b: Entry) -> Entry {
  if a.weight > b.weight or (a.weight == b.weight and a.number <= b.number) { a } else { b }
}
