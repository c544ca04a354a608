// Keeps track of which of some numbered weights is the heaviest. Finding it takes constant time,
// and changing a weight takes logarithmic time. A scan wouldn't do: with nearly as many partitions
// as pages, almost every new page needs a victim.

pub data Entry { number: Size, weight: Size }

// A tournament. The second half of `nodes` has the entries in order, and every node before that
// has the winner of nodes 2i and 2i + 1. So node 1 has the overall winner, and node 0 isn't used.
pub type Ranking { nodes: List<Entry>, pub readonly total: Int }
  claim is_tournament(@nodes)

// Every weight starts at 0.
pub fn Ranking.new(size: Size) -> Ranking {
  claim result.size() == size and every number in 0..size { result.weight(number) == 0 }

  var nodes = List.filled(size, Entry { number: 0, weight: 0 })
  for number in 0..size { nodes.push(Entry { number, weight: 0 }) }
  for node in reverse 1..size {
    invariant every later in node..size { is_decided(nodes, later) }

    nodes[node] = winner(nodes[2 * node], nodes[2 * node + 1])
  }

  Ranking { nodes, total: 0 }
}

pub fn Ranking.size(self) -> Size { @nodes.size / 2 }

pub fn Ranking.weight(self, number: Size) -> Size { @nodes[@size() + number].weight }

pub fn Ranking.set(edit self, number: Size, weight: Size) {
  require number < @size()
  claim @size() == (old self).size() and @weight(number) == weight
  claim every other in 0..@size() {
    other == number or @weight(other) == (old self).weight(other)
  }

  var node = @nodes.size / 2 + number
  @total += weight - @nodes[node].weight
  @nodes[node] = Entry { number, weight }
  while node > 1 {
    invariant every other in 1..@nodes.size / 2 { other == node / 2 or is_decided(@nodes, other) }

    node /= 2
    @nodes[node] = winner(@nodes[2 * node], @nodes[2 * node + 1])
  }
}

// Returns the entry with the greatest weight, and of those the one with the lowest number.
pub fn Ranking.heaviest(self) -> Entry? {
  claim (result is none) == (@size() == 0)
  claim if result is some(best) {
    best.number < @size() and best.weight == @weight(best.number) and every other in 0..@size() {
      @weight(other) < best.weight or (@weight(other) == best.weight and best.number <= other)
    }
  }

  if @nodes.is_empty() { return none }

  proof holds_an_entry(@nodes, 1)
  prove every other in 0..@size() { beats(@nodes[1], @nodes[@size() + other]) } by {
    root_beats(@nodes, @size() + other)
  }

  @nodes[1]
}

// The numbers are compared because, unless the size is a power of two, a left child's entries
// don't always come before a right child's.
fn winner(a: Entry, b: Entry) -> Entry {
  if a.weight > b.weight or (a.weight == b.weight and a.number <= b.number) { a } else { b }
}

// The rest is only for the proofs.

spec fn beats(a: Entry, b: Entry) -> Bool {
  a.weight > b.weight or (a.weight == b.weight and a.number <= b.number)
}

spec fn is_decided(nodes: [Entry], node: Int) -> Bool {
  1 <= node
    and 2 * node + 1 < nodes.size
    and (nodes[node] == nodes[2 * node] or nodes[node] == nodes[2 * node + 1])
    and beats(nodes[node], nodes[2 * node])
    and beats(nodes[node], nodes[2 * node + 1])
}

spec fn is_tournament(nodes: [Entry]) -> Bool {
  nodes.size % 2 == 0
    and (every leaf in nodes.size / 2..nodes.size { nodes[leaf].number == leaf - nodes.size / 2 })
    and (every node in 1..nodes.size / 2 { is_decided(nodes, node) })
}

proof fn root_beats(nodes: [Entry], node: Int) {
  require is_tournament(nodes), 1 <= node < nodes.size
  decreases node
  claim beats(nodes[1], nodes[node])

  if node > 1 { root_beats(nodes, node / 2) }
}

proof fn holds_an_entry(nodes: [Entry], node: Int) {
  require is_tournament(nodes), 1 <= node < nodes.size
  decreases nodes.size - node
  claim nodes[node].number < nodes.size / 2
  claim nodes[node] == nodes[nodes.size / 2 + nodes[node].number]

  if node < nodes.size / 2 {
    holds_an_entry(nodes, 2 * node)
    holds_an_entry(nodes, 2 * node + 1)
  }
}
