// Keeps track of which of some players, numbered from 0, weighs the most. Finding it takes constant
// time, and changing a weight takes logarithmic time. A scan wouldn't do: with nearly as many
// partitions as pages, almost every new page needs a victim.

pub data Winner { player: Size, weight: Size }

// The tree is laid out in rows of `fan_out` scores, which each fill one cache line. Row 0 has only
// the root, at its end. The root's children are row 1, the next node's are row 2, and so on.
const fan_out = 8
const root = fan_out - 1

fn row_of_children(node: Size) -> Int { node - root + 1 }

fn parent(node: Size) -> Size { root + node / fan_out - 1 }

// Each match knocks out all but one of its players, and all but one of the whole field have to go.
fn match_count(size: Size) -> Int { (size - 1).ceil_div(fan_out - 1) }

// A tournament. Player 0's score is at `first_leaf`, and the others follow. Every node from the
// root up to there has the best score of its children. Spare leaves at the end score 0.
pub type Ranking {
  pub readonly size: Size,
  first_leaf: Size,
  scores: List<Int>,
  pub readonly total: Int,
}
  claim is_tournament(@scores, @first_leaf, @size)

// A greater weight has a greater score, and so does a lower player with the same weight. It
// only overflows if there are billions of both players and pages.
fn score(player: Size, weight: Size, size: Size) -> Int { weight * size + (size - 1 - player) }

// Every weight starts at 0.
pub fn Ranking.new(size: Size) -> Ranking {
  claim result.size == size and every player in 0..size { result.weight(player) == 0 }
  claim result.total == 0

  matches = match_count(size)
  first_leaf = root + matches
  var scores = List.filled(fan_out * (matches + 1), 0)
  for player in 0..size { scores[first_leaf + player] = score(player, 0, size) }
  for node in reverse root..first_leaf { scores[node] = best_child(scores, node) }
  Ranking { size, first_leaf, scores, total: 0 }
}

pub fn Ranking.weight(self, player: Size) -> Int {
  require player < @size

  @scores[@first_leaf + player] / @size
}

pub fn Ranking.set(edit self, player: Size, weight: Size) {
  require player < @size
  claim @size == old @size and @weight(player) == weight
  claim @total == old @total + weight - (old self).weight(player)
  claim every other in 0..@size {
    other == player or @weight(other) == (old self).weight(other)
  }

  @total += weight - @weight(player)
  var node = @first_leaf + player
  @scores[node] = score(player, weight, @size)
  while node > root {
    invariant every other in root..@first_leaf {
      other == parent(node) or is_decided(@scores, other)
    }

    node = parent(node)
    @scores[node] = best_child(@scores, node)
  }
}

// Adds 1 to a weight. That's quicker than `set`, since no other score has to be read.
pub fn Ranking.increment(edit self, player: Size) {
  require player < @size
  claim @size == old @size and @weight(player) == (old self).weight(player) + 1
  claim @total == old @total + 1
  claim every other in 0..@size {
    other == player or @weight(other) == (old self).weight(other)
  }

  @total += 1
  var node = @first_leaf + player
  raised = @scores[node] + @size
  @scores[node] = raised
  while node > root {
    invariant every other in root..@first_leaf {
      if node > root and other == parent(node) {
        greatest_child(@scores, other) == max(@scores[other], raised)
      } else {
        is_decided(@scores, other)
      }
    }

    node = parent(node)
    @scores[node] = max(@scores[node], raised)
  }
}

pub fn Ranking.prefetch(self, player: Size) { @scores.prefetch(@first_leaf + player) }

// Returns the player with the greatest weight, and of those the lowest.
pub fn Ranking.heaviest(self) -> Winner? {
  claim (result is none) == (@size == 0)
  claim if result is some(best) {
    best.player < @size and best.weight == @weight(best.player) and every other in 0..@size {
      @weight(other) < best.weight or (@weight(other) == best.weight and best.player <= other)
    }
  }

  if @size == 0 { return none }

  prove every other in 0..@size { @scores[@first_leaf + other] <= @scores[root] } by {
    root_beats(@scores, @first_leaf, @size, @first_leaf + other)
  }

  proof holds_a_leaf(@scores, @first_leaf, @size, root)

  Winner { player: @size - 1 - @scores[root] % @size, weight: @scores[root] / @size }
}

fn best_child(scores: [Int], node: Size) -> Int {
  row = scores.chunk(row_of_children(node), fan_out)
  max(max(max(row[0], row[1]), max(row[2], row[3])), max(max(row[4], row[5]), max(row[6], row[7])))
}

// The rest is only for the proofs.

// A node's children run from its own first child up to the next node's.
spec fn first_child(node: Int) -> Int { fan_out * (node - root + 1) }

spec fn is_decided(scores: [Int], node: Int) -> Bool {
  root <= node
    and first_child(node + 1) <= scores.size
    and scores[node] == greatest_child(scores, node)
}

spec fn greatest_child(scores: [Int], node: Int) -> Int {
  require root <= node, first_child(node + 1) <= scores.size

  row = scores[first_child(node)..]
  max(max(max(row[0], row[1]), max(row[2], row[3])), max(max(row[4], row[5]), max(row[6], row[7])))
}

// It has a leaf for each player, and couldn't do with one match fewer.
spec fn is_tournament(scores: [Int], first_leaf: Size, size: Size) -> Bool {
  spare_leaves = scores.size - first_leaf - size
  scores.size == first_child(first_leaf)
    and 0 <= spare_leaves < fan_out - 1
    and (every player in 0..size {
      scores[first_leaf + player] >= 0 and scores[first_leaf + player] % size == size - 1 - player
    })
    and (every spare in first_leaf + size..scores.size { scores[spare] == 0 })
    and (every node in root..first_leaf { is_decided(scores, node) })
}

// A node holds the score of the player that it names, or else that of a spare leaf.
spec fn is_from_leaf(scores: [Int], first_leaf: Size, size: Size, node: Int) -> Bool {
  size > 0
    and 0 <= node < scores.size
    and first_leaf + size <= scores.size
    and scores[node] >= 0
    and (scores[node] == 0 or scores[node] == scores[first_leaf + size - 1 - scores[node] % size])
}

proof fn root_beats(scores: [Int], first_leaf: Size, size: Size, node: Size) {
  require is_tournament(scores, first_leaf, size), root <= node < scores.size
  decreases node
  claim scores[node] <= scores[root]

  if node > root { root_beats(scores, first_leaf, size, parent(node)) }
}

proof fn holds_a_leaf(scores: [Int], first_leaf: Size, size: Size, node: Size) {
  require is_tournament(scores, first_leaf, size), root <= node < scores.size, size > 0
  decreases scores.size - node
  claim is_from_leaf(scores, first_leaf, size, node)

  if node < first_leaf {
    prove every child in first_child(node)..first_child(node + 1) {
      is_from_leaf(scores, first_leaf, size, child)
    } by {
      holds_a_leaf(scores, first_leaf, size, child)
    }
  }
}
