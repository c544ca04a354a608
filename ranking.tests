expect Ranking(0).heaviest() is none

test "a tie goes to the lowest number, wherever the two are in the tree" {
  for size in 2..=20 {
    for high in 1..size {
      for low in 0..high {
        var ranking = Ranking(size)
        ranking.set(high, 5)
        ranking.set(low, 5)
        expect ranking.heaviest() == Winner { player: low, weight: 5 }
      }
    }
  }
}

type SmallSize = Int where 1 <= it <= 100
type SmallWeight = Int where 0 <= it <= 3

test "it agrees with a scan" (size: SmallSize, changes: List<(u8, SmallWeight?)>) {
  var ranking = Ranking(size), weights = List.filled(size, 0)
  for (pick, change) in changes {
    player = Int(pick) % size
    weight = change else (weights[player] + 1)
    if change is none { ranking.increment(player) } else { ranking.set(player, weight) }
    weights[player] = weight

    most = try weights.max()
    expect ranking.heaviest() == Winner { player: try weights.find(most), weight: most }
    expect ranking.weight(player) == weight and ranking.total == weights.sum()
  }
}
