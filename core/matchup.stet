// How often one group beats another.

part proofs/matchup

// The pairs in which the first side had the higher value, the same value and the lower value.
pub data Matchup { wins: Int, ties: Int, losses: Int } where wins >= 0 and ties >= 0 and losses >= 0

// Sets each rank of `first` against each rank of `second`.
pub fn between(first: [Int], second: [Int]) -> Matchup {
  claim result.wins == first.sum(a => second.count(b => b < a))
  claim result.ties == first.sum(a => second.count(b => b == a))
  claim result.losses == first.sum(a => second.count(b => b > a))
  claim result.wins + result.ties + result.losses == first.size * second.size

  opponents = second.sorted()
  var wins = 0, ties = 0, losses = 0
  for done, rank in first {
    // The losses follow, since they're the rest of the pairs.
    invariant wins == first[..done].sum(a => second.count(b => b < a))
    invariant ties == first[..done].sum(a => second.count(b => b == a))

    below = opponents.partition_point(other => other < rank)
    not_above = opponents.partition_point(other => other <= rank)
    proof count_of_prefix(opponents, below, b => b < rank)
    proof count_of_prefix(opponents, not_above, b => b <= rank)
    prove below == second.count(b => b < rank)
    prove not_above == second.count(b => b <= rank)
    proof trichotomy(second, rank)
    wins += below
    ties += not_above - below
    losses += opponents.size - not_above
  }

  Matchup { wins, ties, losses }
}

pub fn Matchup.pairs(self) -> Int { @wins + @ties + @losses }

// Returns the share of the pairs that the first side wins, with a tie as half a win. It's 0.5 if
// the sides are evenly matched.
pub fn Matchup.win_rate(self) -> F64 { (F64(@wins) + F64(@ties) / 2.0) / F64(@pairs()) }

pub Matchup is Shown {
  fn text(self) -> Text {
    "{@wins.with_noun("win", "wins")}, {@ties.with_noun("tie", "ties")}, "
      + @losses.with_noun("loss", "losses")
  }
}
