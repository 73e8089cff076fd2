// Turns values into ranks. This is the only module that sees a caller's comparison, so nothing
// after it can depend on more than the values' order.
//
// A shared rank can end in a half, so every rank in this package is doubled to keep it whole: the
// ranks 1, 2.5, 2.5 and 4 are written 2, 5, 5 and 8.

// The comparison said that a value isn't at most itself, or contradicted its other answers.
pub data NotAnOrder {}

// All the values that share one rank. A value that ties with no other is a Tie of size 1.
pub data Tie { rank: Int, size: Size }

// Returns the doubled rank of each value, in the order that the values were given.
pub fn ranks<T>(values: [T], at_most: fn(T, T) -> Bool) -> List<Int> fails NotAnOrder {
  // This finds every NaN, which a strict comparison couldn't tell from a tie.
  if values.any(value => not at_most(value, value)) { fail NotAnOrder {} }

  var order: List<Int> = List.filled_by(values.size, i => i)
  order.sort_with((i, j) => not at_most(values[j], values[i]))

  var found = List.filled(values.size, 0), start = 0
  for end in 1..=order.size {
    last = order[end - 1]
    if end < order.size {
      if not at_most(values[last], values[order[end]]) { fail NotAnOrder {} }
      if at_most(values[order[end]], values[last]) { continue }
    }

    // Values that are only close to their neighbors, as under a tolerance, aren't a tie.
    if not at_most(values[last], values[order[start]]) { fail NotAnOrder {} }
    for at in start..end { found[order[at]] = start + end + 1 }
    start = end
  }

  found
}

// Gathers equal ranks, from the lowest up.
pub fn ties_of(ranks: [Int]) -> List<Tie> {
  ranks.sorted().chunks_by(rank => rank).map(run => Tie { rank: run[0], size: run.size })
}

// Returns the sum of the squares of the ranks' distances from their mean. Ties make it smaller,
// which is how the approximations allow for them.
pub fn spread(ranks: [Int]) -> F64 {
  mean = ranks.size + 1
  F64(ranks.sum(rank => i128(rank - mean) * (rank - mean)))
}
