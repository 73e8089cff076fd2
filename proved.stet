// This file is only here for its proofs. A generic function is proved for the types and comparisons
// that it's called with, and these are integers in their usual order.

import ./core/ranking
import ./core/signed_rank

// The first and last places that a value could take add up to twice their average.
spec fn doubled_rank(values: [Int], value: Int) -> Int {
  (values.count(other => other < value) + 1) + values.count(other => other <= value)
}

pub fn integer_ranks(values: [Int]) -> List<Int> {
  claim succeeds and result.size == values.size
  claim succeeds and every i, value in values { result[i] == doubled_rank(values, value) }

  ranking.ranks(values, (a, b) => a <= b)
}

// A relabeling that keeps the values' order keeps their ranks, which are all that a test goes on.
pub fn relabeling_keeps_ranks(values: [Int], labels: [Int]) -> Bool {
  require labels.size == values.size
  require every i in 0..values.size {
    every j in 0..values.size { (values[i] <= values[j]) == (labels[i] <= labels[j]) }
  }

  claim succeeds and result

  integer_ranks(values) == integer_ranks(labels)
}

pub fn compares_magnitudes(a: Int, b: Int) -> Bool {
  claim never panics
  claim result == (a.abs() <= b.abs())

  signed_rank.magnitude_at_most(a, b)
}
