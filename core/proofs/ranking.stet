// What an order is, and which ranks it gives.

part of ranking

// What's true of the doubled ranks of any values, however they tie.
pub spec fn are_ranks(ranks: [Int]) -> Bool {
  ranks.sum() == ranks.size * (ranks.size + 1)
    and every rank in ranks { 0 < rank <= 2 * ranks.size }
}

// The rank of each value in some ties.
pub spec fn ranks_in(ties: [Tie]) -> [Int] {
  last = ties.last() else return []
  ranks_in(ties[..ties.size - 1]) + repeated(last.rank, last.size)
}

// A value could take any place from just after the lower values to the last of its equals. Its
// doubled rank is the first of those places plus the last.
spec fn doubled_rank<T: Exact>(values: [T], value: T, at_most: fn(T, T) -> Bool) -> Int {
  (values.count(other => not at_most(value, other)) + 1)
    + values.count(other => at_most(other, value))
}

pub spec fn ranks_by<T: Exact>(values: [T], at_most: fn(T, T) -> Bool) -> [Int] {
  values.map(value => doubled_rank(values, value, at_most))
}

pub spec fn is_order<T: Exact>(values: [T], at_most: fn(T, T) -> Bool) -> Bool {
  (every a in values {
    every b in values { at_most(a, b) or at_most(b, a) }
  })
    and every a in values {
      every b in values {
        every c in values {
          if at_most(a, b) and at_most(b, c) { at_most(a, c) }
        }
      }
    }
}

// Says whether the comparison and the ranks give the same answer for every pair, both ways round.
pub spec fn agrees_with<T: Exact>(values: [T], ranks: [Int], at_most: fn(T, T) -> Bool) -> Bool {
  ranks.size == values.size and every i, a in values {
    every j, b in values { at_most(a, b) == (ranks[i] <= ranks[j]) }
  }
}

spec fn is_rising<T: Exact>(values: [T], at_most: fn(T, T) -> Bool) -> Bool {
  every i in 0..values.size {
    every j in i..values.size { at_most(values[i], values[j]) }
  }
}

proof fn rank_in_run<T: Exact>(
  values: [T],
  value: T,
  start: Int,
  end: Int,
  at_most: fn(T, T) -> Bool,
) {
  require 0 <= start <= end <= values.size
  require every i, other in values { at_most(value, other) == (i >= start) }
  require every i, other in values { at_most(other, value) == (i < end) }
  claim doubled_rank(values, value, at_most) == start + 1 + end
}

// If all the samples are in order together, so are any two of them.
pub proof fn any_two_are_in_order<T: Exact>(
  samples: [List<T>],
  first: Int,
  second: Int,
  at_most: fn(T, T) -> Bool,
) {
  require 0 <= first < samples.size, 0 <= second < samples.size
  claim if is_order(samples.flat_map(sample => sample), at_most) {
    is_order(samples[first] + samples[second], at_most)
  }
}
