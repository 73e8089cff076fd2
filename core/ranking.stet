// Turns values into ranks. This is the only module that sees a caller's comparison, so nothing
// after it can depend on more than the values' order.
//
// A shared rank can end in a half, so every rank in this package is doubled to keep it whole: the
// ranks 1, 2.5, 2.5 and 4 are written 2, 5, 5 and 8.

part proofs/ranking

import ./proofs/arrangements { repeated }

// Up to this many values, the comparison is checked on every pair. That takes n^2 calls of it.
const max_fully_checked = 200

// The comparison said that a value isn't at most itself, or contradicted its other answers.
pub data NotAnOrder {}

// All the values that share one rank. A value that ties with no other is a Tie of size 1.
pub data Tie { rank: Int, size: Size }

// A value, and where it stood before sorting.
type Entry<T> { value: read T, origin: Int }

// Returns the doubled rank of each value, in the order that the values were given.
pub fn ranks<T>(values: [T], at_most: fn(T, T) -> Bool) -> List<Int> fails NotAnOrder {
  claim if succeeds { result.size == values.size }
  claim if is_order(values, at_most) { succeeds and result == ranks_by(values, at_most) }
  claim if succeeds {
    every value in values { at_most(value, value) }
  }

  // The comparison never contradicts the ranks of up to 200 values.
  claim if succeeds and values.size <= 200 { agrees_with(values, result, at_most) }

  found = ranks_by_sorting(values, at_most)
  if values.size <= max_fully_checked and not is_agreed(values, found, at_most) {
    fail NotAnOrder {}
  }

  found
}

// Says whether the comparison agrees with the ranks for every pair of values, both ways round.
fn is_agreed<T>(values: [T], ranks: [Int], at_most: fn(T, T) -> Bool) -> Bool {
  claim if ranks.size == values.size { result == agrees_with(values, ranks, at_most) }

  for i, a in values {
    for j, b in values {
      if at_most(a, b) != (ranks[i] <= ranks[j]) { return false }
    }
  }

  true
}

// Ranks any number of values, with only a few checks of the comparison for each.
fn ranks_by_sorting<T>(values: [T], at_most: fn(T, T) -> Bool) -> List<Int> fails NotAnOrder {
  claim if succeeds { result.size == values.size }
  claim if is_order(values, at_most) { succeeds and result == ranks_by(values, at_most) }
  claim if succeeds {
    every value in values { at_most(value, value) }
  }

  // Under `<=` this finds every NaN. One that the comparison lets tie with itself gets past it.
  if values.any(value => not at_most(value, value)) { fail NotAnOrder {} }

  var entries = List<Entry<T>>()
  for origin, value in values { entries.push(Entry { value, origin }) }
  spec unsorted = entries
  prove unsorted.size == values.size
  prove every i, entry in unsorted { entry.origin == i and identical(entry.value, values[i]) }
  entries.sort_with((a, b) => not at_most(b.value, a.value))
  sorted_ranks = ranks_of_sorted(entries, (a, b) => at_most(a.value, b.value))

  var found = List.filled(values.size, 0)
  for place, entry in entries {
    invariant every done in 0..place { found[entries[done].origin] == sorted_ranks[done] }

    found[entry.origin] = sorted_ranks[place]
  }

  prove if is_order(values, at_most) {
    every entry in entries {
      found[entry.origin] == doubled_rank(values, entry.value, at_most)
    }
  } by {
    prove every place, entry in entries {
      sorted_ranks[place] == doubled_rank(values, entry.value, at_most)
    }
  }

  found
}

// Gives each run of ties the sum of its first and last places.
fn ranks_of_sorted<T>(values: [T], at_most: fn(T, T) -> Bool) -> List<Int> fails NotAnOrder {
  spec is_valid = is_order(values, at_most) and is_rising(values, at_most)
  claim if succeeds { result.size == values.size }
  claim if is_valid {
    succeeds and every i, value in values { result[i] == doubled_rank(values, value, at_most) }
  }

  var found = List<Int>()
  for place, last in values {
    invariant if is_valid and place < values.size { at_most(values[place], values[found.size]) }
    invariant if is_valid and place < values.size {
      every i in 0..found.size { not at_most(values[found.size], values[i]) }
    }

    invariant if is_valid {
      every i in 0..found.size { found[i] == doubled_rank(values, values[i], at_most) }
    }

    start = found.size
    end = place + 1
    if end < values.size {
      if not at_most(last, values[end]) { fail NotAnOrder {} }
      if at_most(values[end], last) { continue }
    }

    // The comparisons above are all that a run of one value needs.
    if end - start > 1 and not is_tie(values, start, end, at_most) { fail NotAnOrder {} }
    prove every i in start..end {
      if is_valid { doubled_rank(values, values[i], at_most) == start + 1 + end }
    } by {
      if is_valid { rank_in_run(values, values[i], start, end, at_most) }
    }

    found.grow_to(end, start + 1 + end)
  }

  found
}

// Says whether each value of a run ties with both of its ends, and lies strictly between the values
// on either side of it. Under a tolerance, a value can tie with its neighbors and still fail that.
fn is_tie<T>(values: [T], start: Int, end: Int, at_most: fn(T, T) -> Bool) -> Bool {
  require 0 <= start < end <= values.size

  values[start..end].all(value => {
    at_most(value, values[start])
      and at_most(values[start], value)
      and at_most(value, values[end - 1])
      and at_most(values[end - 1], value)
      and (start == 0 or not at_most(value, values[start - 1]))
      and (end == values.size or not at_most(values[end], value))
  })
}

// Gathers equal ranks, from the lowest up.
pub fn ties_of(ranks: [Int]) -> List<Tie> {
  claim is_permutation(ranks_in(result), ranks)

  sorted = ranks.sorted()
  runs = sorted.chunks_by(rank => rank)
  ties = runs.map(run => Tie { rank: run[0], size: run.size })
  prove every i, tie in ties { runs[i] == repeated(tie.rank, tie.size) }
  prove every n in 0..=ties.size { ranks_in(ties[..n]) == runs[..n].flat_map(run => run) }
  prove runs.flat_map(run => run) == sorted
  ties
}

// Returns the sum of the squares of the ranks' distances from their mean. Ties make it smaller,
// which is how the approximations allow for them.
pub fn spread(ranks: [Int]) -> F64 {
  mean = ranks.size + 1
  F64(ranks.sum(rank => i128(rank - mean) * (rank - mean)))
}
