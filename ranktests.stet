// Compares samples of any ordered type by their ranks. A p-value is counted exactly, with the ties
// as they fell, unless that would pass a work limit. Then it's approximated, and says so.
//
//     found = ranktests.rank_sum([4, 5, 5, 3, 5], [2, 3, 1, 3, 4], (a, b) => a <= b)
//     Console.print("p = {found.p_value}, with {found.matchup}")

pub module

import ./core/holm
import ./core/kruskal_wallis as many_samples
import ./core/matchup
import ./core/p_value
import ./core/pairs
import ./core/rank_sum as two_samples
import ./core/ranking
import ./core/ratios
import ./core/signed_rank as paired
import ./core/tails
import ./core/work { Budget }

pub type Alternative = tails.Alternative
pub type KruskalWallis = many_samples.KruskalWallis
pub type Matchup = matchup.Matchup
pub type Pair = pairs.Pair
pub type PValue = p_value.PValue
pub type Ratio = ratios.Ratio
pub type RankSum = two_samples.RankSum
pub type SignedRank = paired.SignedRank

// How many steps a test may spend on an exact count, unless its caller says otherwise. A step is
// about one operation on a 64-bit word. The worst data that we found took under 2 seconds and
// 400 MB.
pub const default_work_limit = 500_000_000

// Why some data can't be tested. Positions count from 0.
pub type Problem =
  | too_few_samples
  | empty_sample(Int)
  | not_a_number(Int)
  | not_an_order
  | not_a_p_value(Int)
  | no_such_control(Int)

pub Problem is Shown {
  fn text(self) -> Text {
    match self {
      :too_few_samples => "there must be at least two samples to compare"
      :empty_sample(position) => "the sample at position {position} is empty"
      :not_a_number(position) => "the difference at position {position} is a NaN"
      :not_an_order =>
        "the values can't be put in order: compare with <= and not <, " + "and leave out any NaN"
      :not_a_p_value(position) => "the p-value at position {position} isn't a number from 0 to 1"
      :no_such_control(position) => "there's no sample at position {position} to be the control"
    }
  }
}

// Tests whether the values of one sample tend to be higher than those of another, independent one.
// `at_most(a, b)` says whether a ranks no higher than b, as `a <= b` does.
pub fn rank_sum<T>(
  first: [T],
  second: [T],
  at_most: fn(T, T) -> Bool,
  alternative: Alternative = :two_sided,
  work_limit: Size = default_work_limit,
) -> RankSum fails Problem {
  // The count gets the caller's whole limit, and only the meter's refusal makes it approximate.
  claim before Budget.new(limit) { limit == work_limit }
  claim if succeeds and not result.p_value.is_exact() { Budget.foresee failed _ }

  // proved.stet spells this out in terms of the values.
  spec their_ranks = ranking.ranks_by(first + second, at_most)
  claim if succeeds and ranking.is_order(first + second, at_most) {
    result.is_right_for(their_ranks, first.size, alternative)
  }

  claim if first.is_empty() {
    fails :empty_sample(0)
  } else if second.is_empty() {
    fails :empty_sample(1)
  } else {
    succeeds or (fails :not_an_order and not ranking.is_order(first + second, at_most))
  }

  claim if succeeds {
    every value in first + second { at_most(value, value) }
  }

  check_sizes([first.size, second.size])
  ranks = pooled_ranks([first, second], sample => sample, at_most)
  two_samples.of_ranks(ranks, first.size, alternative, work_limit)
}

// Tests whether paired differences, such as after minus before, tend to be above or below zero.
// They may be integers, floats or Decimals. A zero counts as a tie, and isn't ranked.
//
// Careful: differences tie only if they're equal, and in floats 0.3 - 0.2 isn't 0.2 - 0.1. Subtract
// integers or Decimals, or round the differences to the precision that they were measured to.
pub fn signed_rank<N: Number>(
  differences: [N],
  alternative: Alternative = :two_sided,
  work_limit: Size = default_work_limit,
) -> SignedRank fails Problem {
  claim before Budget.new(limit) { limit == work_limit }
  claim if succeeds and not result.p_value.is_exact() { Budget.foresee failed _ }

  spec positive = differences.filter(d => d > 0)
  spec nonzero = positive + differences.filter(d => d < 0)
  spec is_order = ranking.is_order(nonzero, (a, b) => paired.magnitude_at_most(a, b))
  spec their_ranks = ranking.ranks_by(nonzero, (a, b) => paired.magnitude_at_most(a, b))
  claim if succeeds and is_order { result.is_right_for(their_ranks, positive.size, alternative) }

  if differences.is_empty() { fail :empty_sample(0) }
  if differences.find_where(d => not (d <= d)) is some(at) { fail :not_a_number(at) }

  gains = differences.filter(d => d > 0)
  pool = gains + differences.filter(d => d < 0)
  ranks = ranking.ranks(pool, (a, b) => paired.magnitude_at_most(a, b)) catch _ {
    panic("magnitudes are in order, once there's no NaN")
  }

  paired.of_ranks(ranks, gains.size, differences.size - pool.size, alternative, work_limit)
}

// Tests whether any of two or more independent samples tends to have higher values than the others.
// `at_most(a, b)` says whether a ranks no higher than b, as `a <= b` does.
pub fn kruskal_wallis<T>(
  samples: [List<T>],
  at_most: fn(T, T) -> Bool,
  work_limit: Size = default_work_limit,
) -> KruskalWallis fails Problem {
  claim before Budget.new(limit) { limit == work_limit }
  claim if succeeds and not result.p_value.is_exact() { Budget.foresee failed _ }

  spec values = samples.flat_map(sample => sample)
  spec their_ranks = ranking.ranks_by(values, at_most)
  claim if succeeds and ranking.is_order(values, at_most) {
    result.is_right_for(their_ranks, samples.map(sample => sample.size))
  }

  claim if samples.size < 2 {
    fails :too_few_samples
  } else if samples.find_where(sample => sample.is_empty()) is some(at) {
    fails :empty_sample(at)
  } else {
    succeeds or (fails :not_an_order and not ranking.is_order(values, at_most))
  }

  claim if succeeds {
    every value in values { at_most(value, value) }
  }

  sizes = samples.map(sample => sample.size)
  check_sizes(sizes)
  ranks = pooled_ranks(samples, sample => sample[..], at_most)
  many_samples.of_ranks(ranks, sizes, work_limit)
}

// Adjusts the p-values of several tests by Holm's method, and returns each in its place. If all are
// exact, so are the results. If any is approximate, they all are.
pub fn adjust(p_values: [PValue]) -> List<PValue> fails Problem {
  claim if p_values.find_where(p => p is :approximate(x) and (x.is_nan() or x < 0.0 or x > 1.0))
      is some(at) {
    fails :not_a_p_value(at)
  } else {
    succeeds
  }

  claim if succeeds { holm.is_adjustment(result, p_values) }
  claim if succeeds {
    every i, own in p_values { holm.is_within_bounds(result[i], own) }
  }

  if p_values.find_where(p => not holm.is_valid(p)) is some(at) { fail :not_a_p_value(at) }

  holm.adjust(p_values)
}

// Says which samples differ, by a rank-sum test of each pair, with the p-values adjusted together.
// Each pair is ranked by itself, and gets the whole work limit. If `control` is a sample's
// position, the pairs are just each other sample against that one.
pub fn pairwise<T>(
  samples: [List<T>],
  at_most: fn(T, T) -> Bool,
  control: Int? = none,
  alternative: Alternative = :two_sided,
  work_limit: Size = default_work_limit,
) -> List<Pair> fails Problem {
  claim before Budget.new(limit) { limit == work_limit }

  spec values = samples.flat_map(sample => sample)
  claim if samples.size < 2 {
    fails :too_few_samples
  } else if samples.find_where(sample => sample.is_empty()) is some(at) {
    fails :empty_sample(at)
  } else if control is some(at) and (at < 0 or at >= samples.size) {
    fails :no_such_control(at)
  } else {
    succeeds or (fails :not_an_order and not ranking.is_order(values, at_most))
  }

  claim if succeeds {
    pairs.lists_all(result.map(pair => (pair.first, pair.second)), samples.size, control)
  }

  claim if succeeds {
    every pair in result {
      rank_sum(
        samples[pair.first],
        samples[pair.second],
        at_most,
        alternative,
        work_limit,
      ) returns alone
        and identical(alone, RankSum {
          p_value: pair.p_value,
          matchup: pair.matchup,
          statistic: pair.statistic,
        })
    }
  }

  claim if succeeds {
    holm.is_adjustment(result.map(pair => pair.adjusted), result.map(pair => pair.p_value))
  }

  claim if succeeds {
    every pair in result { holm.is_within_bounds(pair.adjusted, pair.p_value) }
  }

  check_sizes(samples.map(sample => sample.size))
  if control is some(at) and not (0 <= at < samples.size) { fail :no_such_control(at) }
  check_order(samples, at_most)

  positions = pairs.positions(samples.size, control)
  tests = positions.map(((first, second)) => {
    // The search that finds this by itself is long, and doesn't always succeed.
    proof ranking.any_two_are_in_order(samples, first, second, at_most)
    rank_sum(samples[first], samples[second], at_most, alternative, work_limit)
  })

  adjusted = holm.adjust(tests.map(found => found.p_value))
  List.filled_by(positions.size, i => Pair {
    first: positions[i].0,
    second: positions[i].1,
    p_value: tests[i].p_value,
    adjusted: adjusted[i],
    matchup: tests[i].matchup,
    statistic: tests[i].statistic,
  })
}

// Refuses fewer than two samples, and then the first empty one.
fn check_sizes(sizes: [Int]) fails Problem {
  if sizes.size < 2 { fail :too_few_samples }
  if sizes.find(0) is some(at) { fail :empty_sample(at) }
}

// Refuses samples that can't be ranked all together, though any two of them may be in order.
fn check_order<T>(samples: [List<T>], at_most: fn(T, T) -> Bool) fails Problem {
  _ = pooled_ranks(samples, sample => sample[..], at_most)
}

// Ranks the values of all the samples together, one sample after another. `values_in` lets the
// samples be Lists or slices, with no list of slices to build first.
fn pooled_ranks<Sample, T>(
  samples: [Sample],
  values_in: fn(Sample) -> [T],
  at_most: fn(T, T) -> Bool,
) -> List<Int> fails Problem {
  spec values = samples.flat_map(sample => values_in(sample))
  claim if ranking.is_order(values, at_most) {
    succeeds and result == ranking.ranks_by(values, at_most)
  }

  claim succeeds or fails :not_an_order
  claim if succeeds {
    result.size == values.size and every value in values { at_most(value, value) }
  }

  claim if succeeds and values.size <= 200 { ranking.agrees_with(values, result, at_most) }

  var pool = List<read T>()
  for sample in samples {
    for value in values_in(sample) { pool.push(value) }
  }

  prove identical(pool, values)
  ranking.ranks(pool, (a, b) => at_most(a, b)) catch _ { fail :not_an_order }
}
