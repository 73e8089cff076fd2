// This file is only here for its proofs. A generic function is proved for the types and comparisons
// that it's called with. These are integers and floats in their usual order, and integers under any
// comparison. Each claim is about the calls that return or fail, and doesn't rule out a panic.

import ./core/kruskal_wallis
import ./core/ranking
import ./core/signed_rank
import ./core/tails { is_p_value }
import ./ranktests { Alternative, KruskalWallis, Pair, Problem, RankSum, SignedRank }
import ./core/proofs/arrangements { sample_totals, subset_totals }

// The first and last places that a value could take add up to twice their average.
spec fn doubled_rank(values: [Int], value: Int) -> Int {
  (values.count(other => other < value) + 1) + values.count(other => other <= value)
}

spec fn ranks_of(values: [Int]) -> [Int] { values.map(value => doubled_rank(values, value)) }

pub fn rank_sum_of_integers(
  first: [Int],
  second: [Int],
  alternative: Alternative,
  work_limit: Size,
) -> RankSum fails Problem {
  spec pool = first + second
  spec ranks = ranks_of(pool)

  // Only an empty sample is refused.
  claim if first.is_empty() {
    fails :empty_sample(0)
  } else if second.is_empty() {
    fails :empty_sample(1)
  } else {
    succeeds
  }

  // An exact p-value counts every choice of the first sample's ranks, and those that are as
  // extreme.
  claim if succeeds and result.p_value is :exact(ratio) {
    is_p_value(
      ratio,
      sample_totals(ranks, first.size),
      ranks[..first.size].sum(),
      first.size * (pool.size + 1),
      alternative,
    )
  }

  // Each pair of values counts once, for the right side.
  claim if succeeds {
    result.matchup.wins == first.sum(a => second.count(b => b < a))
      and result.matchup.ties == first.sum(a => second.count(b => b == a))
      and result.matchup.losses == first.sum(a => second.count(b => b > a))
  }

  prove ranking.ranks_by(pool, (a, b) => a <= b) == ranks
  proof ranks_add_up(pool)
  proof ranks_keep_matchups(first, second)
  prove ranking.is_order(pool, (a, b) => a <= b)
  found = ranktests.rank_sum(first, second, (a, b) => a <= b, alternative, work_limit)
  prove found.is_right_for(ranks, first.size, alternative)
  found
}

pub fn rank_sum_of_floats(
  first: [F64],
  second: [F64],
  alternative: Alternative,
  work_limit: Size,
) -> RankSum fails Problem {
  // Only an empty sample or a NaN is refused.
  claim fails == (first.is_empty() or second.is_empty() or (first + second).any(x => x.is_nan()))

  ranktests.rank_sum(first, second, (a, b) => a <= b, alternative, work_limit)
}

pub fn signed_rank_of_integers(
  differences: [Int],
  alternative: Alternative,
  work_limit: Size,
) -> SignedRank fails Problem {
  spec gains = differences.filter(d => d > 0)
  spec nonzero = gains + differences.filter(d => d < 0)
  spec magnitudes = nonzero.map(d => d.abs())
  spec ranks = ranks_of(magnitudes)

  // Only an empty sample is refused.
  claim if differences.is_empty() { fails :empty_sample(0) } else { succeeds }

  // An exact p-value counts every choice of signs, and those that are as extreme.
  claim if succeeds and result.p_value is :exact(ratio) {
    is_p_value(ratio, subset_totals(ranks), ranks[..gains.size].sum(), ranks.sum() / 2, alternative)
  }

  claim if succeeds {
    result.matchup.wins == differences.count(d => d > 0)
      and result.matchup.ties == differences.count(d => d == 0)
      and result.matchup.losses == differences.count(d => d < 0)
  }

  proof ranks_add_up(magnitudes)
  proof ranks_by_magnitude(nonzero)
  found = ranktests.signed_rank(differences, alternative, work_limit)
  prove found.is_right_for(ranks, gains.size, alternative)
  found
}

pub fn kruskal_wallis_of_integers(samples: [List<Int>], work_limit: Size) -> KruskalWallis
    fails Problem {
  spec pool = samples.flat_map(sample => sample)
  spec sizes = samples.map(sample => sample.size)

  // Only too few samples or an empty one is refused.
  claim if samples.size < 2 {
    fails :too_few_samples
  } else if samples.find_where(sample => sample.is_empty()) is some(at) {
    fails :empty_sample(at)
  } else {
    succeeds
  }

  // An exact p-value counts every deal of the ranks, and those whose H is as high.
  claim if succeeds and result.p_value is :exact(ratio) {
    kruskal_wallis.is_p_value(ratio, ranks_of(pool), sizes)
  }

  prove ranking.ranks_by(pool, (a, b) => a <= b) == ranks_of(pool)
  proof ranks_add_up(pool)
  prove ranking.is_order(pool, (a, b) => a <= b)
  found = ranktests.kruskal_wallis(samples, (a, b) => a <= b, work_limit)
  prove found.is_right_for(ranks_of(pool), sizes)
  found
}

pub fn kruskal_wallis_of_floats(samples: [List<F64>], work_limit: Size) -> KruskalWallis
    fails Problem {
  claim fails
    == (samples.size < 2 or samples.any(sample => sample.is_empty() or sample.any(x => x.is_nan())))

  ranktests.kruskal_wallis(samples, (a, b) => a <= b, work_limit)
}

pub fn pairwise_of_integers(
  samples: [List<Int>],
  control: Int?,
  alternative: Alternative,
  work_limit: Size,
) -> List<Pair> fails Problem {
  // Only too few samples, an empty one or a control that isn't one of them is refused.
  claim fails
    == (samples.size < 2
      or samples.any(sample => sample.is_empty())
      or (control is some(at) and samples.get(at) is none))

  ranktests.pairwise(samples, (a, b) => a <= b, control, alternative, work_limit)
}

// Any comparison at all can be written as the set of pairs for which it says yes.
pub type Answers = Set<(Int, Int)>

pub fn rank_sum_by_any_comparison(
  first: [Int],
  second: [Int],
  answers: Answers,
  alternative: Alternative,
  work_limit: Size,
) -> RankSum fails Problem {
  // Up to 200 values are accepted just when the comparison puts them in order.
  claim if first.size > 0 and second.size > 0 and first.size + second.size <= 200 {
    if ranking.is_order(first + second, (a, b) => answers.has((a, b))) {
      succeeds
    } else {
      fails :not_an_order
    }
  }

  ranktests.rank_sum(first, second, (a, b) => answers.has((a, b)), alternative, work_limit)
}

pub fn kruskal_wallis_by_any_comparison(
  samples: [List<Int>],
  answers: Answers,
  work_limit: Size,
) -> KruskalWallis fails Problem {
  spec pool = samples.flat_map(sample => sample)

  // Up to 200 values are accepted just when the comparison puts them in order.
  claim if samples.size >= 2 and samples.all(sample => sample.size > 0) and pool.size <= 200 {
    if ranking.is_order(pool, (a, b) => answers.has((a, b))) {
      succeeds
    } else {
      fails :not_an_order
    }
  }

  ranktests.kruskal_wallis(samples, (a, b) => answers.has((a, b)), work_limit)
}

pub fn pairwise_by_any_comparison(
  samples: [List<Int>],
  answers: Answers,
  control: Int?,
  alternative: Alternative,
  work_limit: Size,
) -> List<Pair> fails Problem {
  spec pool = samples.flat_map(sample => sample)

  // Up to 200 values are only accepted if they're in order all together, and not just pair by pair.
  claim if succeeds and pool.size <= 200 { ranking.is_order(pool, (a, b) => answers.has((a, b))) }

  ranktests.pairwise(samples, (a, b) => answers.has((a, b)), control, alternative, work_limit)
}

pub fn ranks_by_any_comparison(values: [Int], answers: Answers) -> List<Int> {
  // The comparison agrees with the ranks of up to 200 values, for every pair and both ways round.
  claim if succeeds and values.size <= 200 {
    every i, a in values {
      every j, b in values { answers.has((a, b)) == (result[i] <= result[j]) }
    }
  }

  ranking.ranks(values, (a, b) => answers.has((a, b)))
}

pub fn integer_ranks(values: [Int]) -> List<Int> {
  claim succeeds and result.size == values.size
  claim succeeds and every i, value in values { result[i] == doubled_rank(values, value) }

  ranking.ranks(values, (a, b) => a <= b)
}

// A relabeling that keeps the values' order keeps their ranks, which are all that a test goes on.
pub fn relabeling_keeps_ranks(values: [Int], labels: [Int]) -> Bool {
  require labels.size == values.size
  require every i in 0..values.size {
    every j in 0..values.size { (values[i] <= values[j]) == (labels[i] <= labels[j]) }
  }

  claim succeeds and result

  integer_ranks(values) == integer_ranks(labels)
}

pub fn compares_magnitudes(a: Int, b: Int) -> Bool {
  claim never panics
  claim result == (a.abs() <= b.abs())

  signed_rank.magnitude_at_most(a, b)
}

proof fn ranks_add_up(values: [Int]) {
  claim ranking.are_ranks(ranks_of(values))

  pairs_add_up(values, values)
  prove ranks_of(values).sum() == values.sum(value => doubled_rank(values, value))
  prove every value in values { values.count(other => other < value) < values.size }
}

// Of any two values, either the second is lower or the first is at most the second.
proof fn pairs_add_up(first: [Int], second: [Int]) {
  claim first.sum(a => second.count(b => b < a)) + second.sum(b => first.count(a => a <= b))
    == first.size * second.size

  if first.last() is some(last) {
    rest = first[..first.size - 1]
    pairs_add_up(rest, second)
  }
}

proof fn ranks_keep_matchups(first: [Int], second: [Int]) {
  spec mine = ranks_of(first + second)[..first.size]
  spec theirs = ranks_of(first + second)[first.size..]
  claim mine.sum(a => theirs.count(b => b < a)) == first.sum(a => second.count(b => b < a))
  claim mine.sum(a => theirs.count(b => b == a)) == first.sum(a => second.count(b => b == a))
  claim mine.sum(a => theirs.count(b => b > a)) == first.sum(a => second.count(b => b > a))

  prove every i, a in first {
    every j, b in second {
      (theirs[j] < mine[i]) == (b < a) and (theirs[j] > mine[i]) == (b > a)
    }
  }
}

proof fn ranks_by_magnitude(values: [Int]) {
  require every value in values { Int.min_value() <= value <= Int.max_value() }

  spec magnitudes = values.map(d => d.abs())
  claim ranking.is_order(values, (a, b) => signed_rank.magnitude_at_most(a, b))
  claim ranking.ranks_by(values, (a, b) => signed_rank.magnitude_at_most(a, b))
    == ranks_of(magnitudes)

  prove every a in values {
    every b in values { signed_rank.magnitude_at_most(a, b) == (a.abs() <= b.abs()) }
  }
}
