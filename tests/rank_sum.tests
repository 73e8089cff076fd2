import big { Nat }
import ranktests { Alternative, RankSum }
import ./model
import ./p_values { approximates, counts }
import ./samples { Grade, Runner, at_most, events, in_words, ints, ratings }

type Sample = List<Grade> where 1 <= it.size <= 6

fn run(
  first: [Int],
  second: [Int],
  alternative: Alternative = :two_sided,
  work_limit: Size = ranktests.default_work_limit,
) -> RankSum {
  ranktests.rank_sum(first, second, at_most, alternative, work_limit)
}

// Hollander and Wolfe's permeability data, for which the published answer is U = 35, p = 0.1272.
const at_term = [80, 83, 189, 104, 145, 138, 191, 164, 73, 146]
const earlier = [115, 88, 90, 74, 121]

test "a textbook example" {
  found = run(at_term, earlier, :greater)
  expect counts(found.p_value) == "382/3003"
  expect found.statistic == 35.0
  expect found.matchup.win_rate() == 0.7
}

test "the counts are those of trying every arrangement" (first: Sample, second: Sample) {
  for alternative in Alternative.all {
    expect counts(run(ints(first), ints(second), alternative).p_value)
      == model.rank_sum(ints(first), ints(second), alternative)
  }
}

test "U counts half of the ties" { expect run(ratings[0], ratings[1]).statistic == 22.5 }

test "U and the matchup are the textbook's, under any limit" (
  first: Sample,
  second: Sample,
  limit: u16,
) {
  found = run(ints(first), ints(second), work_limit: limit)
  expect found.statistic == model.u(ints(first), ints(second))
  expect found.matchup.wins == first.sum(a => second.count(b => a > b))
  expect found.matchup.ties == first.sum(a => second.count(b => a == b))
  expect found.matchup.losses == first.sum(a => second.count(b => a < b))
}

test "a lopsided distribution's smaller tail isn't doubled" {
  expect counts(run([9], [1, 1, 1, 1], :greater).p_value) == "1/5"
  expect counts(run([9], [1, 1, 1, 1]).p_value) == "1/5"
}

test "relabeling in the same order changes nothing" (first: Sample, second: Sample, limit: u16) {
  relabeled =
    ranktests.rank_sum(in_words(first), in_words(second), (a, b) => a <= b, work_limit: limit)
  expect relabeled == run(ints(first), ints(second), work_limit: limit)
}

test "samples that don't overlap are 2 arrangements of a 24-digit number" {
  found = run(List.filled_by(40, i => i), List.filled_by(40, i => 100 + i))
  expect counts(found.p_value) == "2/107507208733336176461620"
}

test "a p-value too small for a float is still exact" {
  p = run(List.filled(600, 0), List.filled(600, 1)).p_value
  expect "{p}" == "<1e-300 (exact)"
  expect p.value() == 0.0
}

test "one value above 50,000 others is 2 of 50,001" {
  others = List.filled_by(50_000, i => i + 1)
  expect counts(run([50_001], others).p_value) == "2/50001"
  expect counts(run(others, [50_001]).p_value) == "2/50001"
  expect counts(run(others, [50_001], :less).p_value) == "1/50001"
  expect not run([50_001], others, work_limit: 0).p_value.is_exact()
}

test "one value against others counts their ranks, as trying each does" (one: Grade, more: Sample) {
  others = ints(more)
  for alternative in Alternative.all {
    expect counts(run([one], others, alternative).p_value)
      == model.rank_sum([one], others, alternative)
    expect counts(run(others, [one], alternative).p_value)
      == model.rank_sum(others, [one], alternative)
  }
}

test "one value costs a step or more for each different rank" {
  expect not run([0], List.filled_by(5000, i => i), work_limit: 4999).p_value.is_exact()
  expect run([0], List.filled_by(5000, i => i % 5), work_limit: 4999).p_value.is_exact()
}

// The expected digits come from summing the hypergeometric terms in Python's integers.
test "with two grades, it's Fisher's exact test" {
  found = run(events(170, 300), events(130, 300), :greater)
  :exact(ratio) = found.p_value else panic("it should be exact")
  digits = ratio.extreme.mul(Nat.from_u64(10).pow(30)).div_rem(ratio.all)?.quotient
  expect digits == Nat.parse_decimal("715314678768204655925204921")
}

// The expected values come from the textbook formula, in 30-digit arithmetic.
test "past the work limit, it's the normal approximation" {
  expect approximates(run(at_term, earlier, :less, 0).p_value, 0.900775348203994)
  expect approximates(run(at_term, earlier, :greater, 0).p_value, 0.122311802563492)
  expect approximates(run(earlier, at_term, :two_sided, 0).p_value, 0.244623605126983)
  expect approximates(run(ratings[0], ratings[1], :two_sided, 0).p_value, 0.041258044757493)
}

test "the approximation is the textbook's for any samples" (first: Sample, second: Sample) {
  for alternative in Alternative.all {
    expected = model.approximate_rank_sum(ints(first), ints(second), alternative)
    expect approximates(run(ints(first), ints(second), alternative, 0).p_value, expected)
  }
}

test "at the mean, the continuity correction doesn't take p past 1" {
  expect run([1, 4], [2, 3], :two_sided, 0).p_value == :approximate(1.0)
}

test "if every value ties, p is 1" {
  alternative = each(Alternative.all)
  expect counts(run([3, 3], [3, 3, 3], alternative).p_value) == "10/10"
  expect run([3, 3], [3, 3, 3], alternative, 0).p_value == :approximate(1.0)
}

test "values needn't be copied or have an order of their own" {
  fast: List<Runner> = [Runner { seconds: 50 }, Runner { seconds: 52 }]
  slow: List<Runner> = [Runner { seconds: 52 }, Runner { seconds: 61 }]
  found = ranktests.rank_sum(fast, slow, (a, b) => a.seconds >= b.seconds)
  expect "{found.matchup}" == "3 wins, 1 tie, 0 losses"
}

test "an empty sample is refused" {
  expect run([], [1]) fails :empty_sample(0)
  expect run([1], []) fails :empty_sample(1)
}
