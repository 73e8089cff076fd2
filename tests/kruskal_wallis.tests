import ranktests { KruskalWallis }
import sim
import tasks
import ./model
import ./p_values { approximates, counts }
import ./samples { Grade, at_most, events, grades, ints, ratings }

type Sample = List<Grade> where 1 <= it.size <= 3
type TinySample = List<Grade> where 1 <= it.size <= 2

fn run(samples: [List<Int>], work_limit: Size = ranktests.default_work_limit) -> KruskalWallis {
  ranktests.kruskal_wallis(samples, at_most, work_limit)
}

fn agrees_with_model(samples: List<List<Int>>) -> Bool {
  counts(run(samples).p_value) == model.kruskal_wallis(samples)
}

// Hollander and Wolfe's data on clearing dust, for which the published H is 0.771. The counts come
// from listing every deal in Python.
const clearance: List<List<Int>> = [[29, 30, 25, 26, 32], [38, 27, 40, 24], [28, 34, 37, 22, 20]]

test "a textbook example" {
  found = run(clearance)
  expect found.statistic.is_near(27.0 / 35.0, 1e-12)
  expect found.mean_ranks == [7.2, 9.0, 6.6]
  expect counts(found.p_value) == "179294/252252"
}

test "on two samples it counts as rank-sum does, but approximates without its correction" {
  expect counts(run(ratings).p_value) == "14/252"
  expect run(ratings).p_value == ranktests.rank_sum(ratings[0], ratings[1], at_most).p_value
  expect run(ratings).statistic.is_near(60.0 / 13.0, 1e-12)

  expect "{run(ratings, 0).p_value}" == "0.0317 (approximate)"
  rough = ranktests.rank_sum(ratings[0], ratings[1], at_most, work_limit: 0)
  expect "{rough.p_value}" == "0.0413 (approximate)"
}

test "the counts are those of trying every deal" (a: Sample, b: Sample, c: Sample) {
  expect agrees_with_model([ints(a), ints(b)])
  expect agrees_with_model([ints(a), ints(b), ints(c)])
}

test "and so they are for four groups" (
  a: TinySample,
  b: TinySample,
  c: TinySample,
  d: TinySample,
) {
  expect agrees_with_model([ints(a), ints(b), ints(c), ints(d)])
}

test "H and the mean ranks are the textbook's, under any limit" (
  a: Sample,
  b: Sample,
  c: Sample,
  limit: u16,
) {
  all: List<List<Int>> = [ints(a), ints(b), ints(c)]
  for groups in 2..=3 {
    samples = copy all[..groups]
    found = run(samples, limit)
    expect (found.statistic - model.h(samples)).abs() <= 1e-12
    expect found.mean_ranks == model.mean_ranks(samples)
  }
}

// The counts come from summing over every table of passes and failures in Python's integers.
test "large groups with two grades are counted exactly" {
  samples = [events(10, 40), events(20, 40), events(18, 30)]
  expect counts(run(samples).p_value)
    == "711654962531136128942231739935518894909673665920/"
      + "89943013358470304415015286032057492974367925585560"
}

test "relabeling in the same order changes nothing" (a: Sample, b: Sample, c: Sample, limit: u16) {
  samples: List<List<Int>> = [ints(a), ints(b), ints(c)]
  relabeled = samples.map(sample => sample.map(grade => (-F64(grade)).exp()))
  expect ranktests.kruskal_wallis(relabeled, (x, y) => x >= y, limit) == run(samples, limit)
}

test "any two groups meet as they would alone" (a: Sample, b: Sample, c: Sample) {
  samples: List<List<Int>> = [ints(a), ints(b), ints(c)]
  found = run(samples, 0)
  for i, first in samples {
    for j, second in samples {
      expect found.matchup(i, j) == ranktests.rank_sum(first, second, at_most).matchup
    }
  }
}

test "asking for the matchup of a group that isn't there panics" {
  found = run(grades)
  sim.allow_panics(1)
  expect tasks.isolated(() => found.matchup(0, 3)) fails tasks.StopReport { .. }
}

// The expected values come from the textbook formula, in 30-digit arithmetic.
test "past the work limit, it's the chi-squared approximation" {
  expect approximates(run(clearance, 0).p_value, 0.679964773578894)
  tied = run([[1, 2, 2, 3], [2, 3, 3, 4], [4, 4, 5], [3, 5, 5]], 0)
  expect tied.statistic.is_near(8.535315627405697, 1e-12)
  expect approximates(tied.p_value, 0.036151740900325)
}

test "if every value ties, p is 1 and H is 0" {
  expect run([[3], [3, 3], [3]]).statistic == 0.0
  expect counts(run([[3], [3, 3], [3]]).p_value) == "12/12"
  expect run([[3], [3, 3], [3]], 0).p_value == :approximate(1.0)
}

test "too few samples or an empty one is refused" {
  expect run([]) fails :too_few_samples
  expect run([[1, 2]]) fails :too_few_samples
  expect run([[1], [2], []]) fails :empty_sample(2)
}
