// Comparisons that aren't an order.

import ranktests
import ./p_values { counts }

test "a strict comparison is refused" {
  expect ranktests.rank_sum([1], [2], (a, b) => a < b) fails :not_an_order
}

test "falling values aren't one big tie just because each is close to the next" {
  expect ranktests.rank_sum(
    [10, 9, 8, 7, 6],
    [5, 4, 3, 2, 1],
    (a, b) => a <= b + 1,
  ) fails :not_an_order
}

test "a tolerance that chains over 200 values together is refused" {
  values = List.filled_by(300, i => i + 1)
  expect ranktests.rank_sum(values[..150], values[150..], (a, b) => a <= b + 1) fails :not_an_order
}

test "among a few unequal values, a NaN is refused even if it ties with everything" {
  expect ranktests.rank_sum(
    [1.0, F64.nan(), 1.0],
    [2.0, 3.0],
    (a, b) => not (a > b),
  ) fails :not_an_order
}

test "NaNs that tie with everything can't make 1 tie with 9, under any limit" {
  nan = F64.nan()
  limit = each(0, ranktests.default_work_limit)
  expect ranktests.rank_sum(
    [nan, 1.0],
    [nan, 9.0, nan],
    (a, b) => not (a > b),
    work_limit: limit,
  ) fails :not_an_order
}

test "without the NaNs, that comparison is an order" {
  found = ranktests.rank_sum([1.0], [9.0], (a, b) => not (a > b))
  expect counts(found.p_value) == "2/2"
  expect "{found.matchup}" == "0 wins, 0 ties, 1 loss"
}

type Throw = rock | paper | scissors

fn loses_or_draws(a: Throw, b: Throw) -> Bool {
  a == b or (a, b) is (:rock, :paper) | (:paper, :scissors) | (:scissors, :rock)
}

test "rock, paper and scissors can't be ranked" {
  expect ranktests.rank_sum(
    [Throw.rock],
    [Throw.paper, Throw.scissors],
    loses_or_draws,
  ) fails :not_an_order
}

test "nor can they as three groups" {
  groups: List<List<Throw>> = [[:rock], [:paper], [:scissors]]
  expect ranktests.kruskal_wallis(groups, loses_or_draws) fails :not_an_order
}

test "nor in pairs, though any two of them can be" {
  groups: List<List<Throw>> = [[:rock], [:paper], [:scissors]]
  expect ranktests.pairwise(groups, loses_or_draws, each(none, 0, 1, 2)) fails :not_an_order
  expect ranktests.rank_sum(groups[each(0..3)], groups[each(0..3)], loses_or_draws) succeeds
}

test "rock and paper alone can be" {
  found = ranktests.rank_sum([Throw.rock, Throw.rock], [Throw.paper, Throw.paper], loses_or_draws)
  expect counts(found.p_value) == "2/6"
}

fn is_order(values: [Int], at_most: fn(Int, Int) -> Bool) -> Bool {
  values.all(a => values.all(b => {
    (at_most(a, b) or at_most(b, a))
      and values.all(c => at_most(a, c) or not (at_most(a, b) and at_most(b, c)))
  }))
}

// Each of the 16 bits is a comparison's answer for one pair of four values.
fn answer(answers: Int, a: Int, b: Int) -> Bool { ((answers >> (4 * a + b)) & 1) == 1 }

test "of all the comparisons of four values, just the 75 orders are accepted" {
  var orders = 0
  for answers in 0..1 << 16 {
    if is_order([0, 1, 2, 3], (a, b) => answer(answers, a, b)) {
      orders += 1
      found = ranktests.kruskal_wallis([[0], [1], [2], [3]], (a, b) => answer(answers, a, b), 0)
      for a in 0..4 {
        for b in 0..4 {
          expect (found.mean_ranks[a] <= found.mean_ranks[b]) == answer(answers, a, b)
        }
      }
    } else {
      expect ranktests.rank_sum([0, 1], [2, 3], (a, b) => answer(answers, a, b)) fails :not_an_order
      expect ranktests.kruskal_wallis(
        [[0], [1, 2], [3]],
        (a, b) => answer(answers, a, b),
      ) fails :not_an_order
    }
  }

  expect orders == 75
}

type Place = Int where 0 <= it < 200

// The values tie in fours, so no order differs from theirs by one answer.
fn at_most_but_for(wrong: (Int, Int), a: Int, b: Int) -> Bool {
  (a / 4 <= b / 4) != ((a, b) == wrong)
}

test "among 200 values, one wrong answer is found" (x: Place, y: Place, limit: u16) {
  values = List.filled_by(200, i => i * 77 % 200)
  expect ranktests.rank_sum(
    values[..60],
    values[60..],
    (a, b) => at_most_but_for((x, y), a, b),
    work_limit: limit,
  ) fails :not_an_order

  expect ranktests.kruskal_wallis(
    [copy values[..60], copy values[60..61], copy values[61..]],
    (a, b) => at_most_but_for((x, y), a, b),
    limit,
  ) fails :not_an_order
}

// Among 300 values, it's never asked whether 0 is at most 299. Among a pair's 200, it is.
fn wrong_at_the_ends(a: Int, b: Int) -> Bool { a <= b and (a, b) != (0, 299) }

test "a pair that rank-sum refuses is refused if it's compared, though all the samples get by" {
  samples = List.filled_by(3, i => List.filled_by(100, j => 100 * i + j))
  expect ranktests.kruskal_wallis(samples, wrong_at_the_ends, 0) succeeds
  expect ranktests.pairwise(samples, wrong_at_the_ends, 1, work_limit: 0) succeeds
  expect ranktests.pairwise(
    samples,
    wrong_at_the_ends,
    each(none, 0, 2),
    work_limit: 0,
  ) fails :not_an_order
}

fn ones_and_nines(size: Size) -> List<List<F64>> {
  nan = F64.nan()
  [[nan] + List.filled(size, 1.0), [nan] + List.filled(size, 9.0) + [nan]]
}

test "under <=, a NaN is refused at any size" {
  expect ranktests.rank_sum([1.0], [F64.nan()], (a, b) => a <= b) fails :not_an_order
  expect ranktests.kruskal_wallis([[1.0], [F64.nan()]], (a, b) => a <= b) fails :not_an_order

  samples = ones_and_nines(each(98, 99, 10_000))
  expect ranktests.rank_sum(samples[0], samples[1], (a, b) => a <= b) fails :not_an_order
  expect ranktests.kruskal_wallis(samples, (a, b) => a <= b) fails :not_an_order
  expect ranktests.pairwise(samples, (a, b) => a <= b) fails :not_an_order
}

test "so it is among paired differences" {
  size = each(98, 200, 10_000)
  expect ranktests.signed_rank(List.filled(size, 1.0) + [F64.nan()]) fails :not_a_number(size)
}

test "under 'not greater than', NaNs among 199 values are caught contradicting the rest" {
  samples = ones_and_nines(98)
  expect ranktests.rank_sum(samples[0], samples[1], (a, b) => not (a > b)) fails :not_an_order
}

// These aren't right answers. They're what README.md warns that this comparison can do.
test "under 'not greater than', NaNs can get by among 201 values, or where all the rest tie" {
  samples = ones_and_nines(99)
  found = ranktests.rank_sum(samples[0], samples[1], (a, b) => not (a > b))
  expect "{found.p_value}, {found.matchup}" == "1 (exact), 0 wins, 10,100 ties, 0 losses"
  expect ranktests.rank_sum([1.0, F64.nan()], [1.0], (a, b) => not (a > b)) succeeds
}
