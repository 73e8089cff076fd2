// Comparisons that aren't an order.

import ranktests
import ./model { counts }

test "NaNs that tie with everything can't make 1 tie with 9, under any limit" {
  nan = F64.nan()
  limit = each(0, ranktests.default_work_limit)
  expect ranktests.rank_sum(
    [nan, 1.0],
    [nan, 9.0, nan],
    (a, b) => not (a > b),
    work_limit: limit,
  ) fails :not_an_order
}

test "without the NaNs, that comparison is an order" {
  found = ranktests.rank_sum([1.0], [9.0], (a, b) => not (a > b))
  expect counts(found.p_value) == "2/2"
  expect "{found.matchup}" == "0 wins, 0 ties, 1 loss"
}

type Throw = rock | paper | scissors

fn loses_or_draws(a: Throw, b: Throw) -> Bool {
  a == b or (a, b) is (:rock, :paper) | (:paper, :scissors) | (:scissors, :rock)
}

test "rock, paper and scissors can't be ranked" {
  expect ranktests.rank_sum(
    [Throw.rock],
    [Throw.paper, Throw.scissors],
    loses_or_draws,
  ) fails :not_an_order
}

test "nor can they as three groups" {
  groups: List<List<Throw>> = [[:rock], [:paper], [:scissors]]
  expect ranktests.kruskal_wallis(groups, loses_or_draws) fails :not_an_order
}

test "rock and paper alone can be" {
  found = ranktests.rank_sum([Throw.rock, Throw.rock], [Throw.paper, Throw.paper], loses_or_draws)
  expect counts(found.p_value) == "2/6"
}
