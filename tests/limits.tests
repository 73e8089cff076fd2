// Work limits from none to the largest that can be passed.

import ranktests { PValue }
import ./p_values { counts }
import ./samples { Grade, at_most, changes, grades, ints, ratings }

type Sample = List<Grade> where 1 <= it.size <= 4

// Runs each of the three tests, and a comparison in pairs.
fn p_values(samples: [List<Int>], limit: Size) -> List<PValue> {
  var found = List<PValue>()
  found.push(ranktests.rank_sum(samples[0], samples[1], at_most, work_limit: limit).p_value)
  found.push(ranktests.signed_rank(samples[2].map(grade => grade - 3), work_limit: limit).p_value)
  found.push(ranktests.kruskal_wallis(samples, at_most, limit).p_value)
  found + ranktests.pairwise(samples, at_most, work_limit: limit).map(pair => pair.p_value)
}

test "any limit gives the count or the approximation, and a high one gives the count" (
  drawn: [Sample; 3],
) {
  samples = drawn.map(sample => ints(sample))
  (rough, counted) = (p_values(samples, 0), p_values(samples, ranktests.default_work_limit))
  expect counted.all(p => p.is_exact())

  for bits in 0..=56 by 4 {
    for i, p in p_values(samples, 1 << bits) {
      expect p == counted[i] or (bits < 28 and p == rough[i])
    }
  }
}

// A change in what these counts are charged would change the answers at some limits.
test "rank-sum on the ratings takes just 3,710 steps" {
  (limit, expected) = each((3710, "14/252"), (3709, "approximate"))
  found = ranktests.rank_sum(ratings[0], ratings[1], at_most, work_limit: limit)
  expect counts(found.p_value) == expected
}

test "signed-rank on the changes takes just 3,014 steps" {
  (limit, expected) = each((3014, "10/256"), (3013, "approximate"))
  expect counts(ranktests.signed_rank(changes, work_limit: limit).p_value) == expected
}

test "Kruskal-Wallis on the grades takes just 2,087,253 steps" {
  (limit, expected) = each((2_087_253, "9640/2018016"), (2_087_252, "approximate"))
  expect counts(ranktests.kruskal_wallis(grades, at_most, limit).p_value) == expected
}
