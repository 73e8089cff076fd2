// Checks the rest of README.md's table of reach, where some values tie or the groups are unequal,
// and that raising the work limit makes the shapes just beyond it exact.
import random
import ranktests { PValue, default_work_limit }
import /tests/samples { at_most }
import /tests/script_checks { Surprise, check_exact }

const untied = 1 << 40

// One size is a signed-rank test, in which the odd values are losses. Two are a rank-sum test, and
// more are a Kruskal-Wallis test.
fn p_value(values: [Int], sizes: [Int], work_limit: Size) -> PValue {
  if sizes.size == 1 {
    differences = values.map(value => if value % 2 == 0 { value } else { -value })
    return ranktests.signed_rank(differences, :two_sided, work_limit).p_value
  }

  samples = List.filled_by(sizes.size, i => copy values[sizes[..i].sum()..sizes[..i + 1].sum()])
  if sizes.size == 2 {
    ranktests.rank_sum(samples[0], samples[1], at_most, :two_sided, work_limit).p_value
  } else {
    ranktests.kruskal_wallis(samples, at_most, work_limit).p_value
  }
}

fn check_within_reach(edit rng: random.Rng, sizes: [Int], levels: Int) {
  values = List.filled_by(sizes.sum(), _ => rng.below(levels) + 1)
  if not p_value(values, sizes, default_work_limit).is_exact() {
    fail Surprise { what: "{sizes} on {levels} levels is approximate" }
  }
}

fn check_raised_limit(sizes: [Int], has_tie: Bool, expected: F64) {
  var values = List.filled_by(sizes.sum(), i => i * i * 31 % 2003 + 1)
  if has_tie { values[1] = values[0] }
  if p_value(values, sizes, default_work_limit).is_exact() {
    fail Surprise { what: "{sizes} no longer needs a higher limit" }
  }

  p = p_value(values, sizes, 4 * default_work_limit)
  check_exact("{sizes} under a higher limit", p, expected, 1e-15)
}

fn main() {
  var rng = random.new(1)
  within_reach: List<(List<Int>, Int)> = [
    ([30, 500], untied),
    ([30, 250], 100),
    ([30, 10_000], 5),
    ([450], 300),
    ([9, 9, 9], 20),
    ([14, 14, 14], 5),
    ([7, 8, 9], untied),
    ([5, 6, 7], 20),
    ([10, 11, 12], 5),
    ([35, 40, 45], 3),
    ([4, 4, 4, 4], 20),
    ([7, 7, 7, 7], 5),
    ([3, 4, 4, 5], untied),
    ([3, 3, 4, 4], 20),
    ([4, 5, 5, 6], 5),
  ]

  for (sizes, levels) in within_reach { check_within_reach(edit rng, sizes, levels) }

  // The expected p-values were worked out from the same data by a plain program in Python.
  check_raised_limit([130, 130], true, 0.7887054153348065)
  check_raised_limit([650], true, 0.9889711231163472)
  check_raised_limit([8, 9, 10], false, 0.15019198050836488)
  check_raised_limit([4, 4, 5, 5], false, 0.03797329343547831)
}
