// Checks README.md's table of the sizes that are exact under the default work limit, and what
// happens beyond it. The expected p-values were worked out from the same data by plain programs in
// C and Python, so adding or moving a draw changes the ones after it.
import random
import ranktests { PValue, default_work_limit }
import /tests/samples { at_most }
import /tests/script_checks { Surprise, check_approximate, check_exact }

const untied = 1 << 40

// Draws values that are spread evenly over this many levels.
fn draw(edit rng: random.Rng, size: Size, levels: Int) -> List<Int> {
  List.filled_by(size, _ => rng.below(levels))
}

// One size is a signed-rank test, in which the odd values are losses. Two are a rank-sum test, and
// more are a Kruskal-Wallis test.
fn p_value(values: [Int], sizes: [Int], work_limit: Size = default_work_limit) -> PValue {
  if sizes.size == 1 {
    differences = values.map(value => if value % 2 == 0 { value } else { -value })
    return ranktests.signed_rank(differences, :two_sided, work_limit).p_value
  }

  samples = List.filled_by(sizes.size, i => copy values[sizes[..i].sum()..sizes[..i + 1].sum()])
  if sizes.size == 2 {
    ranktests.rank_sum(samples[0], samples[1], at_most, :two_sided, work_limit).p_value
  } else {
    ranktests.kruskal_wallis(samples, at_most, work_limit).p_value
  }
}

fn check_count(edit rng: random.Rng, sizes: [Int], levels: Int, expected: F64) {
  p = p_value(draw(edit rng, sizes.sum(), levels), sizes)
  check_exact("{sizes} on {levels} levels", p, expected, 1e-11)
}

// The differences' levels lie on both sides of zero.
fn check_signed_count(edit rng: random.Rng, size: Size, levels: Int, expected: F64) {
  p = ranktests.signed_rank(draw(edit rng, size, levels).map(value => value - levels / 2)).p_value
  check_exact("{size} pairs on {levels} levels", p, expected, 1e-11)
}

// These are the table's sizes for which we know the right p-value.
fn check_known_counts(edit rng: random.Rng) {
  check_count(edit rng, [130, 130], untied, 0.467121301297)
  check_count(edit rng, [100, 100], 100, 0.053337080960)
  check_count(edit rng, [250, 250], 5, 0.734504902110)
  check_signed_count(edit rng, 650, untied, 0.196776567919)
  check_signed_count(edit rng, 2000, 9, 0.952326328116)
  check_count(edit rng, [10, 10, 10], untied, 0.808225707147)
  check_count(edit rng, [5, 5, 5, 5], untied, 0.737856589084)

  // This one isn't in the table, but it happens to be exact. The table's groups of 14 are below.
  check_count(edit rng, [15, 15, 15], 5, 0.440876737098)

  check_count(edit rng, [50, 50, 50], 3, 0.758479752070)
}

// The table's other sizes are only checked to be exact.
fn check_rest_of_table() {
  rest: List<(List<Int>, Int)> = [
    ([30, 500], untied),
    ([30, 250], 100),
    ([30, 10_000], 5),
    ([450], 300),
    ([9, 9, 9], 20),
    ([14, 14, 14], 5),
    ([7, 8, 9], untied),
    ([5, 6, 7], 20),
    ([10, 11, 12], 5),
    ([35, 40, 45], 3),
    ([4, 4, 4, 4], 20),
    ([7, 7, 7, 7], 5),
    ([3, 4, 4, 5], untied),
    ([3, 3, 4, 4], 20),
    ([4, 5, 5, 6], 5),
  ]

  var rng = random.new(1)
  for (sizes, levels) in rest {
    values = draw(edit rng, sizes.sum(), levels).map(value => value + 1)
    if not p_value(values, sizes).is_exact() {
      fail Surprise { what: "{sizes} on {levels} levels is approximate" }
    }
  }
}

// Just beyond the table, four times the default limit is enough.
fn check_raised_limit(sizes: [Int], has_tie: Bool, expected: F64) {
  var values = List.filled_by(sizes.sum(), i => i * i * 31 % 2003 + 1)
  if has_tie { values[1] = values[0] }
  check_approximate("{sizes} by default", p_value(values, sizes))

  p = p_value(values, sizes, 4 * default_work_limit)
  check_exact("{sizes} under a higher limit", p, expected, 1e-15)
}

// Far beyond it, each test gives a labeled approximation.
fn check_huge_samples(edit rng: random.Rng) {
  for levels in [untied, 5] {
    samples = List.filled_by(3, _ => draw(edit rng, 1_000_000, levels))
    differences = samples[0].map(value => value - levels / 2)
    check_approximate("rank-sum", ranktests.rank_sum(samples[0], samples[1], at_most).p_value)
    check_approximate("signed-rank", ranktests.signed_rank(differences).p_value)
    check_approximate("Kruskal-Wallis", ranktests.kruskal_wallis(samples, at_most).p_value)
  }

  many = List.filled_by(100_000, i => draw(edit rng, i % 7 + 1, untied))
  check_approximate("100,000 groups", ranktests.kruskal_wallis(many, at_most).p_value)
}

fn main() {
  var rng = random.new(1)
  check_known_counts(edit rng)
  check_rest_of_table()

  check_raised_limit([130, 130], true, 0.7887054153348065)
  check_raised_limit([650], true, 0.9889711231163472)
  check_raised_limit([8, 9, 10], false, 0.15019198050836488)
  check_raised_limit([4, 4, 5, 5], false, 0.03797329343547831)

  check_huge_samples(edit rng)
}
