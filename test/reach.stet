// Checks the sizes that README.md says are exact under the default work limit, and that samples of
// a million get a labeled approximation. The expected p-values were worked out from the same data
// by plain programs in C and Python.
import random
import ranktests
import /tests/samples { at_most }
import /tests/script_checks { check_approximate, check_exact }

const untied = 1 << 40

// Draws values that are spread evenly over this many levels.
fn draw(edit rng: random.Rng, size: Size, levels: Int) -> List<Int> {
  List.filled_by(size, _ => rng.below(levels))
}

fn main() {
  var rng = random.new(1)
  for (size, levels, expected) in [
    (130, untied, 0.467121301297),
    (100, 100, 0.053337080960),
    (250, 5, 0.734504902110),
  ] {
    samples = List.filled_by(2, _ => draw(edit rng, size, levels))
    p = ranktests.rank_sum(samples[0], samples[1], at_most).p_value
    check_exact("rank-sum, 2 x {size} on {levels} levels", p, expected, 1e-11)
  }

  for (size, levels, expected) in [(650, untied, 0.196776567919), (2000, 9, 0.952326328116)] {
    differences = draw(edit rng, size, levels).map(value => value - levels / 2)
    p = ranktests.signed_rank(differences).p_value
    check_exact("signed-rank, {size} on {levels} levels", p, expected, 1e-11)
  }

  for (groups, size, levels, expected) in [
    (3, 10, untied, 0.808225707147),
    (4, 5, untied, 0.737856589084),
    (3, 15, 5, 0.440876737098),
    (3, 50, 3, 0.758479752070),
  ] {
    samples = List.filled_by(groups, _ => draw(edit rng, size, levels))
    p = ranktests.kruskal_wallis(samples, at_most).p_value
    check_exact("Kruskal-Wallis, {groups} x {size} on {levels} levels", p, expected, 1e-11)
  }

  for levels in [untied, 5] {
    samples = List.filled_by(3, _ => draw(edit rng, 1_000_000, levels))
    differences = samples[0].map(value => value - levels / 2)
    check_approximate("rank-sum", ranktests.rank_sum(samples[0], samples[1], at_most).p_value)
    check_approximate("signed-rank", ranktests.signed_rank(differences).p_value)
    check_approximate("Kruskal-Wallis", ranktests.kruskal_wallis(samples, at_most).p_value)
  }

  many = List.filled_by(100_000, i => draw(edit rng, i % 7 + 1, untied))
  check_approximate("100,000 groups", ranktests.kruskal_wallis(many, at_most).p_value)
}
