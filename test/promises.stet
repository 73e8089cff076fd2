// Checks the three shapes that README.md promises are exact, at their largest, and its examples of
// poor approximations. The expected p-values were worked out by a plain program in Python.
import ranktests { Alternative, PValue, default_work_limit }
import /tests/samples { among_zeros, at_most, events }
import /tests/script_checks { Surprise, check_exact }

// Some of the p-values are tiny, so the tolerance is in proportion to each.
fn check_promise(what: Str, p: PValue, expected: F64) {
  check_exact(what, p, expected, 1e-14 * expected)
}

// Tries each alternative, with either sample first.
fn check_rank_sum(a: [Int], b: [Int], less: F64, greater: F64, two_sided: F64) {
  for (alternative, expected, if_swapped) in [
    (Alternative.less, less, greater),
    (Alternative.greater, greater, less),
    (Alternative.two_sided, two_sided, two_sided),
  ] {
    what = "{a.size} against {b.size}, {alternative}"
    check_promise(what, ranktests.rank_sum(a, b, at_most, alternative).p_value, expected)
    check_promise(what, ranktests.rank_sum(b, a, at_most, alternative).p_value, if_swapped)
  }
}

// Twenty values that all differ, on both sides of the tie, make the most totals.
fn check_one_large_tie() {
  for (first_size, second_size, less, greater, two_sided) in [
    (20_000, 20_000, 0.9859441054063048, 0.015005792550850591, 0.030011585101701183),
    (19_999, 20_000, 0.9859445951950672, 0.015005280062341352, 0.029061664444798734),
    (5000, 500_000, 0.9999999998476221, 1.7854562576469662e-10, 2.475213664113995e-10),
    (3000, 500_000, 0.9999999999923773, 8.941244566893971e-12, 1.241122862603194e-11),
    (12, 500_000, 1.0, 9.151840238465465e-27, 1.2727395465708302e-26),
  ] {
    first = among_zeros([-9, -7, -4, 1, 2, 4, 5, 7, 8, 9, 10, 11], first_size)
    second = among_zeros([-8, -6, -5, -3, -2, -1, 3, 6], second_size)
    check_rank_sum(first, second, less, greater, two_sided)
  }
}

// An even spread of events is the most work, since nearly every deal is at least as extreme.
fn check_three_groups() {
  for (sizes, counts, expected) in [
    ([10_000, 10_000, 10_000], [7, 2, 11], 0.05544931077094434),
    ([10_000, 10_000, 10_000], [7, 6, 7], 1.0),
    ([9998, 9999, 10_000], [7, 2, 11], 0.05371598438852674),
    ([9998, 9999, 10_000], [7, 6, 7], 0.9618210001904726),
    ([10_000, 30, 10_000], [7, 6, 7], 2.531204770473698e-13),
  ] {
    samples = List.filled_by(3, i => events(counts[i], sizes[i]))
    what = "{counts} events in {sizes}"
    check_promise(what, ranktests.kruskal_wallis(samples, at_most).p_value, expected)

    // Here the rare value is the lower one.
    check_promise(what, ranktests.kruskal_wallis(samples, (a, b) => a >= b).p_value, expected)
  }
}

fn check_one_value() {
  all = 1_000_001.0
  evens = List.filled_by(1_000_000, i => 2 * (i + 1))
  check_rank_sum([1_980_001], evens, 990_001.0 / all, 10_001.0 / all, 20_002.0 / all)

  p = ranktests.rank_sum([1_980_001], evens, at_most).p_value
  if not (p is :exact(ratio) and "{ratio.extreme} of {ratio.all}" == "20002 of 1000001") {
    fail Surprise { what: "one value's ratio" }
  }

  pairs = List.filled_by(1_000_000, i => i / 2)
  check_rank_sum([5], pairs, 13.0 / all, 999_991.0 / all, 25.0 / all)
}

fn check_poor_approximation(first: [Int], second: [Int], by_default: Str, exact: Str) {
  rough = ranktests.rank_sum(first, second, at_most).p_value
  right = ranktests.rank_sum(first, second, at_most, work_limit: 4 * default_work_limit).p_value
  if "{rough}" != "{by_default} (approximate)" or "{right}" != "{exact} (exact)" {
    fail Surprise { what: "{first.size} against {second.size} gave {rough}, and then {right}" }
  }
}

fn main() {
  check_one_large_tie()
  check_three_groups()
  check_one_value()

  check_poor_approximation(events(4, 50_000), events(0, 50_000), "0.0455", "0.125")
  check_poor_approximation(events(1, 20_000), events(1, 2_000_000), "2.55e-12", "0.0197")
  check_poor_approximation([20_000, 20_001], List.filled_by(20_000, i => i), "0.0143", "1e-8")
}
