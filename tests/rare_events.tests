// Large samples in which nearly every value ties. The expected p-values are the owner's.

import ranktests { PValue }

// An event is a 1 among 0s.
fn events(count: Size, size: Size) -> List<Int> {
  List.filled_by(size, i => if i < count { 1 } else { 0 })
}

// Says whether p is exact, and right to six digits.
fn is_exactly_about(p: PValue, expected: F64) -> Bool {
  p.is_exact() and (p.value() - expected).abs() <= 5e-6 * expected
}

test "Kruskal-Wallis on 0, 1 and 5 events in 10,000 each" {
  samples = [0, 1, 5].map(count => events(count, 10_000))
  expect is_exactly_about(ranktests.kruskal_wallis(samples, (a, b) => a <= b).p_value, 0.0534691)
}

test "Kruskal-Wallis on 20 events in unequal groups" {
  samples = [events(3, 8000), events(4, 9000), events(13, 10_000)]
  expect is_exactly_about(ranktests.kruskal_wallis(samples, (a, b) => a <= b).p_value, 0.0334637)
}
