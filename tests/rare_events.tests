// Large samples in which nearly every value ties. The expected p-values are the owner's.

import big { Nat }
import ranktests { PValue, kruskal_wallis, rank_sum }
import ./samples { among_zeros, at_most, events }

// Says whether p is exact, and right to six digits.
fn is_exactly_about(p: PValue, expected: F64) -> Bool {
  p.is_exact() and (p.value() - expected).abs() <= 5e-6 * expected
}

// Multiplies the numbers from `low` to `high` by halves.
fn product(low: Int, high: Int) -> Nat {
  if low == high { return Nat.from_u64(u64(low)) }
  middle = (low + high) / 2
  product(low, middle).mul(product(middle + 1, high))
}

test "4 events in 20,000 against none in 20,000" {
  (treated, control) = (events(4, 20_000), events(0, 20_000))
  p = rank_sum(treated, control, at_most).p_value
  expect is_exactly_about(p, 0.124981)
  expect p is :exact(ratio) and ratio.all.mul(product(1, 20_000)) == product(20_001, 40_000)
  expect is_exactly_about(rank_sum(treated, control, at_most, :greater).p_value, 0.0624906)
  expect "{rank_sum(treated, control, at_most, work_limit: 0).p_value}" == "0.0455 (approximate)"
}

test "no events on either side" {
  expect "{rank_sum(events(0, 20_000), events(0, 20_000), at_most).p_value}" == "1 (exact)"
}

test "1 event in 5,000 against 1 in 500,000" {
  p = rank_sum(events(1, 5000), events(1, 500_000), at_most).p_value
  expect is_exactly_about(p, 0.0197040)
}

test "20 values on both sides of the tie" {
  first = among_zeros([1, 1, 1, 1, 1, 1, 2, 2, 2, 2, 3, 3, -1], 18_000)
  second = among_zeros([1, 1, 1, 2, -1, -1, -2], 20_000)
  expect is_exactly_about(rank_sum(first, second, at_most).p_value, 0.0148926)
}

test "Kruskal-Wallis on 0, 1 and 5 events in 10,000 each" {
  samples = [0, 1, 5].map(count => events(count, 10_000))
  expect is_exactly_about(kruskal_wallis(samples, at_most).p_value, 0.0534691)
}

test "Kruskal-Wallis on 20 events in unequal groups" {
  samples = [events(3, 8000), events(4, 9000), events(13, 10_000)]
  expect is_exactly_about(kruskal_wallis(samples, at_most).p_value, 0.0334637)
}
