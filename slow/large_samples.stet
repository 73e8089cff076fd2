// Counts 4 events against none in samples of over a million, at raised work limits. Each count
// takes minutes, so run this by hand: `stet build slow/large_samples.stet -o tmp/slow && tmp/slow`.
import big { Nat }
import ranktests { PValue, default_work_limit }
import /tests/samples { at_most, events }
import /tests/script_checks { Surprise, check_exact }

const largest_limit = 1 << 56

// The ways to give each of four events its own place among n.
fn placings(n: Size) -> Nat {
  var ways = Nat.from_u64(1)
  for placed in 0..4 { ways = ways.mul(Nat.from_u64(u64(n - placed))) }
  ways
}

// The p-value is the chance that all four events fall in one sample, or all in the other. That's
// `rounded` to eight places.
fn check_four_events(what: Str, p: PValue, size: Size, rounded: F64) {
  check_exact(what, p, rounded, 5e-9)
  :exact(ratio) = p else fail Surprise { what }
  if ratio.extreme.mul(placings(2 * size)) != ratio.all.mul(placings(size).shl(1)) {
    fail Surprise { what }
  }
}

fn main() {
  (treated, control) = (events(4, 1_500_000), events(0, 1_500_000))
  rough = ranktests.rank_sum(treated, control, at_most).p_value
  if "{rough}" != "0.0455 (approximate)" { fail Surprise { what: "by default, {rough}" } }

  for limit in [2000 * default_work_limit, largest_limit] {
    p = ranktests.rank_sum(treated, control, at_most, work_limit: limit).p_value
    check_four_events("rank-sum at {limit}", p, 1_500_000, 0.12499975)
  }

  samples = [events(4, 1_350_000), events(0, 1_350_000)]
  p = ranktests.kruskal_wallis(samples, at_most, largest_limit).p_value
  check_four_events("Kruskal-Wallis", p, 1_350_000, 0.12499972)

  pairs = ranktests.pairwise(samples, at_most, work_limit: largest_limit)
  check_four_events("in pairs", pairs[0].adjusted, 1_350_000, 0.12499972)
}
