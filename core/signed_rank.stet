// Wilcoxon's signed-rank test, on differences that have been ranked by their magnitudes.

part proofs/signed_rank

import big { Nat }
import ./binomials { Binomials }
import ./distribution
import ./fallback
import ./matchup { Matchup }
import ./p_value { PValue }
import ./ranking { are_ranks }
import ./ratios { Ratio }
import ./subsets
import ./tails { Alternative, Total, is_p_value }
import ./work { Budget, allocation_steps }
import ./proofs/arrangements { subset_totals }

// In `matchup`, a positive difference is a win, a zero is a tie and a negative one is a loss.
// `statistic` is the total of the positive differences' ranks.
pub data SignedRank { p_value: PValue, matchup: Matchup, statistic: F64 }

// Says whether |a| <= |b|. It negates neither, since the lowest Int has no opposite.
pub fn magnitude_at_most<N: Number>(a: N, b: N) -> Bool {
  if a < 0 {
    if b < 0 { a >= b } else { not (a + b < 0) }
  } else {
    // Opposite infinities add up to a NaN, and the `not` makes them a tie.
    if b < 0 { not (a + b > 0) } else { a <= b }
  }
}

// The first `wins` ranks are those of the positive differences, and the rest are those of the
// negative ones. The zeros have no ranks.
pub fn of_ranks(
  ranks: [Int],
  wins: Size,
  zeros: Size,
  alternative: Alternative,
  work_limit: Size,
) -> SignedRank {
  require wins <= ranks.size
  claim result.is_right_for(ranks, wins, alternative)
  claim result.p_value.is_exact() or Budget.foresee failed _

  highest = i128(ranks.size) * (ranks.size + 1)
  total = Total { observed: ranks[..wins].sum(rank => i128(rank)), mean: highest / 2, highest }
  SignedRank {
    p_value: fallback.count_or_approximate(
      work_limit,
      (edit budget) => exact(ranks, total, alternative, edit budget),
      () => total.normal_chance(alternative, variance(ranks)),
    ),
    matchup: Matchup { wins, ties: zeros, losses: ranks.size - wins },
    statistic: F64(total.observed) / 2.0,
  }
}

// Counts the ways to give each rank a sign.
fn exact(ranks: [Int], total: Total, alternative: Alternative, edit budget: Budget) -> Ratio {
  spec is_valid = are_ranks(ranks) and total.highest == ranks.sum()
  claim if succeeds and is_valid {
    is_p_value(result, subset_totals(ranks), total.observed, total.mean, alternative)
  }

  budget.spend(allocation_steps + ranks.size / 64)
  all = Nat.from_u64(1).shl(ranks.size)

  var binomials = Binomials()
  blocks = subsets.blocks_of_ranks(ranks, 0)
  milder = total.milder(alternative)
  proof if is_valid {
    milder.order_is_ignored(distribution.scores_of(blocks), ranks)
    arrangements.lists_every_subset(ranks)
    if milder.lowest <= milder.highest {
      arrangements.subsets_within(ranks, milder.lowest, milder.highest)
    }

    total.the_rest_are_extreme(subset_totals(ranks), alternative, milder)
  }

  count = subsets.count(blocks, milder, all.bit_length(), edit binomials, edit budget)
  tails.ratio_without(count, all)
}

// Each rank is in the total half of the time, whatever the others do.
fn variance(ranks: [Int]) -> F64 { F64(ranks.sum(rank => i128(rank) * rank)) / 4.0 }
