// What a right signed-rank result is.

part of signed_rank

// If the p-value is exact, it counts every choice of signs for these ranks, and those whose
// positive total is at least as extreme as that of the first `wins`.
pub spec fn SignedRank.is_right_for(
  self,
  ranks: [Int],
  wins: Int,
  alternative: Alternative,
) -> Bool {
  0 <= wins <= ranks.size
    and if are_ranks(ranks) and @p_value is :exact(ratio) {
      is_p_value(ratio, subset_totals(ranks), ranks[..wins].sum(), ranks.sum() / 2, alternative)
    } else {
      true
    }
}
