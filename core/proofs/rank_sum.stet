// What a right rank-sum result is, and the lemmas about choosing a sample from the ranks.

part of rank_sum

// Says whether a ratio counts every choice of which ranks are the first sample's, and those whose
// total is at least as extreme as the real one.
pub spec fn is_p_value(
  ratio: Ratio,
  ranks: [Int],
  first_size: Int,
  alternative: Alternative,
) -> Bool {
  0 <= first_size <= ranks.size
    and tails.is_p_value(
      ratio,
      sample_totals(ranks, first_size),
      ranks[..first_size].sum(),
      first_size * (ranks.size + 1),
      alternative,
    )
}

// The matchup is that of these ranks, and so is the p-value if it's exact.
pub spec fn RankSum.is_right_for(
  self,
  ranks: [Int],
  first_size: Int,
  alternative: Alternative,
) -> Bool {
  0 <= first_size <= ranks.size
    and @matchup.is_between(ranks[..first_size], ranks[first_size..])
    and if are_ranks(ranks) and @p_value is :exact(ratio) {
      is_p_value(ratio, ranks, first_size, alternative)
    } else {
      true
    }
}

proof fn lists_every_sample(ranks: [Int], size: Int, top_rank: Int) {
  require every rank in ranks { 0 <= rank <= top_rank }
  claim sample_totals(ranks, size).size == binomial(ranks.size, size)
  claim every total in sample_totals(ranks, size) { 0 <= total <= size * top_rank }

  if ranks.size > 0 {
    lists_every_sample(ranks[..ranks.size - 1], size, top_rank)
    lists_every_sample(ranks[..ranks.size - 1], size - 1, top_rank)
  }
}

proof fn samples_of_one(ranks: [Int]) {
  claim sample_totals(ranks, 1) == ranks and sample_totals(ranks, 0) == [0]

  if ranks.size > 0 {
    samples_of_one(ranks[..ranks.size - 1])
    no_negative_samples(ranks[..ranks.size - 1], -1)
  }
}

proof fn no_negative_samples(ranks: [Int], size: Int) {
  require size < 0
  claim sample_totals(ranks, size).size == 0

  if ranks.size > 0 {
    no_negative_samples(ranks[..ranks.size - 1], size)
    no_negative_samples(ranks[..ranks.size - 1], size - 1)
  }
}

proof fn ties_within(ties: [Tie], span: Span) {
  claim within(ranks_in(ties), span.lowest, span.highest)
    == ties.sum(tie => if span.lowest <= tie.rank <= span.highest { tie.size } else { 0 })

  if ties.size > 0 { ties_within(ties[..ties.size - 1], span) }
}

// With a large enough bonus, only subsets of this size have scores in the span.
proof fn bonus_selects_size(
  ranks: [Int],
  size: Int,
  top_rank: Int,
  bonus: Int,
  lowest: Int,
  highest: Int,
) {
  require top_rank >= 0, every rank in ranks { 0 <= rank <= top_rank }
  require bonus > 0, size * top_rank - bonus < lowest <= highest < bonus
  claim within(sample_totals(ranks, size), lowest, highest)
    == subsets_up_to(raised(ranks, bonus), bonus * size + highest)
      - subsets_up_to(raised(ranks, bonus), bonus * size + lowest - 1)

  if ranks.last() is some(last) {
    rest = ranks[..ranks.size - 1]
    bonus_selects_size(rest, size, top_rank, bonus, lowest, highest)
    bonus_selects_size(rest, size - 1, top_rank, bonus, lowest - last, highest - last)
  }
}

proof fn either_sample_will_do(
  ratio: Ratio,
  ranks: [Int],
  first_size: Int,
  second: Total,
  alternative: Alternative,
) {
  require are_ranks(ranks), 0 <= first_size <= ranks.size
  require second.observed == ranks[first_size..].sum()
  require second.mean == (ranks.size - first_size) * (ranks.size + 1)
  require tails.is_p_value(
    ratio,
    sample_totals(ranks, ranks.size - first_size),
    second.observed,
    second.mean,
    alternative.reversed(),
  )
  claim is_p_value(ratio, ranks, first_size, alternative)

  observed = ranks[..first_size].sum()
  mean = first_size * (ranks.size + 1)
  other_sample_mirrors(ranks, first_size, observed, mean, alternative)
  lists_every_sample(ranks, first_size, 2 * ranks.size)
  lists_every_sample(ranks, ranks.size - first_size, 2 * ranks.size)
  symmetry(ranks.size, first_size)
}

// The ranks that a sample leaves out are extreme in one direction just when it is in the other.
proof fn other_sample_mirrors(
  ranks: [Int],
  size: Int,
  observed: Int,
  mean: Int,
  alternative: Alternative,
) {
  claim count_extreme(sample_totals(ranks, size), observed, mean, alternative) == count_extreme(
    sample_totals(ranks, ranks.size - size),
    ranks.sum() - observed,
    ranks.sum() - mean,
    alternative.reversed(),
  )

  if ranks.last() is some(last) {
    rest = ranks[..ranks.size - 1]
    other_sample_mirrors(rest, size, observed, mean, alternative)
    other_sample_mirrors(rest, size - 1, observed - last, mean - last, alternative)
    raised_extreme(sample_totals(rest, size - 1), last, observed, mean, alternative)
    raised_extreme(
      sample_totals(rest, rest.size - size),
      last,
      ranks.sum() - observed,
      ranks.sum() - mean,
      alternative.reversed(),
    )
  }
}

proof fn raised_extreme(
  totals: [Int],
  amount: Int,
  observed: Int,
  mean: Int,
  alternative: Alternative,
) {
  claim count_extreme(raised(totals, amount), observed, mean, alternative)
    == count_extreme(totals, observed - amount, mean - amount, alternative)
}
