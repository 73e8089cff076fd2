// The rank-sum test of Wilcoxon, Mann and Whitney, on two samples that have been ranked together.

part proofs/rank_sum

import big { Nat }
import ./binomials { Binomials, binomial, symmetry }
import ./distribution
import ./fallback
import ./matchup { Matchup }
import ./p_value { PValue }
import ./ranking { Tie, are_ranks, ranks_in }
import ./ratios { Ratio }
import ./subsets { Span }
import ./tails { Alternative, Total, count_extreme }
import ./work { Budget }
import ./proofs/arrangements { raised, sample_totals, subsets_up_to, within }

// What it costs to compare a tie's rank with both ends of a span, and to add its size.
const tie_steps = 3

// `matchup` sets every value of the first sample against every value of the second. `statistic` is
// Mann and Whitney's U, which is the first sample's wins and half its ties.
pub data RankSum { p_value: PValue, matchup: Matchup, statistic: F64 }

// The first `first_size` ranks are the first sample's, and the rest are the second's.
pub fn of_ranks(
  ranks: [Int],
  first_size: Size,
  alternative: Alternative,
  work_limit: Size,
) -> RankSum {
  require 0 < first_size < ranks.size
  claim result.is_right_for(ranks, first_size, alternative)
  claim result.p_value.is_exact() or Budget.foresee failed _

  pairs = matchup.between(ranks[..first_size], ranks[first_size..])
  RankSum {
    p_value: fallback.count_or_approximate(
      work_limit,
      (edit budget) => exact(ranks, first_size, alternative, edit budget),
      () => approximate(ranks, first_size, alternative),
    ),
    matchup: pairs,
    statistic: F64(pairs.wins) + F64(pairs.ties) / 2.0,
  }
}

// Counts the ways to choose which of the ranks are the first sample's.
pub fn exact(
  ranks: [Int],
  first_size: Size,
  alternative: Alternative,
  edit budget: Budget,
) -> Ratio {
  claim if succeeds and are_ranks(ranks) { is_p_value(result, ranks, first_size, alternative) }

  // Choosing either sample settles the other, and the smaller one has the smaller table.
  is_first_chosen = 2 * first_size <= ranks.size
  chosen = if is_first_chosen { ranks[..first_size] } else { ranks[first_size..] }
  total = total_of(chosen, ranks.size)
  direction = if is_first_chosen { alternative } else { alternative.reversed() }
  milder = total.milder(direction)

  var binomials = Binomials()
  all = binomials.choose(ranks.size, chosen.size, edit budget)

  count = if chosen.size == 1 {
    count_ranks(ranks, milder, edit budget)
  } else {
    // Subsets that are smaller than the smaller sample are also fewer, so no count is above `all`.
    count_samples(ranks, chosen.size, milder, all.bit_length(), edit binomials, edit budget)
  }

  proof if are_ranks(ranks) {
    lists_every_sample(ranks, chosen.size, 2 * ranks.size)
    total.the_rest_are_extreme(sample_totals(ranks, chosen.size), direction, milder)
  }

  ratio = tails.ratio_without(count, all)
  proof if are_ranks(ranks) {
    if not is_first_chosen {
      either_sample_will_do(ratio, ranks, first_size, total, alternative)
    }
  }

  ratio
}

// Counts the samples of one value whose total is in `span`. That's just its rank, so they need no
// table, which would be copied once for each different rank.
fn count_ranks(ranks: [Int], span: Span, edit budget: Budget) -> Nat {
  claim if succeeds {
    result.value() == within(sample_totals(ranks, 1), span.lowest, span.highest)
  }

  ties = ranking.ties_of(ranks)
  budget.spend(i128(ties.size) * tie_steps)
  proof samples_of_one(ranks)
  proof ties_within(ties, span)
  Nat.from_u64(u64(ties.sum(tie => if span.lowest <= tie.rank <= span.highest {
    tie.size
  } else {
    0
  })))
}

// Counts the samples of this size whose total is in `span`.
fn count_samples(
  ranks: [Int],
  size: Size,
  span: Span,
  max_bits: Size,
  edit binomials: Binomials,
  edit budget: Budget,
) -> Nat {
  proved require span.lowest >= 0, span.highest <= size * 2 * ranks.size
  claim if succeeds and are_ranks(ranks) {
    result.value() == within(sample_totals(ranks, size), span.lowest, span.highest)
  }

  // Each value scores its rank and a bonus that's more than any rank total, so a subset's score
  // says both how many values it has and what their ranks add up to. That's about 2 * size^2 times
  // the number of ranks, which fits an i128, since no limit pays for `all` if size is over 2^30.
  bonus = i128(size) * 2 * ranks.size + 1
  blocks = subsets.blocks_of_ranks(ranks, bonus)
  scores = Span { lowest: bonus * size + span.lowest, highest: bonus * size + span.highest }

  proof if are_ranks(ranks) {
    scores.order_is_ignored(distribution.scores_of(blocks), raised(ranks, bonus))
    if span.lowest <= span.highest {
      bonus_selects_size(ranks, size, 2 * ranks.size, bonus, span.lowest, span.highest)
    }
  }

  subsets.count(blocks, scores, max_bits, edit binomials, edit budget)
}

fn approximate(ranks: [Int], first_size: Size, alternative: Alternative) -> F64 {
  pairs = F64(first_size) * F64(ranks.size - first_size)
  variance = pairs * ranking.spread(ranks) / (F64(ranks.size) * F64(ranks.size - 1))
  total_of(ranks[..first_size], ranks.size).normal_chance(alternative, variance)
}

fn total_of(sample: [Int], pool_size: Size) -> Total {
  Total {
    observed: sample.sum(rank => i128(rank)),
    mean: i128(sample.size) * (pool_size + 1),
    highest: i128(sample.size) * 2 * pool_size,
  }
}
