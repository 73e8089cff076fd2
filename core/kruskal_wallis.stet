// The Kruskal-Wallis test, on groups that have been ranked together.

part proofs/kruskal_wallis

import big { Integer, Nat }
import ./binomials { multinomial }
import ./chi_squared
import ./deal_counter { Hand, groups_of }
import ./fallback
import ./matchup { Matchup }
import ./p_value { PValue }
import ./rank_sum
import ./ranking
import ./ratios { Ratio }
import ./work { Budget, allocation_steps }
import ./proofs/deal_spec { Group, bar_of, empty_groups, passes, passing_deals }

// `statistic` is H, corrected for ties, and is 0 if every value ties. `mean_ranks` has one for each
// group, where the lowest value's rank is 1.
pub type KruskalWallis {
  pub readonly p_value: PValue,
  pub readonly statistic: F64,
  pub readonly mean_ranks: List<F64>,
  groups: List<List<Int>>,
}

pub KruskalWallis is Equal

// Sets every value of one group against every value of another. The groups count from 0.
pub fn KruskalWallis.matchup(self, first: Int, second: Int) -> Matchup {
  require 0 <= first < @mean_ranks.size, 0 <= second < @mean_ranks.size

  matchup.between(@groups[first], @groups[second])
}

// The ranks are those of one group after another, and `sizes` says how many each group has.
pub fn of_ranks(ranks: [Int], sizes: [Int], work_limit: Size) -> KruskalWallis {
  require sizes.size >= 2, sizes.all(size => size > 0), sizes.sum() == ranks.size
  claim result.is_right_for(ranks, sizes)
  claim result.p_value.is_exact() or Budget.foresee failed _

  var groups = List<List<Int>>(), start = 0
  for done, size in sizes {
    invariant start == sizes[..done].sum()
    invariant groups.map(group => Group { size: group.size, room: 0, total: group.sum() })
      == observed_groups(ranks, sizes[..done])

    groups.push(ranks[start..start + size].sorted())
    start += size
  }

  hands =
    groups.map(group => Hand { size: group.size, room: 0, total: group.sum(rank => i128(rank)) })
  prove groups_of(hands) == observed_groups(ranks, sizes)
  prove hands.map(hand => hand.size) == sizes
  statistic = statistic_of(hands, ranks)
  KruskalWallis {
    p_value: fallback.count_or_approximate(
      work_limit,
      (edit budget) => exact(hands, ranks, edit budget),
      () => chi_squared.chance_above(statistic, sizes.size - 1),
    ),
    statistic,
    mean_ranks: hands.map(hand => F64(hand.total) / F64(2 * hand.size)),
    groups,
  }
}

// H is the share of the ranks' spread that lies between the groups, times one less than their
// number.
fn statistic_of(hands: [Hand], ranks: [Int]) -> F64 {
  spread = ranking.spread(ranks)
  if spread == 0.0 { return 0.0 }

  between_groups = hands.sum(hand => {
    excess = F64(hand.total - i128(hand.size) * (ranks.size + 1))
    excess * excess / F64(hand.size)
  })

  F64(ranks.size - 1) * between_groups / spread
}

// Counts the deals whose H is at least the observed one.
fn exact(observed: [Hand], ranks: [Int], edit budget: Budget) -> Ratio {
  proved require observed.size >= 2, every hand in observed { hand.size > 0 }
  spec their_sizes = observed.map(hand => hand.size)
  proved require groups_of(observed) == observed_groups(ranks, their_sizes)
  claim if succeeds and ranking.are_ranks(ranks) { is_p_value(result, ranks, their_sizes) }

  // With two groups, H grows with one total's distance from its mean, which is quicker to count.
  if observed.size == 2 {
    return rank_sum.exact(ranks, observed[0].size, :two_sided, edit budget)
  }

  sizes = observed.map(hand => hand.size)
  scale = Scale(sizes)
  budget.spend(scale.steps)
  threshold = scale.score(observed)
  spec bar = bar_of(groups_of(observed))
  prove every hands: List<Hand> {
    if scale.weighs(hands) {
      passes(groups_of(hands), bar) == (scale.exact_score(hands) >= threshold.value())
    }
  } by {
    scale.keeps_order(hands, observed)
  }

  ties = ranking.ties_of(ranks)
  proof deal_spec.order_of_ranks_is_ignored(empty_groups(sizes), ranking.ranks_in(ties), ranks, bar)

  // allow(slow-guard): it adds up the ties and the sizes, once for each test.
  tally = deal_counter.count(
    ties,
    sizes,
    hands => scale.score(hands).compare(threshold) >= 0,
    scale.steps,
    edit budget,
    proof_only(bar),
  )

  // allow(slow-guard): it compares two counts, once for each test.
  Ratio { extreme: tally.accepted, all: tally.all }
}

// Puts deals in the order of their H, using whole numbers. Many deals have exactly the observed H,
// and floats would round some of them to the wrong side. `steps` is the cost of one score.
type Scale { weight_of_size: Map<Int, Nat>, steps: i128, multiple: ProofOnly<Nat> }
  claim @multiple.value() > 0
  claim every size, weight in @weight_of_size { is_weight(weight, size, @multiple) }

// A size's weight is the product of the other sizes, so it's proportional to 1 / size.
fn Scale.new(sizes: [Int]) -> Scale {
  proved require every size in sizes { size > 0 }
  claim every size, _ in result.weight_of_size { sizes.has(size) }

  distinct = Set.of(sizes).keys()
  var product = Nat.from_u64(1)
  for done, size in distinct {
    invariant product.value() == deal_spec.product(distinct[..done])

    product = product.mul(Nat.from_u64(u64(size)))
  }

  proof deal_spec.product_is_a_multiple(distinct)
  var weight_of_size = Map<Int, Nat>()
  for size in distinct {
    division = product.long_div_rem(Nat.from_u64(u64(size))) else panic("no group is empty")
    weight_of_size[size] = division.quotient
  }

  steps = i128(sizes.size) * (4 * allocation_steps + 3 * product.limbs.size)
  Scale { weight_of_size, steps, multiple: proof_only(product) }
}

// H rises with the sum of total^2 / size over the groups, and nothing else in it varies by deal.
fn Scale.score(self, hands: [Hand]) -> Nat {
  claim @weighs(hands) and result.value() == @exact_score(hands)

  var sum = Nat.zero()
  for done, hand in hands {
    invariant @weighs(hands[..done]) and sum.value() == @exact_score(hands[..done])

    prove @exact_score(hands[..done + 1])
      == @exact_score(hands[..done]) + hand.group().score(@multiple.value())
    total = Integer.from_i128(hand.total).magnitude
    weight = @weight_of_size.get(hand.size) else panic("the scale was made for these sizes")
    sum = sum.add(weight.mul(total.mul(total)))
  }

  sum
}
