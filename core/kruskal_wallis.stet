// The Kruskal-Wallis test, on groups that have been ranked together.

import big { Nat }
import ./chi_squared
import ./dealing { bar_of }
import ./deals { Hand, groups_of }
import ./matchup { Matchup }
import ./p_value { PValue, Ratio }
import ./rank_sum
import ./ranking
import ./work { Budget, allocation_steps }

// `statistic` is H, corrected for ties, and is 0 if every value ties. `mean_ranks` has one for each
// group, where the lowest value's rank is 1.
pub type KruskalWallis {
  pub readonly p_value: PValue,
  pub readonly statistic: F64,
  pub readonly mean_ranks: List<F64>,
  groups: List<List<Int>>,
}

pub KruskalWallis is Equal

// Sets every value of one group against every value of another. The groups count from 0.
pub fn KruskalWallis.matchup(self, first: Int, second: Int) -> Matchup {
  require 0 <= first < @mean_ranks.size, 0 <= second < @mean_ranks.size

  matchup.between(@groups[first], @groups[second])
}

// The ranks are those of one group after another, and `sizes` says how many each group has.
pub fn of_ranks(ranks: [Int], sizes: [Int], work_limit: Size) -> KruskalWallis {
  require sizes.size >= 2, sizes.all(size => size > 0), sizes.sum() == ranks.size
  claim result.p_value.is_exact() or Budget.foresee failed _

  var groups = List<List<Int>>(), start = 0
  for size in sizes {
    groups.push(ranks[start..start + size].sorted())
    start += size
  }

  hands = groups.map(group => Hand { size: group.size, room: 0, total: group.sum() })
  statistic = statistic_of(hands, ranks)
  KruskalWallis {
    p_value: p_value.count_or_approximate(
      work_limit,
      (edit budget) => exact(hands, ranks, edit budget),
      () => chi_squared.chance_above(statistic, sizes.size - 1),
    ),
    statistic,
    mean_ranks: hands.map(hand => F64(hand.total) / F64(2 * hand.size)),
    groups,
  }
}

// H is the share of the ranks' spread that lies between the groups, times one less than their
// number.
fn statistic_of(hands: [Hand], ranks: [Int]) -> F64 {
  spread = ranking.spread(ranks)
  if spread == 0.0 { return 0.0 }

  between_groups = hands.sum(hand => {
    excess = F64(hand.total - hand.size * (ranks.size + 1))
    excess * excess / F64(hand.size)
  })

  F64(ranks.size - 1) * between_groups / spread
}

// Counts the deals whose H is at least the observed one.
fn exact(observed: [Hand], ranks: [Int], edit budget: Budget) -> Ratio {
  proved require observed.size >= 2, every hand in observed { hand.size > 0 }

  // With two groups, H grows with one total's distance from its mean, which is quicker to count.
  if observed.size == 2 {
    return rank_sum.exact(ranks, observed[0].size, :two_sided, edit budget)
  }

  sizes = observed.map(hand => hand.size)
  scale = Scale(sizes)
  budget.spend(scale.steps)
  threshold = scale.score(observed)
  tally = deals.count(
    ranking.ties_of(ranks),
    sizes,
    hands => scale.score(hands).compare(threshold) >= 0,
    scale.steps,
    edit budget,
    proof_only(bar_of(groups_of(observed))),
  )

  // allow(slow-guard): it compares two counts, once for each test.
  Ratio { extreme: tally.accepted, all: tally.all }
}

// Puts deals in the order of their H, using whole numbers. Many deals have exactly the observed H,
// and floats would round some of them to the wrong side. `steps` is the cost of one score.
type Scale { weight_of_size: Map<Int, Nat>, steps: i128 }

// A size's weight is the product of the other sizes, so it's proportional to 1 / size.
fn Scale.new(sizes: [Int]) -> Scale {
  distinct = Set.of(sizes)
  var product = Nat.from_u64(1)
  for size in distinct { product = product.mul(Nat.from_u64(u64(size))) }

  var weight_of_size = Map<Int, Nat>()
  for size in distinct {
    division = product.long_div_rem(Nat.from_u64(u64(size))) else panic("no group is empty")
    weight_of_size[size] = division.quotient
  }

  steps = i128(sizes.size) * (4 * allocation_steps + 3 * product.limbs.size)
  Scale { weight_of_size, steps }
}

// H rises with the sum of total^2 / size over the groups, and nothing else in it varies by deal.
fn Scale.score(self, hands: [Hand]) -> Nat {
  var sum = Nat.zero()
  for hand in hands {
    total = Nat.from_u64(u64(hand.total))
    weight = @weight_of_size.get(hand.size) else panic("the scale was made for these sizes")
    sum = sum.add(weight.mul(total.mul(total)))
  }

  sum
}
