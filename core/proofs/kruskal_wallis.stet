// What a right Kruskal-Wallis result is, and why a Scale puts deals in the order of their H.

part of kruskal_wallis

// The groups as they were observed, if the ranks are those of one after another.
pub spec fn observed_groups(ranks: [Int], sizes: [Int]) -> [Group] {
  claim result.size == sizes.size and every i, size in sizes { result[i].size == size }

  size = sizes.last() else return []
  earlier = sizes[..sizes.size - 1]
  start = earlier.sum()
  total = if 0 <= start <= start + size <= ranks.size {
    ranks[start..start + size].sum()
  } else {
    0
  }

  observed_groups(ranks, earlier) + [Group { size, room: 0, total }]
}

// Says whether a ratio counts every deal of the ranks into groups of these sizes, and those whose H
// is at least the observed one. For two groups, it's to be the two-sided rank-sum test's.
pub spec fn is_p_value(ratio: Ratio, ranks: [Int], sizes: [Int]) -> Bool {
  if sizes.size == 2 {
    return rank_sum.is_p_value(ratio, ranks, sizes[0], :two_sided)
  }

  ratio.all.value() == multinomial(sizes)
    and ratio.extreme.value()
      == passing_deals(empty_groups(sizes), ranks, bar_of(observed_groups(ranks, sizes)))
}

pub spec fn KruskalWallis.is_right_for(self, ranks: [Int], sizes: [Int]) -> Bool {
  if ranking.are_ranks(ranks) and @p_value is :exact(ratio) {
    is_p_value(ratio, ranks, sizes)
  } else {
    true
  }
}

spec fn is_weight(weight: Nat, size: Int, multiple: Nat) -> Bool {
  size > 0 and multiple.value() % size == 0 and weight.value() == multiple.value() / size
}

spec fn Scale.weighs(self, hands: [Hand]) -> Bool {
  every hand in hands { @weight_of_size.has(hand.size) }
}

spec fn Scale.exact_score(self, hands: [Hand]) -> Int {
  deal_spec.score(groups_of(hands), @multiple.value())
}

proof fn Scale.keeps_order(self, hands: [Hand], observed: [Hand]) {
  require @weighs(hands), @weighs(observed)
  require every size, _ in @weight_of_size { observed.map(hand => hand.size).has(size) }
  claim passes(groups_of(hands), bar_of(groups_of(observed)))
    == (@exact_score(hands) >= @exact_score(observed))

  sizes = groups_of(observed).map(group => group.size)
  prove sizes == observed.map(hand => hand.size)
  deal_spec.product_is_a_multiple(sizes)
  deal_spec.any_multiple_will_do(
    groups_of(hands),
    groups_of(observed),
    @multiple.value(),
    deal_spec.product(sizes),
  )
}
