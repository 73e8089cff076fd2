// What the exact counts are counts of, and facts about them.

import big
import ../binomials { binomial }

// Lists the total of each subset of the ranks. In the signed-rank test, a subset is one choice of
// which differences are positive.
pub spec fn subset_totals(ranks: [Int]) -> [Int] {
  last = ranks.last() else return [0]
  without_last = subset_totals(ranks[..ranks.size - 1])
  without_last + raised(without_last, last)
}

// Lists the total of each way to choose `size` of the ranks. In the rank-sum test, that's one
// choice of which values are the first sample's.
pub spec fn sample_totals(ranks: [Int], size: Int) -> [Int] {
  last = ranks.last() else return if size == 0 { [0] } else { [] }
  rest = ranks[..ranks.size - 1]
  sample_totals(rest, size) + raised(sample_totals(rest, size - 1), last)
}

pub spec fn raised(numbers: [Int], amount: Int) -> [Int] { numbers.map(number => number + amount) }

// The number of subsets of some items whose scores add up to at most `limit`. A subset either
// leaves out the last item or takes it.
pub spec fn subsets_up_to(scores: [Int], limit: Int) -> Int {
  claim result >= 0

  last = scores.last() else return if limit >= 0 { 1 } else { 0 }
  rest = scores[..scores.size - 1]
  subsets_up_to(rest, limit) + subsets_up_to(rest, limit - last)
}

pub spec fn repeated(score: Int, times: Int) -> [Int] {
  claim result.size == max(times, 0) and every item in result { item == score }

  if times <= 0 { [] } else { repeated(score, times - 1) + [score] }
}

pub proof fn order_is_ignored(a: [Int], b: [Int], limit: Int) {
  require is_permutation(a, b)
  claim subsets_up_to(a, limit) == subsets_up_to(b, limit)
  decreases a.size

  if a.last() is some(last) {
    at = place_of_last(a, b)
    order_is_ignored(a[..a.size - 1], b.without(at), limit)
    order_is_ignored(a[..a.size - 1], b.without(at), limit - last)
    any_item_can_go_last(b, at, limit)
  }
}

// Where the last item of a list is in a reordering of it.
pub spec fn place_of_last<T: Exact>(a: [T], b: [T]) -> Int {
  require a.size > 0, is_permutation(a, b)
  claim 0 <= result < b.size
    and identical(b[result], a[a.size - 1])
    and is_permutation(a[..a.size - 1], b.without(result))

  b.find_where(item => identical(item, a[a.size - 1])) else 0
}

proof fn any_item_can_go_last(scores: [Int], at: Int, limit: Int) {
  require 0 <= at < scores.size
  claim subsets_up_to(scores, limit)
    == subsets_up_to(scores.without(at), limit)
      + subsets_up_to(scores.without(at), limit - scores[at])

  if at < scores.size - 1 {
    rest = scores[..scores.size - 1]
    last = scores[scores.size - 1]
    any_item_can_go_last(rest, at, limit)
    any_item_can_go_last(rest, at, limit - last)
  }
}

pub proof fn lists_every_subset(ranks: [Int]) {
  require every rank in ranks { rank >= 0 }
  claim subset_totals(ranks).size == big.power(2, ranks.size)
  claim every total in subset_totals(ranks) { 0 <= total <= ranks.sum() }

  if ranks.size > 0 { lists_every_subset(ranks[..ranks.size - 1]) }
}

pub spec fn within(totals: [Int], lowest: Int, highest: Int) -> Int {
  totals.count(total => lowest <= total <= highest)
}

pub proof fn subsets_within(ranks: [Int], lowest: Int, highest: Int) {
  require lowest <= highest
  claim within(subset_totals(ranks), lowest, highest)
    == subsets_up_to(ranks, highest) - subsets_up_to(ranks, lowest - 1)

  if ranks.last() is some(last) {
    rest = ranks[..ranks.size - 1]
    subsets_within(rest, lowest, highest)
    subsets_within(rest, lowest - last, highest - last)
  }
}
