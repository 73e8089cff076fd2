// What the Kruskal-Wallis test's exact count is a count of, and facts about it.

import ./arrangements

// A group of `size` values, partway through a deal. It has `room` for more, and its ranks so far
// add up to `total`.
pub spec data Group { size: Int, room: Int, total: Int }

pub spec fn empty_groups(sizes: [Int]) -> [Group] {
  sizes.map(size => Group { size, room: size, total: 0 })
}

// A deal passes this bar if its score reaches `threshold`.
pub spec data Bar { multiple: Int, threshold: Int }

// H rises with the sum of total^2 / size. This is that sum times a common multiple of the sizes.
pub spec fn score(groups: [Group], multiple: Int) -> Int {
  groups.sum(group => group.score(multiple))
}

pub spec fn Group.score(self, multiple: Int) -> Int {
  if @size > 0 { multiple / @size * (@total * @total) } else { 0 }
}

// The bar that a deal passes just when its H is at least that of these groups.
pub spec fn bar_of(observed: [Group]) -> Bar {
  multiple = product(observed.map(group => group.size))
  Bar { multiple, threshold: score(observed, multiple) }
}

pub spec fn product(sizes: [Int]) -> Int {
  last = sizes.last() else return 1
  product(sizes[..sizes.size - 1]) * last
}

pub spec fn passes(groups: [Group], bar: Bar) -> Bool {
  opaque
  score(groups, bar.multiple) >= bar.threshold
}

// Tries every way to give each rank to a group, and counts those that fill every group exactly and
// pass the bar.
pub spec fn passing_deals(groups: [Group], ranks: [Int], bar: Bar) -> Int {
  decreases ranks.size

  last = ranks.last()
    else return if groups.all(group => group.room == 0) and passes(groups, bar) { 1 } else { 0 }
  range_list(0, groups.size)
    .sum(i => passing_deals(given(groups, i, 1, last), ranks[..ranks.size - 1], bar))
}

pub spec fn Group.taking(self, share: Int, rank: Int) -> Group {
  Group { size: @size, room: @room - share, total: @total + share * rank }
}

// The groups, after the one at position `at` has taken `share` values of this rank.
pub spec fn given(groups: [Group], at: Int, share: Int, rank: Int) -> [Group] {
  claim result.size == groups.size

  if 0 <= at < groups.size {
    groups.with_item_at(at, groups[at].taking(share, rank))
  } else {
    groups
  }
}

pub proof fn order_of_groups_is_ignored(a: [Group], b: [Group], ranks: [Int], bar: Bar) {
  require is_permutation(a, b)
  claim passing_deals(a, ranks, bar) == passing_deals(b, ranks, bar)
  decreases (ranks.size, 0)

  if ranks.last() is some(last) {
    rest = ranks[..ranks.size - 1]
    by_first_equal(a, a, last, rest, bar)
    by_first_equal(a, b, last, rest, bar)
  }
}

// Counts the deals in which `rank` goes to the first group that equals this one.
spec fn after_first_equal(groups: [Group], group: Group, rank: Int, rest: [Int], bar: Bar) -> Int {
  passing_deals(
    given(groups, groups.find_where(other => other == group) else 0, 1, rank),
    rest,
    bar,
  )
}

proof fn by_first_equal(a: [Group], b: [Group], rank: Int, rest: [Int], bar: Bar) {
  require is_permutation(a, b)
  claim range_list(0, b.size).sum(i => passing_deals(given(b, i, 1, rank), rest, bar))
    == b.sum(group => after_first_equal(a, group, rank, rest, bar))
  decreases (rest.size, 1)

  prove every i in 0..b.size {
    passing_deals(given(b, i, 1, rank), rest, bar) == after_first_equal(a, b[i], rank, rest, bar)
  } by {
    at = a.find_where(other => other == b[i]) else 0
    order_of_groups_is_ignored(given(a, at, 1, rank), given(b, i, 1, rank), rest, bar)
  }
}

pub proof fn order_of_ranks_is_ignored(groups: [Group], a: [Int], b: [Int], bar: Bar) {
  require is_permutation(a, b)
  claim passing_deals(groups, a, bar) == passing_deals(groups, b, bar)
  decreases a.size

  if a.last() is some(last) {
    at = arrangements.place_of_last(a, b)
    any_rank_can_go_last(groups, b, at, bar)
    prove every i in 0..groups.size {
      passing_deals(given(groups, i, 1, last), a[..a.size - 1], bar)
        == passing_deals(given(groups, i, 1, b[at]), b.without(at), bar)
    } by {
      order_of_ranks_is_ignored(given(groups, i, 1, last), a[..a.size - 1], b.without(at), bar)
    }
  }
}

proof fn any_rank_can_go_last(groups: [Group], ranks: [Int], at: Int, bar: Bar) {
  require 0 <= at < ranks.size

  spec places = range_list(0, groups.size)
  claim passing_deals(groups, ranks, bar)
    == places.sum(j => passing_deals(given(groups, j, 1, ranks[at]), ranks.without(at), bar))

  decreases ranks.size

  rest = ranks[..ranks.size - 1]
  last = ranks[ranks.size - 1]
  if at == rest.size {
    prove ranks.without(at) == rest
  } else {
    prove ranks.without(at) == rest.without(at) + [last]
    prove every i in places {
      passing_deals(given(groups, i, 1, last), rest, bar)
        == places.sum(j => after_two(groups, i, last, j, ranks[at], rest.without(at), bar))
    } by {
      any_rank_can_go_last(given(groups, i, 1, last), rest, at, bar)
    }

    prove every j in places {
      passing_deals(given(groups, j, 1, ranks[at]), ranks.without(at), bar)
        == places.sum(i => after_two(groups, i, last, j, ranks[at], rest.without(at), bar))
    } by {
      prove every i in places {
        after_two(groups, i, last, j, ranks[at], rest.without(at), bar)
          == passing_deals(given(given(groups, j, 1, ranks[at]), i, 1, last), rest.without(at), bar)
      } by {
        gifts_commute(groups, i, last, j, ranks[at])
      }
    }

    prove places.sum(i => passing_deals(given(groups, i, 1, last), rest, bar)) == places.sum(
      i => places.sum(j => after_two(groups, i, last, j, ranks[at], rest.without(at), bar))
    )
    prove places.sum(j => passing_deals(given(groups, j, 1, ranks[at]), ranks.without(at), bar))
      == places.sum(
        j => places.sum(i => after_two(groups, i, last, j, ranks[at], rest.without(at), bar))
      )
    sums_swap(places, places, groups, last, ranks[at], rest.without(at), bar)
  }
}

// Counts the deals in which the rank `a` goes to group i, and `b` goes to group j.
spec fn after_two(groups: [Group], i: Int, a: Int, j: Int, b: Int, rest: [Int], bar: Bar) -> Int {
  opaque
  passing_deals(given(given(groups, i, 1, a), j, 1, b), rest, bar)
}

proof fn sums_swap(
  rows: [Int],
  columns: [Int],
  groups: [Group],
  a: Int,
  b: Int,
  rest: [Int],
  bar: Bar,
) {
  claim rows.sum(i => columns.sum(j => after_two(groups, i, a, j, b, rest, bar)))
    == columns.sum(j => rows.sum(i => after_two(groups, i, a, j, b, rest, bar)))

  if rows.size > 0 {
    sums_swap(rows[..rows.size - 1], columns, groups, a, b, rest, bar)
  }
}

pub proof fn gifts_commute(groups: [Group], i: Int, a: Int, j: Int, b: Int) {
  claim given(given(groups, i, 1, a), j, 1, b) == given(given(groups, j, 1, b), i, 1, a)
}

pub spec fn is_common_multiple(multiple: Int, groups: [Group]) -> Bool {
  multiple > 0 and every group in groups { group.size > 0 and multiple % group.size == 0 }
}

pub proof fn product_is_a_multiple(sizes: [Int]) {
  require every size in sizes { size > 0 }
  claim product(sizes) > 0 and every size in sizes { product(sizes) % size == 0 }

  if sizes.last() is some(last) {
    rest = sizes[..sizes.size - 1]
    product_is_a_multiple(rest)
  }
}

pub proof fn any_multiple_will_do(a: [Group], b: [Group], one: Int, another: Int) {
  require is_common_multiple(one, a), is_common_multiple(another, a)
  require is_common_multiple(one, b), is_common_multiple(another, b)
  claim (score(a, one) >= score(b, one)) == (score(a, another) >= score(b, another))

  // Changing the multiple scales both scores alike.
  score_is_proportional(a, one, another)
  score_is_proportional(b, one, another)
}

proof fn score_is_proportional(groups: [Group], one: Int, another: Int) {
  require is_common_multiple(one, groups), is_common_multiple(another, groups)
  claim score(groups, one) * another == score(groups, another) * one

  if groups.last() is some(last) {
    score_is_proportional(groups[..groups.size - 1], one, another)
    prove one / last.size * another == another / last.size * one
    prove last.score(one) * another == last.score(another) * one
  }
}
