// Why a tie can be dealt all at once, by how many of its values each group takes.

import ../binomials { binomial, multinomial }
import ./arrangements { repeated }
import ./deal_spec { Bar, Group, given, passing_deals }

// A tie's values have this `rank`. After them, the `rest` are dealt, and the deal must pass `bar`.
pub spec data Round { rank: Int, rest: List<Int>, bar: Bar }

// The groups, after each of the first few has taken its share of a tie.
pub spec fn with_shares(groups: [Group], shares: [Int], rank: Int) -> [Group] {
  claim result.size == groups.size
  claim every i, group in groups {
    result[i] == if i < shares.size { group.taking(shares[i], rank) } else { group }
  }

  last = shares.last() else return groups
  given(with_shares(groups, shares[..shares.size - 1], rank), shares.size - 1, last, rank)
}

// Lists the shares that the first `n` groups can take of `values`, leaving no more than the others
// can hold.
pub spec fn first_shares(values: Int, sizes: [Int], n: Int) -> List<List<Int>> {
  if n <= 0 or n > sizes.size { return [[]] }
  one_longer(first_shares(values, sizes, n - 1), values, sizes[n - 1], sizes[n..].sum())
}

pub spec fn one_longer(
  starts: [List<Int>],
  values: Int,
  size: Int,
  later_room: Int,
) -> List<List<Int>> {
  start = starts.last() else return []
  left = values - start.sum()
  one_longer(starts[..starts.size - 1], values, size, later_room)
    + followed_by(start, max(left - later_room, 0), min(left, size) + 1)
}

// Lists `start` followed by each share in `from..to`.
pub spec fn followed_by(start: [Int], from: Int, to: Int) -> List<List<Int>> {
  decreases max(to - from, 0)

  if to <= from { [] } else { followed_by(start, from, to - 1) + [start + [to - 1]] }
}

// Counts the passing deals in which each group takes just its share of the tie.
pub spec fn deals_with(groups: [Group], shares: [Int], round: Round) -> Int {
  opaque
  multinomial(shares)
    * passing_deals(with_shares(groups, shares, round.rank), round.rest, round.bar)
}

pub proof fn overfull_never_passes(groups: [Group], at: Int, ranks: [Int], bar: Bar) {
  require 0 <= at < groups.size, groups[at].room < 0
  claim passing_deals(groups, ranks, bar) == 0
  decreases ranks.size

  if ranks.last() is some(last) {
    prove every i in 0..groups.size {
      passing_deals(given(groups, i, 1, last), ranks[..ranks.size - 1], bar) == 0
    } by {
      overfull_never_passes(given(groups, i, 1, last), at, ranks[..ranks.size - 1], bar)
    }
  }
}

// The proof goes by way of a deal in which the tie is handed along the groups. This counts the
// passing deals once the group at `at` has declined some values, and has `offered` more to
// consider.
spec fn handed_on(groups: [Group], at: Int, offered: Int, declined: Int, round: Round) -> Int {
  decreases (max(groups.size - at, 0), max(offered, 0))

  if at >= groups.size {
    return if offered + declined == 0 { passing_deals(groups, round.rest, round.bar) } else { 0 }
  }

  if offered <= 0 { return handed_on(groups, at + 1, declined, 0, round) }
  handed_on(given(groups, at, 1, round.rank), at, offered - 1, declined, round)
    + handed_on(groups, at, offered - 1, declined + 1, round)
}

// The same, after one more value has gone to any group from `first` on.
spec fn one_given(
  groups: [Group],
  first: Int,
  at: Int,
  offered: Int,
  declined: Int,
  round: Round,
) -> Int {
  decreases max(groups.size - first, 0)

  if first >= groups.size { return 0 }
  handed_on(given(groups, first, 1, round.rank), at, offered, declined, round)
    + one_given(groups, first + 1, at, offered, declined, round)
}

proof fn one_given_is_handed_on(
  groups: [Group],
  first: Int,
  at: Int,
  offered: Int,
  declined: Int,
  round: Round,
) {
  require 0 <= at < groups.size
  claim one_given(groups, first, at, offered, declined, round)
    == if offered <= 0 {
      one_given(groups, first, at + 1, declined, 0, round)
    } else {
      one_given(given(groups, at, 1, round.rank), first, at, offered - 1, declined, round)
        + one_given(groups, first, at, offered - 1, declined + 1, round)
    }

  decreases max(groups.size - first, 0)

  if first < groups.size {
    deal_spec.gifts_commute(groups, first, round.rank, at, round.rank)
    one_given_is_handed_on(groups, first + 1, at, offered, declined, round)
  }
}

proof fn declined_goes_to_later_group(
  groups: [Group],
  at: Int,
  offered: Int,
  declined: Int,
  round: Round,
) {
  require at >= 0, offered >= 0, declined >= 0
  claim handed_on(groups, at, offered, declined + 1, round)
    == one_given(groups, at + 1, at, offered, declined, round)
  decreases (max(groups.size - at, 0), offered)

  if at < groups.size {
    one_given_is_handed_on(groups, at + 1, at, offered, declined, round)
    if offered > 0 {
      declined_goes_to_later_group(
        given(groups, at, 1, round.rank),
        at,
        offered - 1,
        declined,
        round,
      )
      declined_goes_to_later_group(groups, at, offered - 1, declined + 1, round)
    } else {
      declined_goes_to_later_group(groups, at + 1, declined, 0, round)
    }
  }
}

proof fn handing_on_is_dealing(groups: [Group], values: Int, round: Round) {
  require values >= 0
  claim handed_on(groups, 0, values, 0, round)
    == passing_deals(groups, round.rest + repeated(round.rank, values), round.bar)
  decreases values

  if values > 0 {
    fewer = round.rest + repeated(round.rank, values - 1)
    declined_goes_to_later_group(groups, 0, values - 1, 0, round)
    prove handed_on(groups, 0, values, 0, round) == one_given(groups, 0, 0, values - 1, 0, round)
    prove every i in 0..groups.size {
      handed_on(given(groups, i, 1, round.rank), 0, values - 1, 0, round)
        == passing_deals(given(groups, i, 1, round.rank), fewer, round.bar)
    } by {
      handing_on_is_dealing(given(groups, i, 1, round.rank), values - 1, round)
    }
  }
}

// Counts as `handed_on` does, by the share below `to` that the group takes of those offered, where
// `left` values have no group yet.
spec fn by_share(groups: [Group], at: Int, offered: Int, left: Int, to: Int, round: Round) -> Int {
  if to <= 0 { return 0 }
  by_share(groups, at, offered, left, to - 1, round)
    + binomial(offered, to - 1) * after_share(groups, at, to - 1, left, round)
}

spec fn after_share(groups: [Group], at: Int, share: Int, left: Int, round: Round) -> Int {
  opaque
  handed_on(given(groups, at, share, round.rank), at + 1, left - share, 0, round)
}

proof fn one_more_offered(
  groups: [Group],
  at: Int,
  offered: Int,
  left: Int,
  to: Int,
  round: Round,
) {
  claim if offered == 0 and to > 0 {
    by_share(groups, at, 0, left, to, round) == after_share(groups, at, 0, left, round)
  }

  claim if offered > 0 {
    by_share(groups, at, offered, left, to, round)
      == by_share(groups, at, offered - 1, left, to, round)
        + by_share(given(groups, at, 1, round.rank), at, offered - 1, left - 1, to - 1, round)
  }

  if to > 0 {
    one_more_offered(groups, at, offered, left, to - 1, round)
    taken = given(groups, at, 1, round.rank)
    prove given(taken, at, to - 2, round.rank) == given(groups, at, to - 1, round.rank)
  }
}

proof fn handed_on_by_share(
  groups: [Group],
  at: Int,
  offered: Int,
  left: Int,
  to: Int,
  round: Round,
) {
  require 0 <= at < groups.size, 0 <= offered < to
  claim handed_on(groups, at, offered, left - offered, round)
    == by_share(groups, at, offered, left, to, round)
  decreases offered

  one_more_offered(groups, at, offered, left, to, round)
  if offered > 0 {
    handed_on_by_share(groups, at, offered - 1, left, to, round)
    handed_on_by_share(given(groups, at, 1, round.rank), at, offered - 1, left - 1, to - 1, round)
  }
}

// A group that has had its turn can't be overfull, or have room left when no more ranks will come.
proof fn wrong_share_never_passes(
  groups: [Group],
  wrong: Int,
  at: Int,
  offered: Int,
  declined: Int,
  round: Round,
) {
  require 0 <= wrong < groups.size
  require groups[wrong].room < 0 or (wrong < at and groups[wrong].room > 0 and round.rest.size == 0)
  claim handed_on(groups, at, offered, declined, round) == 0
  decreases (max(groups.size - at, 0), max(offered, 0))

  if at >= groups.size {
    if groups[wrong].room < 0 { overfull_never_passes(groups, wrong, round.rest, round.bar) }
  } else if offered <= 0 {
    wrong_share_never_passes(groups, wrong, at + 1, declined, 0, round)
  } else {
    wrong_share_never_passes(
      given(groups, at, 1, round.rank),
      wrong,
      at,
      offered - 1,
      declined,
      round,
    )
    wrong_share_never_passes(groups, wrong, at, offered - 1, declined + 1, round)
  }
}

pub spec fn fit_in(groups: [Group], sizes: [Int]) -> Bool {
  groups.size == sizes.size and every i, size in sizes { groups[i].room <= size }
}

proof fn too_many_never_pass(groups: [Group], at: Int, offered: Int, declined: Int, round: Round) {
  require 0 <= at <= groups.size, offered >= 0, declined >= 0
  require offered + declined > groups[at..].sum(group => group.room)
  claim handed_on(groups, at, offered, declined, round) == 0
  decreases (groups.size - at, offered)

  if at < groups.size {
    if groups[at].room < 0 {
      wrong_share_never_passes(groups, at, at, offered, declined, round)
    } else if offered == 0 {
      too_many_never_pass(groups, at + 1, declined, 0, round)
    } else {
      taken = given(groups, at, 1, round.rank)
      too_many_never_pass(taken, at, offered - 1, declined, round)
      too_many_never_pass(groups, at, offered - 1, declined + 1, round)
    }
  }
}

// Choosing a things and then b more is choosing a + b of them, and then which are the b.
proof fn choosing_twice(n: Int, a: Int, b: Int) {
  require 0 <= a <= n, b >= 0
  claim binomial(n, a) * binomial(n - a, b) == binomial(n, a + b) * binomial(a + b, b)
  decreases n

  if 0 < a < n and b > 0 {
    choosing_twice(n - 1, a - 1, b)
    choosing_twice(n - 1, a, b - 1)
    choosing_twice(n - 1, a, b)
  }
}

// Counts the passing deals in which the first few groups take these shares of `values`.
spec fn starting_with(groups: [Group], start: [Int], values: Int, round: Round) -> Int {
  opaque
  ways_to_start(start, values)
    * handed_on(with_shares(groups, start, round.rank), start.size, values - start.sum(), 0, round)
}

spec fn ways_to_start(start: [Int], values: Int) -> Int {
  opaque
  multinomial(start) * binomial(values, start.sum())
}

proof fn one_more_share(groups: [Group], start: [Int], share: Int, values: Int, round: Round) {
  require 0 <= start.sum() <= values, share >= 0

  spec left = values - start.sum()
  claim starting_with(groups, start + [share], values, round)
    == ways_to_start(start, values) * binomial(left, share)
      * after_share(with_shares(groups, start, round.rank), start.size, share, left, round)

  choosing_twice(values, start.sum(), share)
  prove ways_to_start(start + [share], values)
    == ways_to_start(start, values) * binomial(left, share)
}

proof fn shares_below(
  groups: [Group],
  start: [Int],
  from: Int,
  to: Int,
  n: Int,
  values: Int,
  round: Round,
) {
  spec left = values - start.sum()
  spec started = with_shares(groups, start, round.rank)

  require 0 <= start.sum() <= values, from >= 0
  require every share in 0..n {
    from <= share < to or after_share(started, start.size, share, left, round) == 0
  }

  claim followed_by(start, from, min(to, n))
      .sum(longer => starting_with(groups, longer, values, round))
    == ways_to_start(start, values) * by_share(started, start.size, left, left, n, round)

  if n > 0 {
    shares_below(groups, start, from, to, n - 1, values, round)
    one_more_share(groups, start, n - 1, values, round)
  }
}

// Only the next group's shares in `from..to` need trying, if no other can lead to a passing deal.
proof fn only_these_shares(
  groups: [Group],
  start: [Int],
  from: Int,
  to: Int,
  values: Int,
  round: Round,
) {
  spec left = values - start.sum()
  spec started = with_shares(groups, start, round.rank)

  require 0 <= start.sum() <= values, start.size < groups.size, from >= 0, to <= left + 1
  require every share in 0..=left {
    from <= share < to or after_share(started, start.size, share, left, round) == 0
  }

  claim followed_by(start, from, to).sum(longer => starting_with(groups, longer, values, round))
    == starting_with(groups, start, values, round)

  shares_below(groups, start, from, to, left + 1, values, round)
  handed_on_by_share(started, start.size, left, left, left + 1, round)
}

// Says whether the first n groups can take these shares, and leave what the others can hold.
spec fn is_start(start: [Int], values: Int, sizes: [Int], n: Int) -> Bool {
  start.size == n
    and start.all(share => share >= 0)
    and 0 <= start.sum() <= values
    and (n == 0 or n < sizes.size or start.sum() == values)
}

proof fn followers_add_one_share(start: [Int], from: Int, to: Int) {
  claim every longer in followed_by(start, from, to) {
    longer.last() is some(share) and longer == start + [share] and from <= share < to
  }

  decreases max(to - from, 0)

  if from < to { followers_add_one_share(start, from, to - 1) }
}

proof fn unfit_share_never_passes(
  groups: [Group],
  sizes: [Int],
  at: Int,
  share: Int,
  left: Int,
  round: Round,
) {
  require 0 <= at < groups.size, groups.size == sizes.size, share <= left
  require every i in at..sizes.size { groups[i].room <= sizes[i] }
  claim left - sizes[at + 1..].sum() <= share <= sizes[at]
    or after_share(groups, at, share, left, round) == 0

  taken = given(groups, at, share, round.rank)
  if share > sizes[at] {
    wrong_share_never_passes(taken, at, at + 1, left - share, 0, round)
  } else if share < left - sizes[at + 1..].sum() {
    too_many_never_pass(taken, at + 1, left - share, 0, round)
  }
}

proof fn one_longer_loses_nothing(
  groups: [Group],
  sizes: [Int],
  n: Int,
  starts: [List<Int>],
  values: Int,
  round: Round,
) {
  require fit_in(groups, sizes),
    0 <= n < sizes.size,
    every start in starts { is_start(start, values, sizes, n) }

  spec longer = one_longer(starts, values, sizes[n], sizes[n + 1..].sum())
  claim every start in longer { is_start(start, values, sizes, n + 1) }
  claim longer.sum(start => starting_with(groups, start, values, round))
    == starts.sum(start => starting_with(groups, start, values, round))

  if starts.last() is some(start) {
    one_longer_loses_nothing(groups, sizes, n, starts[..starts.size - 1], values, round)
    left = values - start.sum()
    from = max(left - sizes[n + 1..].sum(), 0)
    to = min(left, sizes[n]) + 1
    started = with_shares(groups, start, round.rank)
    prove every share in 0..=left {
      from <= share < to or after_share(started, n, share, left, round) == 0
    } by {
      unfit_share_never_passes(started, sizes, n, share, left, round)
    }

    only_these_shares(groups, start, from, to, values, round)
    followers_add_one_share(start, from, to)
  }
}

proof fn first_shares_lose_nothing(
  groups: [Group],
  sizes: [Int],
  n: Int,
  values: Int,
  round: Round,
) {
  require fit_in(groups, sizes), 0 <= n <= sizes.size, values >= 0
  claim every start in first_shares(values, sizes, n) { is_start(start, values, sizes, n) }
  claim first_shares(values, sizes, n).sum(start => starting_with(groups, start, values, round))
    == handed_on(groups, 0, values, 0, round)

  if n > 0 {
    first_shares_lose_nothing(groups, sizes, n - 1, values, round)
    one_longer_loses_nothing(
      groups,
      sizes,
      n - 1,
      first_shares(values, sizes, n - 1),
      values,
      round,
    )
  }
}

proof fn all_shares_taken(groups: [Group], shares: [Int], round: Round) {
  require shares.size == groups.size, shares.sum() >= 0
  claim starting_with(groups, shares, shares.sum(), round) == deals_with(groups, shares, round)

  binomials.symmetry(shares.sum(), 0)
}

// Dealing a tie by shares is the same as dealing its values one at a time.
pub proof fn tie_at_once(groups: [Group], sizes: [Int], values: Int, round: Round) {
  require fit_in(groups, sizes), sizes.size > 0, values >= 0

  spec all_shares = first_shares(values, sizes, sizes.size)
  claim every shares in all_shares {
    shares.size == sizes.size and shares.sum() == values and shares.all(share => share >= 0)
  }

  claim all_shares.sum(shares => deals_with(groups, shares, round))
    == passing_deals(groups, round.rest + repeated(round.rank, values), round.bar)

  first_shares_lose_nothing(groups, sizes, sizes.size, values, round)
  handing_on_is_dealing(groups, values, round)
  prove every shares in all_shares {
    starting_with(groups, shares, values, round) == deals_with(groups, shares, round)
  } by {
    all_shares_taken(groups, shares, round)
  }
}

// The last tie can only fill the room that's left.
pub proof fn last_tie_fills_up(groups: [Group], rooms: [Int], rank: Int, bar: Bar) {
  require rooms.size == groups.size, every i, room in rooms { room == groups[i].room and room >= 0 }
  claim passing_deals(groups, repeated(rank, rooms.sum()), bar)
    == if deal_spec.passes(with_shares(groups, rooms, rank), bar) { multinomial(rooms) } else { 0 }

  round = Round { rank, rest: [], bar }
  handing_on_is_dealing(groups, rooms.sum(), round)
  first_groups_fill_up(groups, rooms, rooms.size, round)
  all_shares_taken(groups, rooms, round)
  prove with_shares(groups, rooms, rank).all(group => group.room == 0)
}

proof fn first_groups_fill_up(groups: [Group], rooms: [Int], n: Int, round: Round) {
  require rooms.size == groups.size, every i, room in rooms { room == groups[i].room and room >= 0 }
  require round.rest.size == 0, 0 <= n <= rooms.size
  claim starting_with(groups, rooms[..n], rooms.sum(), round)
    == handed_on(groups, 0, rooms.sum(), 0, round)

  if n > 0 {
    first_groups_fill_up(groups, rooms, n - 1, round)
    start = rooms[..n - 1]
    room = rooms[n - 1]
    left = rooms.sum() - start.sum()
    started = with_shares(groups, start, round.rank)
    prove every share in 0..=left {
      share == room or after_share(started, n - 1, share, left, round) == 0
    } by {
      if share != room {
        wrong_share_never_passes(
          given(started, n - 1, share, round.rank),
          n - 1,
          n,
          left - share,
          0,
          round,
        )
      }
    }

    only_these_shares(groups, start, room, room + 1, rooms.sum(), round)
  }
}
