// What a table of partial deals stands for, and the lemmas about it.

part of deal_counter

pub spec fn Hand.group(self) -> Group { Group { size: @size, room: @room, total: @total } }

pub spec fn groups_of(hands: [Hand]) -> [Group] { hands.map(hand => hand.group()) }

type Entry = MapEntry<List<Hand>, Int>

// Each state has its own words.
spec fn are_apart(entries: [Entry], words_in_all: Int, width: Int) -> Bool {
  every j, entry in entries {
    0 <= entry.value <= words_in_all - width
      and every i in 0..j { entries[i].value + width <= entry.value }
  }
}

spec fn count_from(counts: [u64], start: Int, width: Int) -> Int {
  opaque
  if 0 <= start <= start + width <= counts.size {
    limbs_value(counts[start..start + width])
  } else {
    0
  }
}

spec fn passing_from(hands: [Hand], later: [Int], bar: Bar) -> Int {
  opaque
  passing_deals(groups_of(hands), later, bar)
}

spec fn passing_in(entries: [Entry], counts: [u64], width: Int, later: [Int], bar: Bar) -> Int {
  last = entries.last() else return 0
  passing_in(entries[..entries.size - 1], counts, width, later, bar)
    + count_from(counts, last.value, width) * passing_from(last.key, later, bar)
}

// The number of ways to finish the table's partial deals with the `later` ranks, and pass the bar.
spec fn Table.passing(self, later: [Int], bar: Bar) -> Int {
  passing_in(@states.entry_list(), @counts, @width, later, bar)
}

// The same, for just its first n states.
spec fn Table.first_passing(self, n: Int, later: [Int], bar: Bar) -> Int {
  if 0 <= n <= @states.size {
    passing_in(@states.entry_list()[..n], @counts, @width, later, bar)
  } else {
    0
  }
}

spec fn is_rising(sizes: [Int]) -> Bool {
  every j in 0..sizes.size {
    every i in 0..j { sizes[i] <= sizes[j] }
  }
}

// The hands have these sizes, in order, and room for just the values that are `left`.
spec fn is_state(hands: [Hand], sizes: [Int], left: Int) -> Bool {
  opaque
  sizes.size > 0
    and is_rising(sizes)
    and groups_of(hands).map(group => group.size) == sizes
    and groups_of(hands).all(group => 0 <= group.room <= group.size)
    and groups_of(hands).sum(group => group.room) == left
}

spec fn Table.is_for(self, sizes: [Int], left: Int) -> Bool {
  every hands, _ in @states { is_state(hands, sizes, left) }
}

spec fn are_splits(all: [Split], values: Int, sizes: [Int]) -> Bool {
  all.map(split => split.shares) == first_shares(values, sizes, sizes.size)
    and every split in all { split.ways.value() == multinomial(split.shares) }
}

spec fn are_within(shares: [Int], hands: [Hand]) -> Bool {
  shares.size == hands.size and every i, hand in hands { shares[i] <= hand.room }
}

spec fn is_filled(full: [Hand], hands: [Hand], rank: Int) -> Bool {
  full.size == hands.size
    and every i, hand in hands { full[i].group() == hand.group().taking(hand.room, rank) }
}

// Counts the passing deals that begin with one of these splits.
spec fn by_splits(hands: [Hand], tried: [Split], round: Round) -> Int {
  opaque
  tried.sum(split => tie_lemmas.deals_with(groups_of(hands), split.shares, round))
}

proof fn zeros_add_nothing(
  entries: [Entry],
  more: [Entry],
  counts: [u64],
  grown: [u64],
  width: Int,
  later: [Int],
  bar: Bar,
) {
  require width >= 0, are_apart(entries, counts.size, width), grown.size >= counts.size
  require every i, word in grown {
    word == if i < counts.size { counts[i] } else { 0 }
  }

  require identical(more, entries)
    or (more.size == entries.size + 1
      and identical(more[..entries.size], entries)
      and more[entries.size].value == counts.size)
  claim passing_in(more, grown, width, later, bar) == passing_in(entries, counts, width, later, bar)

  if counts.size + width <= grown.size {
    big.value_of_zeros(grown[counts.size..counts.size + width])
  }
}

proof fn one_count_changes(
  entries: [Entry],
  at: Int,
  was: [u64],
  now: [u64],
  width: Int,
  added: Int,
  later: [Int],
  bar: Bar,
) {
  require width >= 0,
    are_apart(entries, was.size, width),
    now.size == was.size,
    0 <= at < entries.size
  require every i, word in was {
    entries[at].value <= i < entries[at].value + width or now[i] == word
  }

  require count_from(now, entries[at].value, width)
    == count_from(was, entries[at].value, width) + added
  claim passing_in(entries, now, width, later, bar)
    == passing_in(entries, was, width, later, bar)
      + added * passing_from(entries[at].key, later, bar)

  prove every i, entry in entries {
    i == at or count_from(was, entry.value, width) == count_from(now, entry.value, width)
  }

  earlier = entries[..entries.size - 1]
  if at < earlier.size {
    one_count_changes(earlier, at, was, now, width, added, later, bar)
  }
}

proof fn splits_deal_the_tie(hands: [Hand], sizes: [Int], all: [Split], values: Int, round: Round) {
  require values >= 0,
    is_state(hands, sizes, round.rest.size + values),
    are_splits(all, values, sizes)
  claim every split in all {
    split.shares.size == hands.size
      and split.shares.sum() == values
      and split.shares.all(share => share >= 0)
  }

  claim by_splits(hands, all[..0], round) == 0
  claim by_splits(hands, all, round)
    == passing_from(hands, round.rest + repeated(round.rank, values), round.bar)

  tie_lemmas.tie_at_once(groups_of(hands), sizes, values, round)
}

proof fn one_more_split(hands: [Hand], all: [Split], at: Int, times: Int, round: Round) {
  require 0 <= at < all.size,
    all[at].shares.size == hands.size,
    all[at].ways.value() == multinomial(all[at].shares)

  spec dealt = tie_lemmas.with_shares(groups_of(hands), all[at].shares, round.rank)
  claim times * by_splits(hands, all[..at + 1], round)
    == times * by_splits(hands, all[..at], round)
      + if are_within(all[at].shares, hands) {
        times * all[at].ways.value() * passing_deals(dealt, round.rest, round.bar)
      } else {
        0
      }

  prove by_splits(hands, all[..at + 1], round)
    == by_splits(hands, all[..at], round)
      + all[at].ways.value() * passing_deals(dealt, round.rest, round.bar)
  if dealt.find_where(group => group.room < 0) is some(overfull) {
    tie_lemmas.overfull_never_passes(dealt, overfull, round.rest, round.bar)
  }
}

proof fn next_state(dealt: [Hand], hands: [Hand], shares: [Int], sizes: [Int], round: Round) {
  spec unsorted = tie_lemmas.with_shares(groups_of(hands), shares, round.rank)

  require is_state(hands, sizes, round.rest.size + shares.sum())
  require are_within(shares, hands), shares.all(share => share >= 0)
  require is_permutation(groups_of(dealt), unsorted), is_rising(dealt.map(hand => hand.size))

  claim is_state(dealt, sizes, round.rest.size)
  claim passing_from(dealt, round.rest, round.bar) == passing_deals(unsorted, round.rest, round.bar)

  deal_spec.order_of_groups_is_ignored(groups_of(dealt), unsorted, round.rest, round.bar)
  prove unsorted.map(group => group.size) == sizes
  permutation_map(groups_of(dealt), unsorted, group => group.size)
  permutation_sorted(groups_of(dealt).map(group => group.size), sizes, (a, b) => a < b)
  prove unsorted.all(group => 0 <= group.room <= group.size)
  prove every n in 0..=shares.size {
    unsorted[..n].sum(group => group.room)
      == groups_of(hands)[..n].sum(group => group.room) - shares[..n].sum()
  }

  prove unsorted.sum(group => group.room) == round.rest.size
}

// The ranks of these ties and the last one, with the next to be dealt at the end.
spec fn still_to_deal(ties: [Tie], last: Tie) -> [Int] {
  next = ties.first() else return repeated(last.rank, last.size)
  still_to_deal(ties[1..], last) + repeated(next.rank, next.size)
}

spec fn values_with_rank(ties: [Tie], rank: Int) -> Int {
  ties.sum(tie => if tie.rank == rank { tie.size } else { 0 })
}

proof fn every_value_is_dealt(ties: [Tie], last: Tie, rank: Int) {
  claim still_to_deal(ties, last).size == ties.sum(tie => tie.size) + last.size
  claim still_to_deal(ties, last).count_of(rank)
    == values_with_rank(ties, rank) + values_with_rank([last], rank)
  claim ranks_in(ties).count_of(rank) == values_with_rank(ties, rank)

  if ties.size > 0 {
    every_value_is_dealt(ties[1..], last, rank)
    every_value_is_dealt(ties[..ties.size - 1], last, rank)
  }
}

// Neither sorting the groups nor keeping one tie for last changes how many deals pass.
proof fn any_order_will_do(
  rising: [Int],
  sizes: [Int],
  ties: [Tie],
  last: Tie,
  all_ties: [Tie],
  bar: Bar,
) {
  require sizes.size > 0,
    every size in sizes { size >= 0 },
    all_ties.sum(tie => tie.size) == sizes.sum()
  require is_permutation(rising, sizes), is_permutation(ties + [last], all_ties)

  spec ranks = still_to_deal(ties, last)
  claim ranks.size == rising.sum()
  claim passing_deals(empty_groups(rising), ranks, bar)
    == passing_deals(empty_groups(sizes), ranks_in(all_ties), bar)

  every_value_is_dealt(ties, last, 0)
  prove every rank in ranks + ranks_in(all_ties) {
    ranks.count_of(rank) == ranks_in(all_ties).count_of(rank)
  } by {
    every_value_is_dealt(ties, last, rank)
    every_value_is_dealt(all_ties, last, rank)
    prove values_with_rank(ties + [last], rank) == values_with_rank(all_ties, rank)
  }

  deal_spec.order_of_groups_is_ignored(empty_groups(rising), empty_groups(sizes), ranks, bar)
  deal_spec.order_of_ranks_is_ignored(empty_groups(sizes), ranks, ranks_in(all_ties), bar)
}

proof fn first_state(hands: [Hand], sizes: [Int], ranks: [Int], bar: Bar) {
  require sizes.size > 0, every size in sizes { size >= 0 }, is_rising(sizes)
  require groups_of(hands) == empty_groups(sizes), ranks.size == sizes.sum()
  claim is_state(hands, sizes, ranks.size)
  claim passing_from(hands, ranks, bar) == passing_deals(empty_groups(sizes), ranks, bar)
}

proof fn last_state(full: [Hand], hands: [Hand], sizes: [Int], last: Tie, bar: Bar) {
  require is_state(hands, sizes, last.size), is_filled(full, hands, last.rank)

  spec rooms = hands.map(hand => hand.room)
  claim passing_from(hands, repeated(last.rank, last.size), bar)
    == if passes(groups_of(full), bar) { multinomial(rooms) } else { 0 }

  prove groups_of(full) == tie_lemmas.with_shares(groups_of(hands), rooms, last.rank)
  tie_lemmas.last_tie_fills_up(groups_of(hands), rooms, last.rank, bar)
}

// Both are the number of deals that pass a bar of zero.
proof fn order_of_sizes_is_ignored(a: [Int], b: [Int]) {
  require is_permutation(a, b), every size in b { size >= 0 }
  claim multinomial(a) == multinomial(b)

  bar = Bar { multiple: 0, threshold: 0 }
  prove passes(tie_lemmas.with_shares(empty_groups(a), a, 0), bar)
  prove passes(tie_lemmas.with_shares(empty_groups(b), b, 0), bar)
  tie_lemmas.last_tie_fills_up(empty_groups(a), a, 0, bar)
  tie_lemmas.last_tie_fills_up(empty_groups(b), b, 0, bar)
  deal_spec.order_of_groups_is_ignored(empty_groups(a), empty_groups(b), repeated(0, a.sum()), bar)
}
