// The dynamic program behind the Kruskal-Wallis test. It deals the ranks out to the groups, one tie
// at a time, and counts the deals that lead to each combination of rank totals.

part proofs/deal_counter

import big { Nat, limbs_value }
import ./binomials { Binomials, multinomial }
import ./ranking { Tie, ranks_in }
import ./words
import ./work { Budget, allocation_steps, charged_hand_words, list_words }
import ./proofs/arrangements { repeated }
import ./proofs/deal_spec { Bar, Group, empty_groups, passes, passing_deals }
import ./proofs/tie_lemmas { Round, first_shares, followed_by, one_longer }

// What it costs to find a state in a large table, and to build, sort and hash each of its hands.
const lookup_steps = 60
const hand_steps = 12

// A group of `size` values, partway through a deal. It has `room` for more, and its ranks so far
// add up to `total`.
pub data Hand { size: Int, room: Int, total: i128 }

Hand is Ordered

// A state has a hand for each group. They're kept sorted, so states that differ only by swapping
// groups of one size share an entry. Each state's value is where its `width` words start in
// `counts`.
type Table { states: Map<List<Hand>, Int> = Map(), counts: List<u64> = [], width: Size }
  claim are_apart(@states.entry_list(), @counts.size, @width)

// How many of one tie's values go to each hand, and the number of ways to choose them.
type Split { shares: List<Int>, ways: Nat }

// `accepted` of `all` the deals passed a test.
pub data Tally { accepted: Nat, all: Nat }

// Counts the ways to deal the tied ranks into groups of these sizes, and those whose full hands
// pass `accepts`. That mustn't depend on the hands' order, and each call of it costs
// `accept_steps`. The proof is for an `accepts` that tests the hands against `bar`.
pub fn count(
  take ties: List<Tie>,
  sizes: [Int],
  accepts: fn([Hand]) -> Bool,
  accept_steps: i128,
  edit budget: Budget,
  bar: ProofOnly<Bar>,
) -> Tally {
  require not ties.is_empty(), ties.sum(tie => tie.size) == sizes.sum()
  proved require sizes.size > 0, every size in sizes { size >= 0 }
  spec tests_bar = every hands: List<Hand> {
    if accepts(hands) returns answer { answer == passes(groups_of(hands), bar) }
  }

  spec passing = passing_deals(empty_groups(sizes), ranks_in(old ties), bar)
  claim if succeeds { result.all.value() == multinomial(sizes) }
  claim if succeeds and tests_bar { result.accepted.value() == passing }

  rising_sizes = sizes.sorted()
  var binomials = Binomials()
  all = binomials.deal(rising_sizes, edit budget)
  proof order_of_sizes_is_ignored(rising_sizes, sizes)

  // The last tie can only fill what room is left, so the largest is cheapest there.
  last = ties.remove(ties.find_max_by(tie => tie.size) else panic("there is a tie"))
  proof any_order_will_do(rising_sizes, sizes, ties, last, old ties, bar)

  // Every partial deal can be finished, so no count is above `all`.
  table = Table.undealt(rising_sizes, all.limbs.size, proof_only(still_to_deal(ties, last)), bar)
    .after_each(ties, rising_sizes, edit binomials, edit budget, proof_only(last), bar)
  accepted = table.accepted_after(
    last,
    accepts,
    accept_steps,
    edit binomials,
    edit budget,
    proof_only(rising_sizes),
    bar,
  )

  Tally { accepted, all }
}

// Returns the table whose one state has an empty hand of each size. All the `ranks` are to come.
fn Table.undealt(
  sizes: [Int],
  width: Size,
  ranks: ProofOnly<List<Int>>,
  bar: ProofOnly<Bar>,
) -> Table {
  proved require sizes.size > 0, every size in sizes { size >= 0 }
  proved require is_rising(sizes), ranks.size == sizes.sum()
  claim result.is_for(sizes, ranks.size)
  claim result.passing(ranks, bar) == passing_deals(empty_groups(sizes), ranks, bar)

  var table = Table { width }
  hands = sizes.map(size => Hand { size, room: size, total: 0 })
  proof first_state(hands, sizes, ranks, bar)
  table.add(hands, [1], [1], ranks, bar)
  table
}

// Deals each of these ties in turn, which leaves only the `last` to come. The sizes must be rising.
fn Table.after_each(
  take self,
  ties: [Tie],
  sizes: [Int],
  edit binomials: Binomials,
  edit budget: Budget,
  last: ProofOnly<Tie>,
  bar: ProofOnly<Bar>,
) -> Table {
  proved require @is_for(sizes, still_to_deal(ties, last).size)
  spec passing = (old self).passing(still_to_deal(ties, last), bar)
  claim if succeeds { result.is_for(sizes, last.size) }
  claim if succeeds {
    result.passing(repeated(last.rank, last.size), bar) == passing
  }

  var table = self
  growing = ties_that_fit(ties, sizes[sizes.size - 1])
  for done, tie in ties {
    invariant table.is_for(sizes, still_to_deal(ties[done..], last).size)
    invariant table.passing(still_to_deal(ties[done..], last), bar) == passing

    // While the largest group has room for every tie so far, the table can't shrink.
    budget.foresee(i128(growing - done) * table.states.size * move_steps(sizes.size))

    spec later = still_to_deal(ties[done + 1..], last)
    ways = splits(tie.size, sizes, edit binomials, edit budget)
    table = table.after(tie, ways, edit budget, proof_only(sizes), proof_only(later), bar)
  }

  table
}

// Fills each state's hands with the last tie, and counts the deals whose full hands pass `accepts`.
fn Table.accepted_after(
  self,
  last: Tie,
  accepts: fn([Hand]) -> Bool,
  accept_steps: i128,
  edit binomials: Binomials,
  edit budget: Budget,
  sizes: ProofOnly<List<Int>>,
  bar: ProofOnly<Bar>,
) -> Nat {
  proved require @is_for(sizes, last.size)
  spec tests_bar = every hands: List<Hand> {
    if accepts(hands) returns answer { answer == passes(groups_of(hands), bar) }
  }

  spec last_ranks = repeated(last.rank, last.size)
  claim if succeeds and tests_bar { result.value() == @passing(last_ranks, bar) }

  spec var done = 0
  var accepted = Nat.zero(), full = List<Hand>()
  for hands, start in @states {
    invariant if tests_bar { accepted.value() == @first_passing(done, last_ranks, bar) }

    spec done += 1
    budget.spend(accept_steps + hands.size)
    fill_up(edit full, hands, last.rank)
    proof last_state(full, hands, sizes, last, bar)
    if not accepts(full) { continue }

    endings = binomials.deal(hands.map(hand => hand.room), edit budget)
    budget.spend(4 * allocation_steps + i128(@width) * endings.limbs.size)
    accepted = accepted.add(Nat.from_limbs(@deals_at(start)).mul(endings))
  }

  accepted
}

// Sets `full` to the hands once each has filled its room with this rank.
inline fn fill_up(edit full: List<Hand>, hands: [Hand], rank: Int) {
  claim is_filled(full, hands, rank)

  full.clear()
  for hand in hands { full.push(hand.taking(hand.room, rank)) }
}

// Returns how many ties, from the first on, fit into one group of this size.
fn ties_that_fit(ties: [Tie], size: Int) -> Size {
  var room = size
  for fitted, tie in ties {
    if tie.size > room { return fitted }
    room -= tie.size
  }

  ties.size
}

// Lists the ways to share `values` among groups of these sizes.
fn splits(
  values: Size,
  sizes: [Int],
  edit binomials: Binomials,
  edit budget: Budget,
) -> List<Split> {
  claim if succeeds { are_splits(result, values, sizes) }

  var starts: List<List<Int>> = [[]], later_room = sizes.sum()
  for group, size in sizes {
    invariant starts == first_shares(values, sizes, group) and later_room == sizes[group..].sum()

    later_room -= size
    var longer = List<List<Int>>()
    for done, start in starts {
      invariant longer == one_longer(starts[..done], values, size, later_room)

      spec earlier = longer
      left = values - start.sum()
      least = max(left - later_room, 0)
      for share in least..=min(left, size) {
        invariant longer == earlier + followed_by(start, least, share)

        budget.spend(4 * allocation_steps + 2 * start.size)
        budget.hold(i128(longer.size) * (list_words + sizes.size))
        longer.push(start + [share])
      }

      prove longer == earlier + followed_by(start, least, min(left, size) + 1)
    }

    starts = longer
  }

  // For a large tie, the counts take far more memory than the shares.
  var found = List<Split>(), held: i128 = 0
  spec all_shares = starts
  for done, shares in take starts {
    invariant found.size == done
    invariant every i, split in found {
      split.shares == all_shares[i] and split.ways.value() == multinomial(split.shares)
    }

    ways = binomials.deal(shares, edit budget)
    held += 2 * list_words + shares.size + ways.limbs.size
    budget.hold(held)
    found.push(Split { shares, ways })
  }

  found
}

// Deals one more tie, in every way that there's room for. The `later` ranks are still to come.
fn Table.after(
  self,
  tie: Tie,
  splits: [Split],
  edit budget: Budget,
  sizes: ProofOnly<List<Int>>,
  later: ProofOnly<List<Int>>,
  bar: ProofOnly<Bar>,
) -> Table {
  proved require @is_for(sizes, later.size + tie.size), are_splits(splits, tie.size, sizes)
  claim if succeeds { result.is_for(sizes, later.size) }
  claim if succeeds {
    result.passing(later, bar) == @passing(later + repeated(tie.rank, tie.size), bar)
  }

  spec round = Round { rank: tie.rank, rest: later, bar }
  spec with_tie = later + repeated(tie.rank, tie.size)
  spec var done = 0
  var next = Table { width: @width }, dealt = List<Hand>()
  for hands, start in @states {
    invariant 0 <= done <= @states.size and next.is_for(sizes, later.size)
    invariant next.passing(later, bar) == @first_passing(done, with_tie, bar)

    proof splits_deal_the_tie(hands, sizes, splits, tie.size, round)
    spec earlier = next.passing(later, bar)
    budget.spend(i128(splits.size) * hands.size)
    for tried, split in splits {
      invariant next.passing(later, bar)
        == earlier + count_from(@counts, start, @width) * by_splits(hands, splits[..tried], round)

      proof one_more_split(hands, splits, tried, count_from(@counts, start, @width), round)
      if not has_room(hands, split.shares) { continue }

      budget.spend(move_steps(hands.size) + i128(@width) * (split.ways.limbs.size + 4))
      deal_shares(edit dealt, hands, split.shares, tie.rank)
      proof next_state(dealt, hands, split.shares, sizes, round)
      next.add(dealt, @deals_at(start), split.ways.limbs, later, bar)
      budget.hold(i128(next.states.size) * charged_state_words(hands.size, @width))
    }

    spec done += 1
  }

  next
}

// Sets `dealt` to the state in which each hand has taken its share of a tie.
inline fn deal_shares(edit dealt: List<Hand>, hands: [Hand], shares: [Int], rank: Int) {
  claim is_permutation(groups_of(dealt), tie_lemmas.with_shares(groups_of(hands), shares, rank))
  claim is_rising(dealt.map(hand => hand.size))

  dealt.clear()
  for i, hand in hands {
    invariant dealt.size == i and i <= shares.size

    dealt.push(hand.taking(shares[i], rank))
  }

  dealt.sort()
}

fn move_steps(groups: Size) -> i128 { lookup_steps + i128(groups) * hand_steps }

// A state is charged for its list of hands, for its place in the Map as if that were another list,
// and for its count.
fn charged_state_words(groups: Size, width: Size) -> Int {
  2 * list_words + charged_hand_words * groups + width
}

fn has_room(hands: [Hand], shares: [Int]) -> Bool {
  claim if shares.size == hands.size { result == are_within(shares, hands) }

  for i, hand in hands {
    if shares[i] > hand.room { return false }
  }

  true
}

fn Hand.taking(self, share: Int, rank: Int) -> Hand {
  Hand { size: @size, room: @room - share, total: @total + i128(share) * rank }
}

// Adds to a state's count some `deals` that each lead to it in this many `ways`.
fn Table.add(
  edit self,
  hands: List<Hand>,
  deals: [u64],
  ways: [u64],
  later: ProofOnly<List<Int>>,
  bar: ProofOnly<Bar>,
) {
  spec added = limbs_value(deals) * limbs_value(ways)
  claim @passing(later, bar)
    == (old self).passing(later, bar) + added * passing_from(hands, later, bar)
  claim every state, _ in @states { state == hands or (old @states).has(state) }

  start = @states.get_or_insert(hands, @counts.size)
  if start == @counts.size { @counts.grow_by(@width, 0) }
  spec grown = @counts
  spec entries = @states.entry_list()
  proof zeros_add_nothing(
    (old @states).entry_list(),
    entries,
    old @counts,
    grown,
    @width,
    later,
    bar,
  )

  words.add_product(edit @counts[start..start + @width], deals, ways)
  spec at = entries.find_where(entry => entry.key == hands) else 0
  proof one_count_changes(entries, at, grown, @counts, @width, added, later, bar)
}

// Returns the number of deals that lead to the state whose words begin at `start`.
fn Table.deals_at(self, start: Int) -> [u64] {
  claim limbs_value(result) == count_from(@counts, start, @width)

  @counts[start..start + @width]
}
