// The dynamic program behind the Kruskal-Wallis test. It deals the ranks out to the groups, one tie
// at a time, and counts the deals that lead to each combination of rank totals.

import big { Nat }
import ./binomials { Binomials }
import ./ranking { Tie }
import ./words
import ./work { Budget, allocation_steps, list_words }

// What it costs to find a state in a large table, and to build, sort and hash each of its hands.
const lookup_steps = 60
const hand_steps = 12

// A group of `size` values, partway through a deal. It has `room` for more, and its ranks so far
// add up to `total`.
pub data Hand { size: Int, room: Int, total: Int }

Hand is Ordered

// A state has a hand for each group. They're kept sorted, so states that differ only by swapping
// groups of one size share an entry. Each state's value is where its `width` words start in
// `counts`.
type Table { states: Map<List<Hand>, Int> = Map(), counts: List<u64> = [], width: Size }

// How many of one tie's values go to each hand, and the number of ways to choose them.
type Split { shares: List<Int>, ways: Nat }

// `accepted` of `all` the deals passed a test.
pub data Tally { accepted: Nat, all: Nat }

// Counts the ways to deal the tied ranks into groups of these sizes, and those whose full hands
// pass `accepts`. That mustn't depend on the hands' order, and each call of it costs
// `accept_steps`.
pub fn count(
  take ties: List<Tie>,
  sizes: [Int],
  accepts: fn([Hand]) -> Bool,
  accept_steps: i128,
  edit budget: Budget,
) -> Tally {
  require not ties.is_empty(), ties.sum(tie => tie.size) == sizes.sum()

  rising_sizes = sizes.sorted()
  var binomials = Binomials()
  all = binomials.deal(rising_sizes, edit budget)

  // The last tie can only fill what room is left, so the largest is cheapest there.
  last = ties.remove(ties.find_max_by(tie => tie.size) else panic("there is a tie"))

  // Every partial deal can be finished, so no count is above `all`.
  var table = Table { width: all.limbs.size }
  table.add(rising_sizes.map(size => Hand { size, room: size, total: 0 }), [1], [1])

  growing = ties_that_fit(ties, rising_sizes[rising_sizes.size - 1])
  for done, tie in ties {
    // While the largest group has room for every tie so far, the table can't shrink.
    budget.foresee(i128(growing - done) * table.states.size * move_steps(sizes.size))

    table =
      table.after(tie, splits(tie.size, rising_sizes, edit binomials, edit budget), edit budget)
  }

  var accepted = Nat.zero(), full = List<Hand>()
  for hands, start in table.states {
    budget.spend(accept_steps + sizes.size)
    full.clear()
    for hand in hands { full.push(hand.taking(hand.room, last.rank)) }
    if not accepts(full) { continue }

    endings = binomials.deal(hands.map(hand => hand.room), edit budget)
    budget.spend(4 * allocation_steps + i128(table.width) * endings.limbs.size)
    accepted = accepted.add(Nat.from_limbs(table.count(start)).mul(endings))
  }

  Tally { accepted, all }
}

// Returns how many ties, from the first on, fit into one group of this size.
fn ties_that_fit(ties: [Tie], size: Int) -> Size {
  var room = size
  for fitted, tie in ties {
    if tie.size > room { return fitted }
    room -= tie.size
  }

  ties.size
}

// Lists the ways to share `values` among groups of these sizes.
fn splits(
  values: Size,
  sizes: [Int],
  edit binomials: Binomials,
  edit budget: Budget,
) -> List<Split> {
  var starts: List<List<Int>> = [[]], later_room = sizes.sum()
  for size in sizes {
    later_room -= size
    var longer = List<List<Int>>()
    for start in starts {
      left = values - start.sum()
      for share in max(left - later_room, 0)..=min(left, size) {
        budget.spend(4 * allocation_steps + 2 * start.size)
        budget.hold(i128(longer.size) * (list_words + sizes.size))
        longer.push(start + [share])
      }
    }

    starts = longer
  }

  // For a large tie, the counts take far more memory than the shares.
  var found = List<Split>(), held: i128 = 0
  for shares in take starts {
    ways = binomials.deal(shares, edit budget)
    held += 2 * list_words + shares.size + ways.limbs.size
    budget.hold(held)
    found.push(Split { shares, ways })
  }

  found
}

// Deals one more tie, in every way that there's room for.
fn Table.after(self, tie: Tie, splits: [Split], edit budget: Budget) -> Table {
  var next = Table { width: @width }, dealt = List<Hand>()
  for hands, start in @states {
    budget.spend(i128(splits.size) * hands.size)
    for split in splits {
      if not has_room(hands, split.shares) { continue }

      budget.spend(move_steps(hands.size) + i128(@width) * (split.ways.limbs.size + 4))
      dealt.clear()
      for i, hand in hands { dealt.push(hand.taking(split.shares[i], tie.rank)) }
      dealt.sort()
      next.add(dealt, @count(start), split.ways.limbs)
      budget.hold(i128(next.states.size) * (2 * list_words + 3 * hands.size + @width))
    }
  }

  next
}

fn move_steps(groups: Size) -> i128 { lookup_steps + i128(groups) * hand_steps }

fn has_room(hands: [Hand], shares: [Int]) -> Bool {
  for i, hand in hands {
    if shares[i] > hand.room { return false }
  }

  true
}

fn Hand.taking(self, share: Int, rank: Int) -> Hand {
  Hand { size: @size, room: @room - share, total: @total + share * rank }
}

// Adds `count` times `ways` to a state's count.
fn Table.add(edit self, hands: List<Hand>, count: [u64], ways: [u64]) {
  start = @states.get_or_insert(hands, @counts.size)
  if start == @counts.size { @counts.grow_by(@width, 0) }
  words.add_product(edit @counts[start..start + @width], count, ways)
}

fn Table.count(self, start: Int) -> [u64] { @counts[start..start + @width] }
