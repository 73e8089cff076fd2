// Counts the subsets whose total lies in a range. The items are split in two, and the two halves'
// distributions are paired up, which is far less work than building the distribution of the whole.

import big { Nat }
import ./arrangements { raised, subsets_up_to }
import ./binomials { Binomials }
import ./distribution { Block, Distribution, scores_of }
import ./ranking { Tie, ranks_in }
import ./work { Budget }

// The totals from `lowest` to `highest`, including both. It's empty if `highest` is lower.
pub data Span { lowest: Int, highest: Int }

// The number of subsets of some items whose scores add up to a total in this span.
pub spec fn Span.subsets(self, scores: [Int]) -> Int {
  if @highest < @lowest { return 0 }
  subsets_up_to(scores, @highest) - subsets_up_to(scores, @lowest - 1)
}

// Makes an item for each rank, which scores that rank and a bonus.
pub fn blocks_of_ranks(ranks: [Int], bonus: Int) -> List<Block> {
  claim is_permutation(scores_of(result), raised(ranks, bonus))

  ties = ranking.ties_of(ranks)
  blocks = ties.map(tie => Block { score: tie.rank + bonus, size: tie.size })
  proof scores_are_raised_ranks(blocks, ties, bonus)
  blocks
}

// Returns how many subsets of the blocks' items have a total in `span`. No total up to the span's
// end may have more subsets than fit in `max_bits` bits.
pub fn count(
  take blocks: List<Block>,
  span: Span,
  max_bits: Size,
  edit binomials: Binomials,
  edit budget: Budget,
) -> Nat {
  require span.lowest >= 0
  claim if succeeds { result.value() == span.subsets(scores_of(old blocks)) }

  if span.highest < span.lowest { return Nat.zero() }

  // The largest block is cheapest to add to an empty table, and may need a half to itself.
  if blocks.find_max_by(block => block.size) is some(largest) {
    blocks.insert(0, blocks.remove(largest))
  }

  middle = balanced_split(blocks, span.highest)
  front = Distribution.of(blocks[..middle], span.highest, max_bits, edit binomials, edit budget)
  back = Distribution.of(blocks[middle..], span.highest, max_bits, edit binomials, edit budget)
  proof halves_make_whole(old blocks, blocks[..middle], blocks[middle..], front, back, span.highest)

  // `pairs_up_to` multiplies for each entry of its first table, and only adds for the second.
  (small, large) = if front.size() <= back.size() { (front, back) } else { (back, front) }
  up_to_end = small.pairs_up_to(large, span.highest, edit budget)
  before_start = small.pairs_up_to(large, span.lowest - 1, edit budget)
  up_to_end.checked_sub(before_start) else panic("a higher limit admits at least as many subsets")
}

// Returns where to cut the blocks so that the two tables are of about one size. Any cut gives the
// same count.
fn balanced_split(blocks: [Block], highest: Int) -> Size {
  var front = Guess {}, back = Guess {}, start = 0, end = blocks.size
  while start < end {
    longer_front = front.adding(blocks[start], highest)
    longer_back = back.adding(blocks[end - 1], highest)
    if longer_front.entries() <= longer_back.entries() {
      front = longer_front
      start += 1
    } else {
      back = longer_back
      end -= 1
    }
  }

  start
}

// A rough size for a table. A few blocks give a total for each choice of how many to take from
// each. With more, totals coincide, and there are about as many as the cube of the items.
type Guess { choices: F64 = 1.0, items: F64 = 0.0 }

fn Guess.adding(self, block: Block, highest: Int) -> Guess {
  most = min(block.size, highest / block.score)
  Guess { choices: @choices * F64(most + 1), items: @items + F64(block.size) }
}

fn Guess.entries(self) -> F64 { min(@choices, @items * @items * @items) }

// However the blocks are shared between two tables, pairing them up counts the subsets of them all.
proof fn halves_make_whole(
  blocks: [Block],
  first: [Block],
  second: [Block],
  front: Distribution,
  back: Distribution,
  highest: Int,
) {
  require is_permutation(first + second, blocks)
  require front.is_of(scores_of(first), highest), back.is_of(scores_of(second), highest)
  claim every limit in -1..=highest {
    front.pairs(back, limit) == subsets_up_to(scores_of(blocks), limit)
      and back.pairs(front, limit) == subsets_up_to(scores_of(blocks), limit)
  } by {
    same_items(blocks, second, first)
    front.pairs_are_subsets(back, scores_of(first), scores_of(second), highest, limit)
    back.pairs_are_subsets(front, scores_of(second), scores_of(first), highest, limit)
    arrangements.order_is_ignored(scores_of(first) + scores_of(second), scores_of(blocks), limit)
  }
}

proof fn same_items(blocks: [Block], first: [Block], second: [Block]) {
  require is_permutation(first + second, blocks)
  claim is_permutation(scores_of(first) + scores_of(second), scores_of(blocks))

  halves = scores_of(first) + scores_of(second)
  prove every score in halves + scores_of(blocks) {
    halves.count_of(score) == scores_of(blocks).count_of(score)
  } by {
    distribution.items_with_score(first, score)
    distribution.items_with_score(second, score)
    distribution.items_with_score(blocks, score)
  }
}

proof fn scores_are_raised_ranks(blocks: [Block], ties: [Tie], bonus: Int) {
  require blocks.size == ties.size
  require every i, tie in ties {
    blocks[i].score == tie.rank + bonus and blocks[i].size == tie.size
  }

  claim scores_of(blocks) == raised(ranks_in(ties), bonus)

  if ties.last() is some(last) {
    scores_are_raised_ranks(blocks[..ties.size - 1], ties[..ties.size - 1], bonus)
  }
}

pub proof fn Span.order_is_ignored(self, a: [Int], b: [Int]) {
  require is_permutation(a, b)
  claim @subsets(a) == @subsets(b)

  arrangements.order_is_ignored(a, b, @highest)
  arrangements.order_is_ignored(a, b, @lowest - 1)
}
