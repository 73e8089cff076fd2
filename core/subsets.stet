// Counts the subsets whose total lies in a range. The items are split in two, and the two halves'
// distributions are paired up, which is far less work than building the distribution of the whole.

part proofs/subsets

import big { Nat }
import ./binomials { Binomials }
import ./distribution { Block, Distribution, scores_of }
import ./ranking { Tie, ranks_in }
import ./starts { Start }
import ./work { Budget }
import ./proofs/arrangements { raised, repeated, subsets_up_to }

// The totals from `lowest` to `highest`, including both. It's empty if `highest` is lower.
pub data Span { lowest: i128, highest: i128 }

// Makes an item for each rank, which scores that rank and a bonus.
pub fn blocks_of_ranks(ranks: [Int], bonus: i128) -> List<Block> {
  claim is_permutation(scores_of(result), raised(ranks, bonus))

  ties = ranking.ties_of(ranks)
  blocks = ties.map(tie => Block { score: tie.rank + bonus, size: tie.size })
  proof scores_are_raised_ranks(blocks, ties, bonus)
  blocks
}

// Returns how many subsets of the blocks' items have a total in `span`. No total up to the span's
// end may have more subsets than fit in `max_bits` bits.
pub fn count(
  take blocks: List<Block>,
  span: Span,
  max_bits: Size,
  edit binomials: Binomials,
  edit budget: Budget,
) -> Nat {
  require span.lowest >= 0
  claim if succeeds { result.value() == span.subsets(scores_of(old blocks)) }

  if span.highest < span.lowest { return Nat.zero() }

  // The largest block is cheapest to start a table with, and may need a half to itself.
  largest = match blocks.find_max_by(block => block.size) {
    some(at) => blocks.remove(at)
    none => Block { score: 1, size: 0 }
  }

  start = start_toward(span.lowest, largest, blocks)
  empty = Start.empty()

  middle = balanced_split(largest, blocks, span.highest)
  front =
    Distribution.of(start, blocks[..middle], span.highest, max_bits, edit binomials, edit budget)
  back =
    Distribution.of(empty, blocks[middle..], span.highest, max_bits, edit binomials, edit budget)
  proof halves_make_whole(blocks, middle, start, front, empty, back, span)
  proof same_items(old blocks, largest, blocks)
  proof span.order_is_ignored(
    repeated(largest.score, largest.size) + scores_of(blocks),
    scores_of(old blocks),
  )

  // `pairs_up_to` multiplies for each entry of its first table, and only adds for the second.
  (small, large) = if front.size() <= back.size() { (front, back) } else { (back, front) }
  up_to_end = small.pairs_up_to(large, span.highest, edit budget)
  before_start = small.pairs_up_to(large, span.lowest - 1, edit budget)
  up_to_end.checked_sub(before_start) else panic("a higher limit admits at least as many subsets")
}

// Leaves out the subsets that take so few of a block's items that they'd fall short of `lowest`,
// even with all the others.
fn start_toward(lowest: i128, block: Block, others: [Block]) -> Start {
  proved require lowest >= 0
  claim result.score == block.score and result.size == block.size
  claim result.fewest == 0 or result.fewest * block.score + scores_of(others).sum() <= lowest
  claim result.fewest * block.score <= lowest

  proof total_score(others)
  needed = lowest - others.sum(other => other.score * other.size)
  fewest = if needed <= 0 { 0 } else { Int(min(needed / block.score, block.size)) }
  Start { score: block.score, size: block.size, fewest }
}

// Returns where to cut the blocks so that the two tables are of about one size, if the front one
// starts with `first`. Any cut gives the same count.
fn balanced_split(first: Block, blocks: [Block], highest: i128) -> Size {
  var front = Guess {}.adding(first, highest), back = Guess {}, start = 0, end = blocks.size
  while start < end {
    longer_front = front.adding(blocks[start], highest)
    longer_back = back.adding(blocks[end - 1], highest)
    if longer_front.entries() <= longer_back.entries() {
      front = longer_front
      start += 1
    } else {
      back = longer_back
      end -= 1
    }
  }

  start
}

// A rough size for a table. A few blocks give a total for each choice of how many to take from
// each. With more, totals coincide, and there are about as many as the cube of the items.
type Guess { choices: F64 = 1.0, items: F64 = 0.0 }

fn Guess.adding(self, block: Block, highest: i128) -> Guess {
  most = min(block.size, highest / block.score)
  Guess { choices: @choices * F64(most + 1), items: @items + F64(block.size) }
}

fn Guess.entries(self) -> F64 { min(@choices, @items * @items * @items) }
