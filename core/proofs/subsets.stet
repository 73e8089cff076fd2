// How many subsets lie in a span, and why two tables paired up count them.

part of subsets

// The number of subsets of some items whose scores add up to a total in this span.
pub spec fn Span.subsets(self, scores: [Int]) -> Int {
  if @highest < @lowest { return 0 }
  subsets_up_to(scores, @highest) - subsets_up_to(scores, @lowest - 1)
}

// However the blocks are shared between two tables, pairing them up counts the subsets of them all.
proof fn halves_make_whole(
  blocks: [Block],
  middle: Int,
  start: Start,
  front: Distribution,
  empty: Start,
  back: Distribution,
  span: Span,
) {
  require 0 <= middle <= blocks.size, span.lowest <= span.highest, empty.size == 0
  require start.fewest == 0 or start.fewest * start.score + scores_of(blocks).sum() <= span.lowest

  spec first = scores_of(blocks[..middle])
  spec second = scores_of(blocks[middle..])

  require front.is_of(start, first, span.highest), back.is_of(empty, second, span.highest)

  spec whole = span.subsets(repeated(start.score, start.size) + scores_of(blocks))
  claim front.pairs(back, span.highest) - front.pairs(back, span.lowest - 1) == whole
  claim back.pairs(front, span.highest) - back.pairs(front, span.lowest - 1) == whole

  scores_by_halves(blocks, middle)
  front.pairs_are_subsets(back, start, first, empty, second, span.highest, span.highest)
  front.pairs_are_subsets(back, start, first, empty, second, span.highest, span.lowest - 1)

  // The smaller table goes first, at both ends of the span.
  front.either_can_go_first(back, span.highest)
  front.either_can_go_first(back, span.lowest - 1)
  start.loses_nothing(scores_of(blocks), span.lowest - 1, span.highest)
}

proof fn scores_by_halves(blocks: [Block], middle: Int) {
  require 0 <= middle <= blocks.size
  claim scores_of(blocks[..middle]) + scores_of(blocks[middle..]) == scores_of(blocks)

  if middle < blocks.size { scores_by_halves(blocks[..blocks.size - 1], middle) }
}

proof fn total_score(blocks: [Block]) {
  claim scores_of(blocks).sum() == blocks.sum(block => block.score * block.size)

  if blocks.last() is some(last) { total_score(blocks[..blocks.size - 1]) }
}

proof fn same_items(blocks: [Block], first: Block, others: [Block]) {
  require is_permutation([first] + others, blocks) or blocks.size + others.size + first.size == 0

  spec moved = repeated(first.score, first.size) + scores_of(others)
  claim is_permutation(moved, scores_of(blocks))

  prove every score in moved + scores_of(blocks) {
    moved.count_of(score) == scores_of(blocks).count_of(score)
  } by {
    distribution.items_with_score([first], score)
    distribution.items_with_score([first] + others, score)
    distribution.items_with_score(others, score)

    // How often a score occurs is a sum over the blocks, which their order can't change.
    distribution.items_with_score(blocks, score)
  }
}

proof fn scores_are_raised_ranks(blocks: [Block], ties: [Tie], bonus: Int) {
  require blocks.size == ties.size
  require every i, tie in ties {
    blocks[i].score == tie.rank + bonus and blocks[i].size == tie.size
  }

  claim scores_of(blocks) == raised(ranks_in(ties), bonus)

  if ties.last() is some(last) {
    scores_are_raised_ranks(blocks[..ties.size - 1], ties[..ties.size - 1], bonus)
  }
}

pub proof fn Span.order_is_ignored(self, a: [Int], b: [Int]) {
  require is_permutation(a, b)
  claim @subsets(a) == @subsets(b)

  arrangements.order_is_ignored(a, b, @highest)
  arrangements.order_is_ignored(a, b, @lowest - 1)
}
