// How many subsets a start and some other items have, and why leaving some out loses nothing.

part of starts

// The number of ways to take at most `most` of the start's items, with a total of at most `limit`.
pub spec fn Start.takes(self, most: Int, limit: Int) -> Int {
  claim if limit < 0 { result == 0 }

  if most < @fewest { return 0 }
  @takes(most - 1, limit) + if most * @score <= limit { binomial(@size, most) } else { 0 }
}

// The number of subsets of the start's items and some others whose scores add up to at most
// `limit`. A subset either leaves out the last item or takes it.
pub spec fn Start.up_to(self, scores: [Int], limit: Int) -> Int {
  last = scores.last() else return @takes(@size, limit)
  rest = scores[..scores.size - 1]
  @up_to(rest, limit) + @up_to(rest, limit - last)
}

// Counts as `up_to` does, with `size` more items that each score `score`, of which a subset takes
// at most `most`.
pub spec fn Start.with_tied(
  self,
  scores: [Int],
  score: Int,
  size: Int,
  most: Int,
  limit: Int,
) -> Int {
  if most < 0 { return 0 }
  @with_tied(scores, score, size, most - 1, limit)
    + binomial(size, most) * @up_to(scores, limit - most * score)
}

pub proof fn Start.takes_no_more(self, most: Int, more: Int, limit: Int) {
  require most <= more, most == more or limit < (most + 1) * @score
  claim @takes(more, limit) == @takes(most, limit)
  decreases more - most

  if most < more { @takes_no_more(most, more - 1, limit) }
}

pub proof fn Start.adds_nothing(self, scores: [Int], limit: Int) {
  require @size == 0
  claim @up_to(scores, limit) == subsets_up_to(scores, limit)

  if scores.last() is some(last) {
    @adds_nothing(scores[..scores.size - 1], limit)
    @adds_nothing(scores[..scores.size - 1], limit - last)
  }
}

pub proof fn Start.none_below_zero(self, scores: [Int], limit: Int) {
  require limit < 0, every score in scores { score >= 0 }
  claim @up_to(scores, limit) == 0

  if scores.last() is some(last) {
    @none_below_zero(scores[..scores.size - 1], limit)
    @none_below_zero(scores[..scores.size - 1], limit - last)
  }
}

// Adding tied items all at once, by binomials, is the same as adding them one at a time.
pub proof fn Start.tied_at_once(self, scores: [Int], score: Int, size: Int, most: Int, limit: Int) {
  require score >= 0, size >= 0, every other in scores { other >= 0 }
  require most >= size or limit < (most + 1) * score
  claim @with_tied(scores, score, size, most, limit)
    == @up_to(scores + repeated(score, size), limit)

  @one_more_tied(scores, score, size, most, limit)
  if size > 0 {
    @tied_at_once(scores, score, size - 1, most, limit)
    @tied_at_once(scores, score, size - 1, most - 1, limit - score)
  } else if most < 0 {
    @none_below_zero(scores, limit)
  }
}

proof fn Start.one_more_tied(self, scores: [Int], score: Int, size: Int, most: Int, limit: Int) {
  claim if size == 0 and most >= 0 {
    @with_tied(scores, score, 0, most, limit) == @up_to(scores, limit)
  }

  claim if size > 0 {
    @with_tied(scores, score, size, most, limit)
      == @with_tied(scores, score, size - 1, most, limit)
        + @with_tied(scores, score, size - 1, most - 1, limit - score)
  }

  if most >= 0 { @one_more_tied(scores, score, size, most - 1, limit) }
}

// If no subset with fewer of the start's items can pass `low`, then none that's between `low` and
// `high` is left out.
pub proof fn Start.loses_nothing(self, scores: [Int], low: Int, high: Int) {
  require low <= high, every score in scores { score >= 0 }
  require @fewest == 0 or (@fewest - 1) * @score + scores.sum() <= low

  spec all = repeated(@score, @size) + scores
  claim @up_to(scores, high) - @up_to(scores, low)
    == subsets_up_to(all, high) - subsets_up_to(all, low)

  if scores.last() is some(last) {
    @loses_nothing(scores[..scores.size - 1], low, high)
    @loses_nothing(scores[..scores.size - 1], low - last, high - last)
  } else {
    bare = Start { score: 1, size: 0, fewest: 0 }
    @takes_all_that_pass(bare, @size, low, high)
    bare.tied_at_once([], @score, @size, @size, low)
    bare.tied_at_once([], @score, @size, @size, high)

    // With no start, those are counts of plain subsets, at both ends.
    bare.adds_nothing(all, low)
    bare.adds_nothing(all, high)
  }
}

proof fn Start.takes_all_that_pass(self, bare: Start, most: Int, low: Int, high: Int) {
  require bare.size == 0, low <= high, @fewest == 0 or (@fewest - 1) * @score <= low
  claim @takes(most, high) - @takes(most, low)
    == bare.with_tied([], @score, @size, most, high) - bare.with_tied([], @score, @size, most, low)

  if most >= 0 {
    @takes_all_that_pass(bare, most - 1, low, high)
    bare.adds_nothing([], low - most * @score)
    bare.adds_nothing([], high - most * @score)
  }
}
