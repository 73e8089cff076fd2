// What the exact counts are counts of, and facts about them. It's only for the proofs, and none of
// it is compiled.

import ./binomials { binomial }

// The number of subsets of some items whose scores add up to at most `limit`. A subset either
// leaves out the last item or takes it.
pub spec fn subsets_up_to(scores: [Int], limit: Int) -> Int {
  claim result >= 0

  last = scores.last() else return if limit >= 0 { 1 } else { 0 }
  rest = scores[..scores.size - 1]
  subsets_up_to(rest, limit) + subsets_up_to(rest, limit - last)
}

pub spec fn repeated(score: Int, times: Int) -> [Int] {
  claim result.size == max(times, 0) and every item in result { item == score }

  if times <= 0 { [] } else { repeated(score, times - 1) + [score] }
}

// Counts as `subsets_up_to` does, with `size` more items that each score `score`, of which a subset
// takes at most `most`.
pub spec fn with_tied(scores: [Int], score: Int, size: Int, most: Int, limit: Int) -> Int {
  if most < 0 { return 0 }
  with_tied(scores, score, size, most - 1, limit)
    + binomial(size, most) * subsets_up_to(scores, limit - most * score)
}

pub proof fn none_below_zero(scores: [Int], limit: Int) {
  require limit < 0, every score in scores { score >= 0 }
  claim subsets_up_to(scores, limit) == 0

  if scores.last() is some(last) {
    none_below_zero(scores[..scores.size - 1], limit)
    none_below_zero(scores[..scores.size - 1], limit - last)
  }
}

// Adding tied items all at once, by binomials, is the same as adding them one at a time.
pub proof fn tied_at_once(scores: [Int], score: Int, size: Int, most: Int, limit: Int) {
  require score >= 0, size >= 0, every other in scores { other >= 0 }
  require most >= size or limit < (most + 1) * score
  claim with_tied(scores, score, size, most, limit)
    == subsets_up_to(scores + repeated(score, size), limit)

  one_more_tied(scores, score, size, most, limit)
  if size > 0 {
    tied_at_once(scores, score, size - 1, most, limit)
    tied_at_once(scores, score, size - 1, most - 1, limit - score)
    prove scores + repeated(score, size) == (scores + repeated(score, size - 1)) + [score]
  } else if most < 0 {
    none_below_zero(scores, limit)
  }
}

proof fn one_more_tied(scores: [Int], score: Int, size: Int, most: Int, limit: Int) {
  claim if size == 0 and most >= 0 {
    with_tied(scores, score, 0, most, limit) == subsets_up_to(scores, limit)
  }

  claim if size > 0 {
    with_tied(scores, score, size, most, limit)
      == with_tied(scores, score, size - 1, most, limit)
        + with_tied(scores, score, size - 1, most - 1, limit - score)
  }

  if most >= 0 { one_more_tied(scores, score, size, most - 1, limit) }
}
