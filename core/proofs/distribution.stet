// What a Distribution stands for, and the lemmas about its words and totals.

part of distribution

spec fn is_rising(totals: [i128]) -> Bool {
  every j in 0..totals.size {
    totals[j] >= 0 and every i in 0..j { totals[i] <= totals[j] }
  }
}

// The score of each item in some blocks.
pub spec fn scores_of(blocks: [Block]) -> [Int] {
  claim every score in result { score >= 0 }

  last = blocks.last() else return []
  scores_of(blocks[..blocks.size - 1]) + repeated(last.score, last.size)
}

// How many subsets the table has with a total of at most `limit`.
spec fn Distribution.up_to(self, limit: Int) -> Int { @first(@totals.size, limit) }

// How many pairs of a subset from each table have a joint total of at most `limit`.
pub spec fn Distribution.pairs(self, other: Distribution, limit: Int) -> Int {
  @paired(@totals.size, other, limit)
}

// As far as `highest`, the table counts just the subsets of a start and the items with these
// scores.
pub spec fn Distribution.is_of(self, start: Start, scores: [Int], highest: Int) -> Bool {
  (every score in scores { score >= 0 })
    and every limit in 0..=highest { @up_to(limit) == start.up_to(scores, limit) }
}

// The number that a table's words hold for its total at position i.
spec fn count_at(counts: [u64], width: Int, i: Int) -> Int {
  opaque
  if 0 <= i * width <= (i + 1) * width <= counts.size {
    limbs_value(counts[i * width..(i + 1) * width])
  } else {
    0
  }
}

// Adds up the counts of those of the first n totals that are at most `limit`.
spec fn first_up_to(totals: [i128], counts: [u64], width: Int, n: Int, limit: Int) -> Int {
  if n <= 0 or n > totals.size { return 0 }
  first_up_to(totals, counts, width, n - 1, limit)
    + if totals[n - 1] <= limit { count_at(counts, width, n - 1) } else { 0 }
}

spec fn Distribution.first(self, n: Int, limit: Int) -> Int {
  first_up_to(@totals, @counts, @width, n, limit)
}

// What `extended` counts up to `limit`.
spec fn Distribution.mixed(self, ways: [Nat], score: Int, limit: Int) -> Int {
  last = ways.last() else return 0
  @mixed(ways[..ways.size - 1], score, limit)
    + last.value() * @up_to(limit - (ways.size - 1) * score)
}

// The totals are in order, so those up to a limit are the first few.
proof fn Distribution.stops_at(self, n: Int, limit: Int) {
  require 0 <= n <= @totals.size, n == @totals.size or @totals[n] > limit
  claim @up_to(limit) == @first(n, limit)
  decreases @totals.size - n

  if n < @totals.size { @stops_at(n + 1, limit) }
}

proof fn same_count(a: [u64], b: [u64], width: Int, i: Int, end: Int) {
  require width >= 0,
    i >= 0,
    (i + 1) * width <= end,
    0 <= end <= min(a.size, b.size),
    a[..end] == b[..end]
  claim count_at(a, width, i) == count_at(b, width, i)
}

proof fn Distribution.scales(
  self,
  size: Int,
  counts: [u64],
  width: Int,
  factor: Int,
  n: Int,
  limit: Int,
) {
  require 0 <= n <= size <= @totals.size
  require every i in 0..size {
    count_at(counts, width, i) == count_at(@counts, @width, i) * factor
  }

  claim first_up_to(@totals[..size], counts, width, n, limit) == factor * @first(n, limit)

  if n > 0 { @scales(size, counts, width, factor, n - 1, limit) }
}

proof fn Distribution.mixes_by_halves(self, ways: [Nat], half: Int, score: Int, limit: Int) {
  require 0 <= half <= ways.size
  claim @mixed(ways, score, limit)
    == @mixed(ways[..half], score, limit) + @mixed(ways[half..], score, limit - half * score)

  if half < ways.size { @mixes_by_halves(ways[..ways.size - 1], half, score, limit) }
}

proof fn Distribution.mixes_none_below_zero(self, ways: [Nat], score: Int, limit: Int) {
  require limit < 0, score >= 0
  claim @mixed(ways, score, limit) == 0

  if ways.size > 0 { @mixes_none_below_zero(ways[..ways.size - 1], score, limit) }
}

// A table is right below zero too, where it has nothing.
proof fn Distribution.is_right_at(self, start: Start, scores: [Int], highest: Int, limit: Int) {
  require @is_of(start, scores, highest), limit <= highest
  claim @up_to(limit) == start.up_to(scores, limit)

  if limit < 0 { start.none_below_zero(scores, limit) }
}

proof fn Distribution.mixes_binomials(
  self,
  start: Start,
  scores: [Int],
  highest: Int,
  ways: [Nat],
  block: Block,
  limit: Int,
) {
  require @is_of(start, scores, highest), limit <= highest
  require every k, count in ways { count.value() == binomial(block.size, k) }
  claim @mixed(ways, block.score, limit)
    == start.with_tied(scores, block.score, block.size, ways.size - 1, limit)

  if ways.size > 0 {
    @mixes_binomials(start, scores, highest, ways[..ways.size - 1], block, limit)
    @is_right_at(start, scores, highest, limit - (ways.size - 1) * block.score)
  }
}

// This table has one subset, whose total is the start's lowest.
proof fn Distribution.mixes_start(self, start: Start, ways: [Nat], limit: Int) {
  require @totals == [start.lowest()], count_at(@counts, @width, 0) == 1
  require every i, count in ways { count.value() == binomial(start.size, start.fewest + i) }
  claim @mixed(ways, start.score, limit) == start.takes(start.fewest + ways.size - 1, limit)

  if ways.size > 0 { @mixes_start(start, ways[..ways.size - 1], limit) }
}

// Adds up the first n counts.
spec fn Distribution.first_counts(self, n: Int) -> Int {
  if n <= 0 { 0 } else { @first_counts(n - 1) + count_at(@counts, @width, n - 1) }
}

proof fn Distribution.first_all_fit(self, n: Int, limit: Int) {
  require 0 <= n <= @totals.size, n == 0 or @totals[n - 1] <= limit
  claim @first(n, limit) == @first_counts(n)

  if n > 0 { @first_all_fit(n - 1, limit) }
}

// Pairs the subsets of the first n totals with those in another table that keep within `limit`.
spec fn Distribution.paired(self, n: Int, other: Distribution, limit: Int) -> Int {
  if n <= 0 or n > @totals.size { return 0 }
  @paired(n - 1, other, limit)
    + count_at(@counts, @width, n - 1) * other.up_to(limit - @totals[n - 1])
}

// The same, with just the first m totals of the other table.
spec fn Distribution.both_paired(self, n: Int, other: Distribution, m: Int, limit: Int) -> Int {
  if n <= 0 or n > @totals.size { return 0 }
  @both_paired(n - 1, other, m, limit)
    + count_at(@counts, @width, n - 1) * other.first(m, limit - @totals[n - 1])
}

proof fn Distribution.pairs_one_more(self, n: Int, other: Distribution, m: Int, limit: Int) {
  require n <= @totals.size, 0 <= m <= other.totals.size
  claim @both_paired(n, other, m, limit)
    == if m == 0 {
      0
    } else {
      @both_paired(n, other, m - 1, limit)
        + count_at(other.counts, other.width, m - 1) * @first(n, limit - other.totals[m - 1])
    }

  claim @both_paired(n, other, other.totals.size, limit) == @paired(n, other, limit)

  if n > 0 { @pairs_one_more(n - 1, other, m, limit) }
}

pub proof fn Distribution.either_can_go_first(self, other: Distribution, limit: Int) {
  claim @pairs(other, limit) == other.pairs(self, limit)

  @pairs_by_other(other, other.totals.size, limit)
}

proof fn Distribution.pairs_by_other(self, other: Distribution, m: Int, limit: Int) {
  require 0 <= m <= other.totals.size
  claim @both_paired(@totals.size, other, m, limit) == other.paired(m, self, limit)

  @pairs_one_more(@totals.size, other, m, limit)
  if m > 0 { @pairs_by_other(other, m - 1, limit) }
}

// As `paired`, with the subsets of some items in place of a table.
spec fn Distribution.joined(self, n: Int, scores: [Int], limit: Int) -> Int {
  if n <= 0 or n > @totals.size { return 0 }
  @joined(n - 1, scores, limit)
    + count_at(@counts, @width, n - 1) * arrangements.subsets_up_to(scores, limit - @totals[n - 1])
}

proof fn Distribution.paired_is_joined(
  self,
  n: Int,
  other: Distribution,
  bare: Start,
  theirs: [Int],
  highest: Int,
  limit: Int,
) {
  require bare.size == 0, other.is_of(bare, theirs, highest), limit <= highest, n <= @totals.size
  claim @paired(n, other, limit) == @joined(n, theirs, limit)

  if n > 0 {
    @paired_is_joined(n - 1, other, bare, theirs, highest, limit)
    other.is_right_at(bare, theirs, highest, limit - @totals[n - 1])
    bare.adds_nothing(theirs, limit - @totals[n - 1])
  }
}

proof fn Distribution.joins_one_more(self, n: Int, scores: [Int], limit: Int) {
  require n <= @totals.size
  claim @joined(n, scores, limit)
    == if scores.last() is some(last) {
      @joined(n, scores[..scores.size - 1], limit)
        + @joined(n, scores[..scores.size - 1], limit - last)
    } else {
      @first(n, limit)
    }

  if n > 0 { @joins_one_more(n - 1, scores, limit) }
}

proof fn Distribution.joins_all(
  self,
  start: Start,
  mine: [Int],
  theirs: [Int],
  highest: Int,
  limit: Int,
) {
  require @is_of(start, mine, highest), limit <= highest, every score in theirs { score >= 0 }
  claim @joined(@totals.size, theirs, limit) == start.up_to(mine + theirs, limit)

  @joins_one_more(@totals.size, theirs, limit)
  if theirs.last() is some(last) {
    rest = theirs[..theirs.size - 1]
    @joins_all(start, mine, rest, highest, limit)
    @joins_all(start, mine, rest, highest, limit - last)
  } else {
    @is_right_at(start, mine, highest, limit)
  }
}

// A subset from each of two tables makes one subset of all their items.
pub proof fn Distribution.pairs_are_subsets(
  self,
  other: Distribution,
  start: Start,
  mine: [Int],
  bare: Start,
  theirs: [Int],
  highest: Int,
  limit: Int,
) {
  require @is_of(start, mine, highest), other.is_of(bare, theirs, highest), limit <= highest
  require bare.size == 0
  claim @pairs(other, limit) == start.up_to(mine + theirs, limit)

  // The other table stands for its items, which can then be added one at a time.
  @paired_is_joined(@totals.size, other, bare, theirs, highest, limit)
  @joins_all(start, mine, theirs, highest, limit)
}

pub proof fn items_with_score(blocks: [Block], score: Int) {
  claim scores_of(blocks).count_of(score)
    == blocks.sum(block => if block.score == score { block.size } else { 0 })

  if blocks.size > 0 { items_with_score(blocks[..blocks.size - 1], score) }
}
