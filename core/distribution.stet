// The dynamic program behind the rank-sum and signed-rank tests: how many subsets of some scored
// items have each total.

part proofs/distribution

import big { Nat, limbs_value }
import ./binomials { Binomials, binomial }
import ./starts { Start }
import ./words
import ./work { Budget, allocation_steps, charged_total_words }
import ./proofs/arrangements { repeated }

// What it costs to compare and store one total, apart from its count.
const entry_steps = 3

// `size` items that each score `score`.
pub data Block { score: i128, size: Size } where score > 0

// Only the totals that occur are stored, in rising order, so heavy ties make a small table.
// `counts` has `width` words for each of them.
pub type Distribution { totals: List<i128>, counts: List<u64>, width: Size }
  claim @counts.size == @totals.size * @width
  claim is_rising(@totals)

// Counts the subsets of the start's and the blocks' items by their totals, up to `highest`. No
// total may have more subsets than fit in `max_bits` bits.
pub fn Distribution.of(
  start: Start,
  blocks: [Block],
  highest: i128,
  max_bits: Size,
  edit binomials: Binomials,
  edit budget: Budget,
) -> Distribution {
  require highest >= start.lowest()
  claim if succeeds { result.is_of(start, scores_of(blocks), highest) }

  var items = start.size
  least = Distribution { totals: [start.lowest()], counts: [1], width: 1 }
  first_ways =
    ways_to_take(start.size, start.fewest, highest / start.score, edit binomials, edit budget)
  var table =
    least.extended(first_ways, start.score, highest, width_for(items, max_bits), edit budget)
  prove every limit in 0..=highest { table.up_to(limit) == start.up_to([], limit) } by {
    least.mixes_start(start, first_ways, limit)
    start.takes_no_more(start.fewest + first_ways.size - 1, start.size, limit)
  }

  for done, block in blocks {
    // The table is right for the blocks so far, and each branch below shows that it stays so.
    invariant table.is_of(start, scores_of(blocks[..done]), highest)

    spec earlier = table
    spec scores = scores_of(blocks[..done])
    spec longer = scores + repeated(block.score, block.size)

    // A table never shrinks, and each block copies all of it at least once.
    budget.foresee(i128(blocks.size - done) * table.size() * (entry_steps + table.width))

    items += block.size
    width = width_for(items, max_bits)
    if block.size == 1 {
      table = table.merged(table, block.score, highest, width, edit budget)
      prove every limit in 0..=highest { table.up_to(limit) == start.up_to(longer, limit) } by {
        earlier.is_right_at(start, scores, highest, limit - block.score)
      }
    } else {
      ways = ways_to_take(block.size, 0, highest / block.score, edit binomials, edit budget)
      table = table.extended(ways, block.score, highest, width, edit budget)
      prove every limit in 0..=highest { table.up_to(limit) == start.up_to(longer, limit) } by {
        earlier.mixes_binomials(start, scores, highest, ways, block, limit)
        start.tied_at_once(scores, block.score, block.size, ways.size - 1, limit)
      }
    }
  }

  table
}

// Lists the ways to take each number of `size` items, from `fewest` to `most` or to all of them.
fn ways_to_take(
  size: Size,
  fewest: Size,
  most: i128,
  edit binomials: Binomials,
  edit budget: Budget,
) -> List<Nat> {
  proved require fewest <= min(size, most)
  claim if succeeds { result.size == min(size, most) - fewest + 1 }
  claim if succeeds {
    every i, ways in result { ways.value() == binomial(size, fewest + i) }
  }

  var ways = List<Nat>()
  for taken in fewest..=Int(min(size, most)) {
    invariant ways.size == taken - fewest

    ways.push(binomials.choose(size, taken, edit budget))
  }

  ways
}

fn width_for(items: Size, max_bits: Size) -> Size { min(items, max_bits) / 64 + 1 }

pub fn Distribution.size(self) -> Size { @totals.size }

// Returns the number of ways to take a subset from each table with a joint total of at most
// `limit`.
pub fn Distribution.pairs_up_to(
  self,
  other: Distribution,
  limit: i128,
  edit budget: Budget,
) -> Nat {
  claim if succeeds { result.value() == @pairs(other, limit) }

  // A sum of fewer than 2^64 counts needs one more word than they do.
  var partners = List<u64>.filled(other.width + 1, 0)
  var pairs = List<u64>.filled(@width + partners.size + 1, 0)
  budget.spend(i128(@size()) * (entry_steps + i128(@width) * partners.size))
  budget.spend(i128(other.size()) * (entry_steps + other.width))

  proof big.value_of_zeros(partners)
  var next = 0
  for i, total in reverse @totals {
    invariant 0 <= next <= other.totals.size and limbs_value(partners) == other.first_counts(next)
    invariant next == 0 or (i < @totals.size and other.totals[next - 1] <= limit - @totals[i])
    invariant limbs_value(pairs) + @paired(i, other, limit) == @pairs(other, limit)

    while next < other.size() and other.totals[next] <= limit - total {
      invariant 0 <= next <= other.totals.size and limbs_value(partners) == other.first_counts(next)

      words.add(edit partners, other.count(next))
      next += 1
    }

    proof other.stops_at(next, limit - total)
    proof other.first_all_fit(next, limit - total)
    words.add_product(edit pairs, partners, @count(i))
  }

  Nat.from_limbs(pairs)
}

// Adds a block, of which there are `ways[k]` ways to take k items. Merging by halves copies each
// entry only a few times, however large the block is.
fn Distribution.extended(
  self,
  ways: [Nat],
  score: i128,
  highest: i128,
  width: Size,
  edit budget: Budget,
) -> Distribution {
  require not ways.is_empty()
  proved require score >= 0
  claim if succeeds { result.width == width }
  claim if succeeds {
    every limit in 0..=highest { result.up_to(limit) == @mixed(ways, score, limit) }
  }

  decreases ways.size

  if ways.size == 1 { return @scaled(ways[0], highest, width, edit budget) }
  half = ways.size / 2
  shift = half * score
  fewer = @extended(ways[..half], score, highest, width, edit budget)
  more = @extended(ways[half..], score, highest - shift, width, edit budget)
  prove every limit in 0..=highest {
    fewer.up_to(limit) + more.up_to(limit - shift) == @mixed(ways, score, limit)
  } by {
    @mixes_by_halves(ways, half, score, limit)
    if limit < shift {
      more.stops_at(0, limit - shift)
      @mixes_none_below_zero(ways[half..], score, limit - shift)
    }
  }

  fewer.merged(more, shift, highest, width, edit budget)
}

// Multiplies each count by `factor`, and drops the totals above `highest`.
fn Distribution.scaled(
  self,
  factor: Nat,
  highest: i128,
  width: Size,
  edit budget: Budget,
) -> Distribution {
  claim if succeeds { result.width == width }
  claim if succeeds {
    every limit in 0..=highest { result.up_to(limit) == factor.value() * @up_to(limit) }
  }

  size = @size_up_to(highest)
  each_steps = entry_steps + width + i128(@width) * factor.limbs.size
  budget.spend(2 * allocation_steps + size * each_steps)
  budget.hold(i128(size) * (charged_total_words + width))

  var counts = List<u64>.filled(size * width, 0)
  for i in 0..size {
    invariant every at in i * width..counts.size { counts[at] == 0 }
    invariant every done in 0..i {
      count_at(counts, width, done) == count_at(@counts, @width, done) * factor.value()
    }

    spec earlier = counts
    proof big.value_of_zeros(counts[i * width..(i + 1) * width])
    words.add_product(edit counts[i * width..(i + 1) * width], @count(i), factor.limbs)
    prove every done in 0..i {
      count_at(counts, width, done) == count_at(earlier, width, done)
    } by {
      same_count(counts, earlier, width, done, i * width)
    }
  }

  prove every limit in 0..=highest {
    first_up_to(@totals[..size], counts, width, size, limit) == factor.value() * @up_to(limit)
  } by {
    @scales(size, counts, width, factor.value(), size, limit)
    @stops_at(size, limit)
  }

  Distribution { totals: copy @totals[..size], counts, width }
}

// Adds in the counts of `other`, with its totals raised by `shift`, as far as `highest`.
fn Distribution.merged(
  self,
  other: Distribution,
  shift: i128,
  highest: i128,
  width: Size,
  edit budget: Budget,
) -> Distribution {
  proved require shift >= 0, width >= @width
  claim if succeeds { result.width == width }
  claim if succeeds {
    every limit in 0..=highest {
      result.up_to(limit) == @up_to(limit) + other.up_to(limit - shift)
    }
  }

  others = other.size_up_to(highest - shift)
  budget.spend(2 * allocation_steps + i128(@size() + others) * (entry_steps + width))
  budget.hold(i128(@size() + others) * (charged_total_words + width))

  var totals = List<i128>(), counts = List<u64>(), i = 0, j = 0
  totals.reserve(@size() + others)
  counts.reserve((@size() + others) * width)
  while i < @size() or j < others {
    invariant 0 <= i <= @totals.size and 0 <= j <= others
    invariant counts.size == totals.size * width
    invariant is_rising(totals)
    invariant i == @totals.size or every done in totals { done <= @totals[i] }
    invariant j == others or every done in totals { done <= other.totals[j] + shift }
    invariant every limit in 0..=highest {
      first_up_to(totals, counts, width, totals.size, limit)
        == @first(i, limit) + other.first(j, limit - shift)
    }

    spec earlier_counts = counts
    spec earlier_i = i
    spec earlier_j = j

    // The next total is the other table's, unless mine is lower.
    bound = if j < others { other.totals[j] + shift } else { @totals[i] }
    has_mine = i < @size() and @totals[i] <= bound
    has_theirs = j < others and not (has_mine and @totals[i] < bound)
    totals.push(if has_mine { @totals[i] } else { bound })

    start = counts.size
    if has_mine {
      for word in @count(i) { counts.push(word) }
      i += 1
    }

    spec mine = counts[start..]
    prove counts == earlier_counts + mine and mine.size <= width
    prove limbs_value(mine) == if has_mine { count_at(@counts, @width, earlier_i) } else { 0 }
    while counts.size < start + width {
      invariant limbs_value(counts[start..]) == limbs_value(mine)

      proof big.value_after_push(counts[start..], 0)
      counts.push(0)
    }

    if has_theirs {
      words.add(edit counts[start..], other.count(j))
      j += 1
    }

    spec added = counts[start..]
    prove counts == earlier_counts + added and added.size == width
    prove limbs_value(added)
      == limbs_value(mine)
        + if j > earlier_j { count_at(other.counts, other.width, earlier_j) } else { 0 }
    prove every limit in 0..=highest {
      first_up_to(totals, counts, width, totals.size, limit)
        == @first(i, limit) + other.first(j, limit - shift)
    }
  }

  Distribution { totals, counts, width }
}

fn Distribution.size_up_to(self, highest: i128) -> Size {
  claim result == @totals.size or (result < @totals.size and @totals[result] > highest)

  @totals.partition_point(total => total <= highest)
}

inline fn Distribution.count(self, i: Int) -> [u64] {
  claim result.size == @width and limbs_value(result) == count_at(@counts, @width, i)

  @counts[i * @width..(i + 1) * @width]
}
