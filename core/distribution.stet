// The dynamic program behind the rank-sum and signed-rank tests: how many subsets of some scored
// items have each total.

import big { Nat }
import ./binomials { Binomials }
import ./words
import ./work { Budget, allocation_steps }

// What it costs to compare and store one total, apart from its count.
const entry_steps = 3

// `size` items that each score `score`.
pub data Block { score: Int, size: Size } where score > 0

// Only the totals that occur are stored, in rising order, so heavy ties make a small table.
// `counts` has `width` words for each of them.
pub type Distribution { totals: List<Int>, counts: List<u64>, width: Size }

// Counts the subsets of the blocks' items by their totals, up to `highest`. No total may have more
// subsets than fit in `max_bits` bits.
pub fn Distribution.of(
  blocks: [Block],
  highest: Int,
  max_bits: Size,
  edit binomials: Binomials,
  edit budget: Budget,
) -> Distribution {
  require highest >= 0

  var table = Distribution { totals: [0], counts: [1], width: 1 }, items = 0
  for done, block in blocks {
    // A table never shrinks, and each block copies all of it at least once.
    budget.foresee(i128(blocks.size - done) * table.size() * (entry_steps + table.width))

    items += block.size
    width = min(items, max_bits) / 64 + 1
    if block.size == 1 {
      table = table.merged(table, block.score, highest, width, edit budget)
    } else {
      most = min(block.size, highest / block.score)
      var ways = List<Nat>()
      for taken in 0..=most { ways.push(binomials.choose(block.size, taken, edit budget)) }
      table = table.extended(ways, block.score, highest, width, edit budget)
    }
  }

  table
}

pub fn Distribution.size(self) -> Size { @totals.size }

// Returns the number of ways to take a subset from each table with a joint total of at most
// `limit`.
pub fn Distribution.pairs_up_to(self, other: Distribution, limit: Int, edit budget: Budget) -> Nat {
  // A sum of fewer than 2^64 counts needs one more word than they do.
  var partners = List<u64>.filled(other.width + 1, 0)
  var pairs = List<u64>.filled(@width + partners.size + 1, 0)
  budget.spend(i128(@size()) * (entry_steps + @width * partners.size))
  budget.spend(i128(other.size()) * (entry_steps + other.width))

  var next = 0
  for i, total in reverse @totals {
    while next < other.size() and other.totals[next] <= limit - total {
      words.add(edit partners, other.count(next))
      next += 1
    }

    words.add_product(edit pairs, partners, @count(i))
  }

  Nat.from_limbs(pairs)
}

// Adds a block, of which there are `ways[k]` ways to take k items. Merging by halves copies each
// entry only a few times, however large the block is.
fn Distribution.extended(
  self,
  ways: [Nat],
  score: Int,
  highest: Int,
  width: Size,
  edit budget: Budget,
) -> Distribution {
  require not ways.is_empty()
  decreases ways.size

  if ways.size == 1 { return @scaled(ways[0], highest, width, edit budget) }
  half = ways.size / 2
  shift = half * score
  fewer = @extended(ways[..half], score, highest, width, edit budget)
  more = @extended(ways[half..], score, highest - shift, width, edit budget)
  fewer.merged(more, shift, highest, width, edit budget)
}

// Multiplies each count by `factor`, and drops the totals above `highest`.
fn Distribution.scaled(
  self,
  factor: Nat,
  highest: Int,
  width: Size,
  edit budget: Budget,
) -> Distribution {
  size = @size_up_to(highest)
  each_steps = entry_steps + width + @width * factor.limbs.size
  budget.spend(2 * allocation_steps + i128(size) * each_steps)
  budget.hold(i128(size) * (1 + width))

  var counts = List<u64>.filled(size * width, 0)
  for i in 0..size {
    words.add_product(edit counts[i * width..(i + 1) * width], @count(i), factor.limbs)
  }

  Distribution { totals: copy @totals[..size], counts, width }
}

// Adds in the counts of `other`, with its totals raised by `shift`, as far as `highest`.
fn Distribution.merged(
  self,
  other: Distribution,
  shift: Int,
  highest: Int,
  width: Size,
  edit budget: Budget,
) -> Distribution {
  others = other.size_up_to(highest - shift)
  budget.spend(2 * allocation_steps + i128(@size() + others) * (entry_steps + width))
  budget.hold(i128(@size() + others) * (1 + width))

  var totals = List<Int>(), counts = List<u64>(), i = 0, j = 0
  totals.reserve(@size() + others)
  counts.reserve((@size() + others) * width)
  while i < @size() or j < others {
    has_mine = j == others or (i < @size() and @totals[i] <= other.totals[j] + shift)
    total = if has_mine { @totals[i] } else { other.totals[j] + shift }
    totals.push(total)

    start = counts.size
    if has_mine {
      for word in @count(i) { counts.push(word) }
      i += 1
    }

    while counts.size < start + width { counts.push(0) }
    if j < others and other.totals[j] + shift == total {
      words.add(edit counts[start..], other.count(j))
      j += 1
    }
  }

  Distribution { totals, counts, width }
}

fn Distribution.size_up_to(self, highest: Int) -> Size {
  @totals.partition_point(total => total <= highest)
}

inline fn Distribution.count(self, i: Int) -> [u64] { @counts[i * @width..(i + 1) * @width] }
