import random
import ./work { OverLimit }

// Working out `all` for these takes minutes, so this starts after it, with no steps left.
// slow/large_samples.stet runs the whole count.
test "half of millions of values is past the limit, and doesn't overflow" {
  size = each(1_350_000, 1_500_000)
  values = List.filled_by(2 * size, i => i < 4)
  ranks = ranking.ranks(values, (a, b) => a <= b)
  milder = total_of(ranks[..size], ranks.size).milder(:two_sided)

  var binomials = Binomials(), budget = Budget(0)
  expect count_samples(
    ranks,
    size,
    milder,
    ranks.size,
    edit binomials,
    edit budget,
  ) fails OverLimit { .. }
}

// Counts the samples of the same size whose total is milder than this one's.
fn milder_than(sample: [Int], ranks: [Int], alternative: Alternative) -> Nat {
  var binomials = Binomials(), budget = Budget(1 << 56)
  milder = total_of(sample, ranks.size).milder(alternative)
  count_samples(ranks, sample.size, milder, 256, edit binomials, edit budget)
}

// Choosing nearly all of a pool makes the highest scores that it can have, yet takes little work.
// Choosing the few that are left out makes low ones, and has to give the same count.
test "however high the scores, a sample counts as the values that it leaves out do" (seed: u64) {
  var rng = random.new(seed)
  size = 1_700_000 + rng.below(1_000_000)
  (low, high) = (rng.below(4), rng.below(4))

  // One large tie has a few different values on each side of it, and some of those go first.
  var ranks = List.filled_by(low, i => 2 * (i + 1)) + List.filled_by(high, i => 2 * (size - i))
  rng.shuffle(edit ranks)
  ranks.grow_to(size, low + 1 + size - high)

  few = 2 + rng.below(5)
  alternative = Alternative.all[rng.below(3)]
  expect milder_than(ranks[few..], ranks, alternative)
    == milder_than(ranks[..few], ranks, alternative.reversed())
}

type Huge = Int where 1 << 40 <= it <= 1 << 56

test "a sample's totals are right in a pool of any size" (pool_size: Huge, size: u8) {
  highest_ranks = List.filled_by(size, i => 2 * (pool_size - i))
  total = total_of(highest_ranks, pool_size)
  expect total.highest == 2 * i128(size) * pool_size
  expect total.highest - total.observed == Int(size) * (Int(size) - 1)
  expect 2 * total.mean - total.highest == 2 * Int(size)
}
