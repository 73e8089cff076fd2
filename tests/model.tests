// The tests as a textbook defines them, by trying every arrangement. Nothing here calls the
// package's code, and ranks are plain floats, which hold halves exactly.

import ranktests { Alternative }

fn rank(value: Int, pool: [Int]) -> F64 {
  F64(pool.count(other => other < value)) + F64(pool.count(other => other == value) + 1) / 2.0
}

fn count_extreme(totals: [F64], observed: F64, alternative: Alternative) -> Text {
  mean = totals.sum() / F64(totals.size)
  extreme = totals.count(total => match alternative {
    :less => total <= observed
    :greater => total >= observed
    :two_sided => (total - mean).abs() >= (observed - mean).abs()
  })

  "{extreme}/{totals.size}"
}

fn total_of_subset(ranks: [F64], members: Int) -> F64 {
  var total = 0.0
  for i, each_rank in ranks {
    if ((members >> i) & 1) == 1 { total += each_rank }
  }

  total
}

pub fn rank_sum(first: List<Int>, second: List<Int>, alternative: Alternative) -> Text {
  pool = first + second
  ranks = pool.map(value => rank(value, pool))
  var totals = List<F64>()
  for members in 0..1 << pool.size {
    if u64(members).count_ones() == first.size { totals.push(total_of_subset(ranks, members)) }
  }

  count_extreme(totals, ranks[..first.size].sum(), alternative)
}

pub fn signed_rank(differences: List<Int>, alternative: Alternative) -> Text {
  nonzero = differences.filter(d => d != 0)
  magnitudes = nonzero.map(d => d.abs())
  ranks = magnitudes.map(magnitude => rank(magnitude, magnitudes))
  var observed = 0.0
  for i, d in nonzero {
    if d > 0 { observed += ranks[i] }
  }

  totals = List.filled_by(1 << ranks.size, positives => total_of_subset(ranks, positives))
  count_extreme(totals, observed, alternative)
}

// Lists the groups' rank totals for every way to put the ranks into groups with this much room.
fn totals_of_every_deal(ranks: [F64], room: List<Int>) -> List<List<F64>> {
  if ranks.is_empty() { return [List.filled(room.size, 0.0)] }

  var found = List<List<F64>>()
  for group in 0..room.size {
    if room[group] == 0 { continue }
    var room_left = room
    room_left[group] -= 1
    var deals = totals_of_every_deal(ranks[1..], room_left)
    for edit totals in deals { totals[group] += ranks[0] }
    found.append(deals)
  }

  found
}

// The correction for ties is left out, since it's the same for every deal.
fn uncorrected_h(totals: [F64], sizes: [Int]) -> F64 {
  n = F64(sizes.sum())
  var sum = 0.0
  for group, total in totals { sum += total * total / F64(sizes[group]) }
  12.0 / (n * (n + 1.0)) * sum - 3.0 * (n + 1.0)
}

pub fn kruskal_wallis(samples: List<List<Int>>) -> Text {
  pool = samples.flat_map(sample => sample)
  sizes = samples.map(sample => sample.size)
  observed = uncorrected_h(samples.map(sample => sample.sum(value => rank(value, pool))), sizes)
  deals = totals_of_every_deal(pool.map(value => rank(value, pool)), sizes)

  // In samples small enough to list, unequal statistics are much further apart than this.
  extreme = deals.count(totals => uncorrected_h(totals, sizes) >= observed - 1e-9)
  "{extreme}/{deals.size}"
}

// U is how far the first sample's rank total is above the lowest that it could be.
pub fn u(first: List<Int>, second: List<Int>) -> F64 {
  pool = first + second
  first.sum(value => rank(value, pool)) - F64(first.size * (first.size + 1)) / 2.0
}

pub fn positive_rank_total(differences: List<Int>) -> F64 {
  magnitudes = differences.filter(d => d != 0).map(d => d.abs())
  differences.filter(d => d > 0).sum(d => rank(d, magnitudes))
}

pub fn mean_ranks(samples: List<List<Int>>) -> List<F64> {
  pool = samples.flat_map(sample => sample)
  samples.map(sample => sample.sum(value => rank(value, pool)) / F64(sample.size))
}

// The sum of t^3 - t over the ties, where t is a tie's size.
fn tie_term(pool: [Int]) -> F64 {
  F64(Set.of(pool).keys().map(value => pool.count(other => other == value)).sum(t => t * t * t - t))
}

pub fn h(samples: List<List<Int>>) -> F64 {
  pool = samples.flat_map(sample => sample)
  if pool.all(value => value == pool[0]) { return 0.0 }

  n = F64(pool.size)
  totals = samples.map(sample => sample.sum(value => rank(value, pool)))
  uncorrected_h(totals, samples.map(sample => sample.size))
    / (1.0 - tie_term(pool) / (n * n * n - n))
}

// The normal curve's tail, from half a rank short of a statistic that's `excess` above its mean.
fn normal_tail(excess: F64, variance: F64, alternative: Alternative) -> F64 {
  if variance == 0.0 { return 1.0 }

  lower = (-(excess + 0.5) / (2.0 * variance).sqrt()).erfc() / 2.0
  upper = ((excess - 0.5) / (2.0 * variance).sqrt()).erfc() / 2.0
  match alternative {
    :less => lower
    :greater => upper
    :two_sided => min(2.0 * min(lower, upper), 1.0)
  }
}

pub fn approximate_rank_sum(first: List<Int>, second: List<Int>, alternative: Alternative) -> F64 {
  pairs = F64(first.size * second.size)
  n = F64(first.size + second.size)
  variance = pairs / 12.0 * (n + 1.0 - tie_term(first + second) / (n * (n - 1.0)))
  normal_tail(u(first, second) - pairs / 2.0, variance, alternative)
}

pub fn approximate_signed_rank(differences: List<Int>, alternative: Alternative) -> F64 {
  magnitudes = differences.filter(d => d != 0).map(d => d.abs())
  n = F64(magnitudes.size)
  variance = n * (n + 1.0) * (2.0 * n + 1.0) / 24.0 - tie_term(magnitudes) / 48.0
  normal_tail(positive_rank_total(differences) - n * (n + 1.0) / 4.0, variance, alternative)
}

// Holm's figures for p-values that are so many parts of a whole, in those same parts. It sorts
// nothing: a p-value is multiplied by the number of those that are at least as high.
pub fn holm(parts: [Int], whole: Int) -> List<Int> {
  parts.map(own => {
    products = parts.filter(p => p <= own).map(p => p * parts.count(other => other >= p))
    min(products.max() else panic("it's at most itself"), whole)
  })
}

// The short form of top / bottom. It divides nothing: the figure is the number of halfway points
// that the value has reached.
pub fn short_form(top: Int, bottom: Int) -> Text {
  if 1000 * top < bottom { return "p < .001***" }
  if 1000 * top > 999 * bottom { return "p > .999" }

  var figure = 0
  while (2 * figure + 1) * bottom <= 2000 * top { figure += 1 }
  stars = if 100 * top < bottom { "**" } else if 20 * top < bottom { "*" } else { "" }
  "p = .{figure / 100}{figure / 10 % 10}{figure % 10}{stars}"
}
