// The tests as a textbook defines them, by trying every arrangement. Nothing here calls the
// package's code, and ranks are plain floats, which hold halves exactly.

import ranktests { Alternative, PValue }

// With five grades, most samples have ties.
pub type Grade = Int where 1 <= it <= 5

// Returns an exact p-value's two counts, as in "2/70".
pub fn counts(p: PValue) -> Text {
  match p {
    :exact(ratio) => "{ratio.extreme}/{ratio.all}"
    :approximate(_) => "approximate"
  }
}

// Says whether p is approximate, and right to ten digits.
pub fn approximates(p: PValue, expected: F64) -> Bool {
  p is :approximate(chance) and (chance - expected).abs() <= 1e-10 * expected
}

fn rank(value: Int, pool: [Int]) -> F64 {
  F64(pool.count(other => other < value)) + F64(pool.count(other => other == value) + 1) / 2.0
}

fn count_extreme(totals: [F64], observed: F64, alternative: Alternative) -> Text {
  mean = totals.sum() / F64(totals.size)
  extreme = totals.count(total => match alternative {
    :less => total <= observed
    :greater => total >= observed
    :two_sided => (total - mean).abs() >= (observed - mean).abs()
  })

  "{extreme}/{totals.size}"
}

fn total_of_subset(ranks: [F64], members: Int) -> F64 {
  var total = 0.0
  for i, each_rank in ranks {
    if ((members >> i) & 1) == 1 { total += each_rank }
  }

  total
}

pub fn rank_sum(first: List<Int>, second: List<Int>, alternative: Alternative) -> Text {
  pool = first + second
  ranks = pool.map(value => rank(value, pool))
  var totals = List<F64>()
  for members in 0..1 << pool.size {
    if u64(members).count_ones() == first.size { totals.push(total_of_subset(ranks, members)) }
  }

  count_extreme(totals, ranks[..first.size].sum(), alternative)
}

pub fn signed_rank(differences: List<Int>, alternative: Alternative) -> Text {
  nonzero = differences.filter(d => d != 0)
  magnitudes = nonzero.map(d => d.abs())
  ranks = magnitudes.map(magnitude => rank(magnitude, magnitudes))
  var observed = 0.0
  for i, d in nonzero {
    if d > 0 { observed += ranks[i] }
  }

  totals = List.filled_by(1 << ranks.size, positives => total_of_subset(ranks, positives))
  count_extreme(totals, observed, alternative)
}
