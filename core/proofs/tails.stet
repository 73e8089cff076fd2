// What an exact p-value is, given the total of every arrangement.

part of tails

pub spec fn is_as_extreme(total: Int, observed: Int, mean: Int, alternative: Alternative) -> Bool {
  match alternative {
    :less => total <= observed
    :greater => total >= observed
    :two_sided => (total - mean).abs() >= (observed - mean).abs()
  }
}

pub spec fn count_extreme(
  totals: [Int],
  observed: Int,
  mean: Int,
  alternative: Alternative,
) -> Int {
  totals.count(total => is_as_extreme(total, observed, mean, alternative))
}

// Says whether a ratio is the exact p-value, given a list with the total of every arrangement.
pub spec fn is_p_value(
  ratio: Ratio,
  totals: [Int],
  observed: Int,
  mean: Int,
  alternative: Alternative,
) -> Bool {
  ratio.all.value() == totals.size
    and ratio.extreme.value() == count_extreme(totals, observed, mean, alternative)
}

pub proof fn Total.the_rest_are_extreme(
  self,
  totals: [Int],
  alternative: Alternative,
  milder: Span,
) {
  require every total in totals { 0 <= total <= @highest }
  require every total in 0..=@highest {
    (milder.lowest <= total <= milder.highest)
      == not is_as_extreme(total, @observed, @mean, alternative)
  }

  claim count_extreme(totals, @observed, @mean, alternative)
    == totals.size - within(totals, milder.lowest, milder.highest)
}
