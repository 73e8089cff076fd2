// Helpers that make p-values and read them.

import big { Nat }
import ranktests { PValue, Ratio }

pub fn of_counts(extreme: Nat, all: Nat) -> PValue { :exact(Ratio { extreme, all }) }

pub fn exact(extreme: Int, all: Int) -> PValue {
  of_counts(Nat.from_u64(u64(extreme)), Nat.from_u64(u64(all)))
}

// Returns an exact p-value's two counts, as in "2/70".
pub fn counts(p: PValue) -> Text {
  match p {
    :exact(ratio) => "{ratio.extreme}/{ratio.all}"
    :approximate(_) => "approximate"
  }
}

// Returns an exact p-value in its lowest terms, as in "1/35".
pub fn reduced(p: PValue) -> Text {
  :exact(ratio) = p else return "approximate"
  common = ratio.extreme.gcd(ratio.all)
  [ratio.extreme, ratio.all]
    .map(n => "{n.div_rem(common)?.quotient else panic("it isn't 0")}")
    .join("/")
}

// Says whether p is approximate, and right to ten digits.
pub fn approximates(p: PValue, expected: F64) -> Bool {
  p is :approximate(chance) and (chance - expected).abs() <= 1e-10 * expected
}
