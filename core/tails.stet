// What "at least as extreme" means for one total of doubled ranks.

part proofs/tails

import big { Nat }
import ./ratios { Ratio }
import ./subsets { Span }
import ./proofs/arrangements { within }

// What a test looks for: that the first sample, or the differences, tend to be lower, higher, or
// either.
pub type Alternative = less | greater | two_sided

pub table Alternative.reversed(self) -> Alternative {
  :less      => :greater
  :greater   => :less
  :two_sided => :two_sided
}

// An observed total, and what luck alone would make of it. No total is above `highest`.
pub data Total { observed: i128, mean: i128, highest: i128 }
  where 0 <= observed <= highest and 0 <= mean <= highest

// Returns the totals that are less extreme than the observed one. Unlike the extreme ones, they're
// always a single span.
pub fn Total.milder(self, alternative: Alternative) -> Span {
  claim every total in 0..=@highest {
    (result.lowest <= total <= result.highest)
      == not is_as_extreme(total, @observed, @mean, alternative)
  }

  claim result.lowest >= 0 and result.highest <= @highest

  // What was observed always counts against itself, or a p-value would overstate the evidence.
  claim not (result.lowest <= @observed <= result.highest)

  match alternative {
    :less => Span { lowest: @observed + 1, highest: @highest }
    :greater => Span { lowest: 0, highest: @observed - 1 }
    :two_sided => {
      distance = (@observed - @mean).abs()
      Span { lowest: max(@mean - distance + 1, 0), highest: min(@mean + distance - 1, @highest) }
    }
  }
}

// Returns the p-value, given that `milder` of `all` the arrangements are less extreme.
pub fn ratio_without(milder: Nat, take all: Nat) -> Ratio {
  claim result.all.value() == (old all).value()
    and result.extreme.value() == (old all).value() - milder.value()

  extreme = all.checked_sub(milder) else panic("the milder arrangements are among them all")
  Ratio { extreme, all }
}

// Returns the normal approximation to the p-value, with the usual continuity correction of half a
// rank, which is 1 when it's doubled.
pub fn Total.normal_chance(self, alternative: Alternative, variance: F64) -> F64 {
  // Every arrangement has the observed total.
  if variance == 0.0 { return 1.0 }

  excess = @observed - @mean
  scale = (2.0 * variance).sqrt()
  match alternative {
    :less => (F64(-excess - 1) / scale).erfc() / 2.0
    :greater => (F64(excess - 1) / scale).erfc() / 2.0
    :two_sided => (F64(max(excess.abs() - 1, 0)) / scale).erfc()
  }
}
