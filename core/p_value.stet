// A p-value, and how it prints. Its short form for reports is in the part short_form.

part short_form, proofs/short_form

import big { Nat }
import ./ratios { Ratio }

// The chance of so extreme a result by luck. It's approximate only if counting would have passed
// the work limit, or if it was adjusted along with one that's approximate.
pub type PValue = exact(Ratio) | approximate(F64)

// Returns the p-value as a number from 0 to 1. An exact one is rounded to the nearest F64.
pub fn PValue.value(self) -> F64 {
  match self {
    :exact(ratio) => ratio.nearest_float()
    :approximate(chance) => chance
  }
}

pub fn PValue.is_exact(self) -> Bool { self is :exact(_) }

// Prints three significant digits and the label, as in "0.0286 (exact)".
pub PValue is Shown {
  fn text(self) -> Text {
    "{three_digits(@value())} ({if @is_exact() { "exact" } else { "approximate" }})"
  }
}

fn three_digits(chance: F64) -> Text {
  // Smaller floats lose digits and then become 0, but no p-value is 0.
  if chance < 1e-300 { return "<1e-300" }

  exponent = chance.log10().floor().to_int() else panic("a p-value is finite")
  digits = (chance * F64(10).powi(2 - exponent)).round().to_int() else panic("it's at most 1000")
  "{F64.from_decimal(digits, exponent - 2)}"
}
