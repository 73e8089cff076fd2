// A p-value, and the one place that chooses between counting and approximating it.

import big { Nat }
import ./work { Budget, OverLimit }

// Of `all` the arrangements that luck could have produced, `extreme` are at least as extreme as the
// observed one, which is among them. The ratio isn't reduced. Once it's adjusted, only its value
// means anything.
pub data Ratio { extreme: Nat, all: Nat } where not extreme.is_zero() and extreme.compare(all) <= 0

// The chance of so extreme a result by luck. It's approximate only if counting would have passed
// the work limit, or if it was adjusted along with one that's approximate.
pub type PValue = exact(Ratio) | approximate(F64)

// Returns the p-value as a number from 0 to 1. An exact one is rounded to the nearest F64.
pub fn PValue.value(self) -> F64 {
  match self {
    :exact(ratio) => ratio.extreme.to_integer().divide_to_float(ratio.all.to_integer())
      else panic("a Ratio is between 0 and 1")
    :approximate(chance) => chance
  }
}

pub fn PValue.is_exact(self) -> Bool { self is :exact(_) }

// Prints three significant digits and the label, as in "0.0286 (exact)".
pub PValue is Shown {
  fn text(self) -> Text {
    "{three_digits(@value())} ({if @is_exact() { "exact" } else { "approximate" }})"
  }
}

fn three_digits(chance: F64) -> Text {
  // Smaller floats lose digits and then become 0, but no p-value is 0.
  if chance < 1e-300 { return "<1e-300" }

  exponent = chance.log10().floor().to_int() else panic("a p-value is finite")
  digits = (chance * F64(10).powi(2 - exponent)).round().to_int() else panic("it's at most 1000")
  "{F64.from_decimal(digits, exponent - 2)}"
}

// Returns the p-value as a journal wants it, as in "p = .048*" or "p < .001***", with no label. All
// of it goes by the unrounded value.
pub fn PValue.short_form(self) -> Text {
  stars = "*".repeat([50, 10, 1].count(threshold => @compare_to_thousandths(threshold) < 0))
  if @compare_to_thousandths(1) < 0 { return "p < .001{stars}" }
  if @compare_to_thousandths(999) > 0 { return "p > .999" }
  "p = .{@nearest_thousandths().zero_pad(3)}{stars}"
}

// Returns -1, 0 or 1 if the p-value is below, at or above n / 1,000.
fn PValue.compare_to_thousandths(self, n: Size) -> Int {
  match self {
    :exact(ratio) =>
      ratio.extreme.mul(Nat.from_u64(1000)).compare(ratio.all.mul(Nat.from_u64(u64(n))))
    :approximate(chance) => {
      if chance.is_nan() { panic("a NaN isn't a p-value") }

      // The nearest floats to 0.001, 0.01 and 0.05 are above them, and the nearest to 0.999 is
      // below it, so rounding the threshold changes no short form.
      threshold = F64(n) / 1000.0
      if chance < threshold { -1 } else if chance > threshold { 1 } else { 0 }
    }
  }
}

// The p-value must be from 0.001 to 0.999.
fn PValue.nearest_thousandths(self) -> Int {
  match self {
    :exact(ratio) => ratio.nearest_thousandths()
    :approximate(chance) => {
      // A float has 53 bits, so one above 2^-10 is exactly a whole number over 2^62.
      top = (chance * F64(1 << 62)).to_int() else panic("it's below 1")
      Ratio { extreme: Nat.from_u64(u64(top)), all: Nat.from_u64(1 << 62) }.nearest_thousandths()
    }
  }
}

// A half rounds up.
fn Ratio.nearest_thousandths(self) -> Int {
  division = @extreme.mul(Nat.from_u64(2000)).div_rem(@all) else panic("`all` isn't 0")
  halves = division.quotient.to_u64() else panic("a Ratio is at most 1")
  (Int(halves) + 1) / 2
}

pub fn count_or_approximate(
  work_limit: Size,
  count: fn(edit Budget) -> Ratio fails OverLimit,
  approximate: fn() -> F64,
) -> PValue {
  var budget = Budget(work_limit)
  ratio = count(edit budget) catch _ { return :approximate(approximate()) }
  :exact(ratio)
}
