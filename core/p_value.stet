// A p-value, and the one place that chooses between counting and approximating it.

import big { Nat }
import ./work { Budget, OverLimit }

// Of `all` the arrangements that luck could have produced, `extreme` are at least as extreme as the
// observed one, which is among them. The ratio isn't reduced. Once it's adjusted, only its value
// means anything.
pub data Ratio { extreme: Nat, all: Nat } where not extreme.is_zero() and extreme.compare(all) <= 0

// The chance of so extreme a result by luck. It's approximate only if counting would have passed
// the work limit, or if it was adjusted along with one that's approximate.
pub type PValue = exact(Ratio) | approximate(F64)

// Returns the p-value as a number from 0 to 1. An exact one is rounded to the nearest F64.
pub fn PValue.value(self) -> F64 {
  match self {
    :exact(ratio) => ratio.extreme.to_integer().divide_to_float(ratio.all.to_integer())
      else panic("a Ratio is between 0 and 1")
    :approximate(chance) => chance
  }
}

pub fn PValue.is_exact(self) -> Bool { self is :exact(_) }

// Prints three significant digits and the label, as in "0.0286 (exact)".
pub PValue is Shown {
  fn text(self) -> Text {
    "{three_digits(@value())} ({if @is_exact() { "exact" } else { "approximate" }})"
  }
}

fn three_digits(chance: F64) -> Text {
  // Smaller floats lose digits and then become 0, but no p-value is 0.
  if chance < 1e-300 { return "<1e-300" }

  exponent = chance.log10().floor().to_int() else panic("a p-value is finite")
  digits = (chance * F64(10).powi(2 - exponent)).round().to_int() else panic("it's at most 1000")
  "{F64.from_decimal(digits, exponent - 2)}"
}

// Returns the p-value as a journal wants it, as in "p = .048*" or "p < .001*** (approximate)".
// All of it goes by the unrounded value.
pub fn PValue.short_form(self) -> Text {
  // An approximation never passes for a count, nor a count for an approximation.
  claim result.ends_with(" (approximate)") == (self is :approximate(_))

  // Eight characters give the value, and the rest are the stars that it has earned and any label.
  spec ending = if self is :approximate(_) { " (approximate)" } else { "" }
  claim result.size >= 8 and not result.bytes[..8].has('*')
  claim result.size >= 8 and result.bytes[8..] == @earned_stars().bytes + ending.bytes
  claim if @is_below_one_in(1000) {
    result.bytes == "p < .001***".bytes + ending.bytes
  } else if @is_nearly_one() {
    result.bytes == "p > .999".bytes + ending.bytes
  } else {
    result.size >= 8 and result.bytes[..5] == "p = ." and 1 <= figure_in(result.bytes[5..8]) <= 999
  }

  claim if self is :exact(ratio) and not @is_below_one_in(1000) and not @is_nearly_one() {
    result.size >= 8 and ratio.rounds_to(figure_in(result.bytes[5..8]))
  }

  stars = "*".repeat([50, 10, 1].count(threshold => @compare_to_thousandths(threshold) < 0))
  prove stars == @earned_stars()
  label = if @is_exact() { "" } else { " (approximate)" }
  if @compare_to_thousandths(1) < 0 { return "p < .001{stars}{label}" }
  if @compare_to_thousandths(999) > 0 { return "p > .999{label}" }

  figure = @nearest_thousandths()
  prove 1 <= figure <= 999
  digits = figure.zero_pad(3)
  prove digits.size == 3 and figure_in(digits) == figure
  "p = .{digits}{stars}{label}"
}

spec fn PValue.is_below_one_in(self, n: u16) -> Bool {
  match self {
    :exact(ratio) => n * ratio.extreme.value() < ratio.all.value()
    :approximate(chance) => chance < 1.0 / F64(n)
  }
}

spec fn PValue.is_nearly_one(self) -> Bool {
  match self {
    :exact(ratio) => 1000 * ratio.extreme.value() > 999 * ratio.all.value()
    :approximate(chance) => chance > 0.999
  }
}

spec fn PValue.earned_stars(self) -> Str {
  if @is_below_one_in(1000) { return "***" }
  if @is_below_one_in(100) { return "**" }
  if @is_below_one_in(20) { "*" } else { "" }
}

// Reads three digits, and gives -1 for anything else.
spec fn figure_in(text: [u8]) -> Int {
  if text.size != 3 or text.any(byte => not ('0' <= byte <= '9')) { return -1 }
  100 * (text[0] - '0') + 10 * (text[1] - '0') + (text[2] - '0')
}

// The ratio is from half a thousandth below the figure to just under half a thousandth above it.
spec fn Ratio.rounds_to(self, figure: Int) -> Bool {
  (2 * figure - 1) * @all.value() <= 2000 * @extreme.value() < (2 * figure + 1) * @all.value()
}

// Returns -1, 0 or 1 if the p-value is below, at or above n / 1,000.
fn PValue.compare_to_thousandths(self, n: Size) -> Int {
  match self {
    :exact(ratio) =>
      ratio.extreme.mul(Nat.from_u64(1000)).compare(ratio.all.mul(Nat.from_u64(u64(n))))
    :approximate(chance) => {
      if chance.is_nan() { panic("a NaN isn't a p-value") }

      // The nearest floats to 0.001, 0.01 and 0.05 are above them, and the nearest to 0.999 is
      // below it, so rounding the threshold changes no short form.
      threshold = F64(n) / 1000.0
      if chance < threshold { -1 } else if chance > threshold { 1 } else { 0 }
    }
  }
}

// The p-value must be from 0.001 to 0.999.
fn PValue.nearest_thousandths(self) -> Int {
  claim if not @is_below_one_in(1000) and not @is_nearly_one() { 1 <= result <= 999 }
  claim if self is :exact(ratio) { ratio.rounds_to(result) }

  match self {
    :exact(ratio) => ratio.nearest_thousandths()
    :approximate(chance) => {
      // A float has 53 bits, so one above 2^-10 is exactly a whole number over 2^62.
      top = (chance * F64(1 << 62)).to_int() else panic("it's below 1")
      Ratio { extreme: Nat.from_u64(u64(top)), all: Nat.from_u64(1 << 62) }.nearest_thousandths()
    }
  }
}

// A half rounds up.
fn Ratio.nearest_thousandths(self) -> Int {
  claim @rounds_to(result)

  division = @extreme.mul(Nat.from_u64(2000)).div_rem(@all) else panic("`all` isn't 0")
  halves = division.quotient.to_u64() else panic("a Ratio is at most 1")
  (Int(halves) + 1) / 2
}

pub fn count_or_approximate(
  work_limit: Size,
  count: fn(edit Budget) -> Ratio fails OverLimit,
  approximate: fn() -> F64,
) -> PValue {
  var budget = Budget(work_limit)
  ratio = count(edit budget) catch _ { return :approximate(approximate()) }
  :exact(ratio)
}
