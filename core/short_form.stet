// Writes a p-value as a journal wants it, with three places, its stars and any label.

part of p_value

// Returns the p-value as a journal wants it, as in "p = .048*" or "p < .001*** (approximate)".
// All of it goes by the unrounded value.
pub fn PValue.short_form(self) -> Text {
  // An approximation never passes for a count, nor a count for an approximation.
  claim result.ends_with(" (approximate)") == (self is :approximate(_))

  // Eight characters give the value, and the rest are the stars that it has earned and any label.
  spec ending = if self is :approximate(_) { " (approximate)" } else { "" }
  claim result.size >= 8 and not result.bytes[..8].has('*')
  claim result.size >= 8 and result.bytes[8..] == @earned_stars().bytes + ending.bytes
  claim if @is_below_one_in(1000) {
    result.bytes == "p < .001***".bytes + ending.bytes
  } else if @is_nearly_one() {
    result.bytes == "p > .999".bytes + ending.bytes
  } else {
    result.size >= 8 and result.bytes[..5] == "p = ." and 1 <= figure_in(result.bytes[5..8]) <= 999
  }

  claim if self is :exact(ratio) and not @is_below_one_in(1000) and not @is_nearly_one() {
    result.size >= 8 and ratio.rounds_to(figure_in(result.bytes[5..8]))
  }

  stars = "*".repeat([50, 10, 1].count(threshold => @compare_to_thousandths(threshold) < 0))
  prove stars == @earned_stars()
  label = if @is_exact() { "" } else { " (approximate)" }
  if @compare_to_thousandths(1) < 0 { return "p < .001{stars}{label}" }
  if @compare_to_thousandths(999) > 0 { return "p > .999{label}" }

  figure = @nearest_thousandths()
  prove 1 <= figure <= 999
  digits = figure.zero_pad(3)
  prove digits.size == 3 and figure_in(digits) == figure
  "p = .{digits}{stars}{label}"
}

// Returns -1, 0 or 1 if the p-value is below, at or above n / 1,000.
fn PValue.compare_to_thousandths(self, n: Size) -> Int {
  match self {
    :exact(ratio) => ratio.compare_to(Nat.from_u64(u64(n)), Nat.from_u64(1000))
    :approximate(chance) => {
      if chance.is_nan() { panic("a NaN isn't a p-value") }

      // The nearest floats to 0.001, 0.01 and 0.05 are above them, and the nearest to 0.999 is
      // below it, so rounding the threshold changes no short form.
      threshold = F64(n) / 1000.0
      if chance < threshold { -1 } else if chance > threshold { 1 } else { 0 }
    }
  }
}

// The p-value must be from 0.001 to 0.999.
fn PValue.nearest_thousandths(self) -> Int {
  claim if not @is_below_one_in(1000) and not @is_nearly_one() { 1 <= result <= 999 }
  claim if self is :exact(ratio) { ratio.rounds_to(result) }

  match self {
    :exact(ratio) => ratio.nearest_thousandths()
    :approximate(chance) => Ratio.of_float(chance).nearest_thousandths()
  }
}
