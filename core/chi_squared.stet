// The distribution that the Kruskal-Wallis statistic approaches as the groups grow.

// Returns the chance that a chi-squared variable with these degrees of freedom is at least x.
pub fn chance_above(x: F64, degrees: Size) -> F64 {
  require degrees >= 1

  if x <= 0.0 { return 1.0 }

  // Every two degrees add a term to the chance for 0 or 1 degrees. The terms are worked out as
  // logarithms, since their factors can overflow and underflow when they don't.
  half = x / 2.0
  var chance = if degrees % 2 == 1 { half.sqrt().erfc() } else { 0.0 }
  for reached in degrees % 2..degrees by 2 {
    power = F64(reached) / 2.0
    chance += (power * half.ln() - half - (power + 1.0).ln_gamma()).exp()
  }

  // Rounding can take a sum that's nearly 1 just past it.
  min(chance, 1.0)
}
