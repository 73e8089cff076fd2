// What the scripts in test/ and slow/ use in place of `expect`.

import ranktests { PValue }

pub data Surprise { what: Text }

// Prints a p-value, and fails unless it's exact and differs from `expected` by at most `tolerance`.
pub fn check_exact(what: Str, p: PValue, expected: F64, tolerance: F64) {
  Console.print("{what}: {p}")
  if not p.is_exact() or not p.value().is_near(expected, tolerance) { fail Surprise { what } }
}

// Prints a p-value, and fails unless it's approximate, above 0 and at most 1.
pub fn check_approximate(what: Str, p: PValue) {
  Console.print("{what}: {p}")
  if p.is_exact() or not (0.0 < p.value() <= 1.0) { fail Surprise { what } }
}
