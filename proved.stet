// This file is only here for its proofs. A generic function is proved for the types and comparisons
// that it's called with, and these are integers in their usual order.

import ./core/signed_rank

pub fn compares_magnitudes(a: Int, b: Int) -> Bool {
  claim never panics
  claim result == (a.abs() <= b.abs())

  signed_rank.magnitude_at_most(a, b)
}
