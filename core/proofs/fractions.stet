// Fractions of any size, for the claims about adjusted p-values.

pub spec data Fraction { top: Int, bottom: Int }

pub spec fn Fraction.is_chance(self) -> Bool { 0 < @top <= @bottom }

pub spec fn Fraction.is_at_most(self, other: Fraction) -> Bool {
  @top * other.bottom <= other.top * @bottom
}

// It's n times the fraction, or 1 if that's above 1.
pub spec fn Fraction.times(self, n: Int) -> Fraction {
  if @top * n > @bottom {
    Fraction { top: 1, bottom: 1 }
  } else {
    Fraction { top: @top * n, bottom: @bottom }
  }
}

pub proof fn is_transitive(a: Fraction, b: Fraction, c: Fraction) {
  require a.is_chance(), b.is_chance(), c.is_chance()
  claim if a.is_at_most(b) and b.is_at_most(c) { a.is_at_most(c) }
}

pub proof fn times_rises(a: Fraction, m: Int, b: Fraction, n: Int) {
  require a.is_chance(), b.is_chance(), a.is_at_most(b), 0 < m <= n
  claim a.times(m).is_chance() and b.times(n).is_chance()
  claim a.times(m).is_at_most(b.times(n))
}
