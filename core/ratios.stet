// An exact p-value's two counts, and all the arithmetic on them. Callers see a Ratio, so its
// methods are `internal` to keep them out of the package's interface.

part proofs/ratios

import big { Nat }

// Of `all` the arrangements that luck could have produced, `extreme` are at least as extreme as the
// observed one, which is among them. The ratio isn't reduced. Once it's adjusted, only its value
// means anything.
pub data Ratio { extreme: Nat, all: Nat } where not extreme.is_zero() and extreme.compare(all) <= 0

internal inline fn Ratio.of(extreme: u64, all: u64) -> Ratio {
  Ratio { extreme: Nat.from_u64(extreme), all: Nat.from_u64(all) }
}

// Returns the ratio that a float equals, if it's from 2^-10 to 1. A float has 53 bits, so such a
// one is a whole number over 2^62.
internal fn Ratio.of_float(chance: F64) -> Ratio {
  top = (chance * F64(1 << 62)).to_int() else panic("it's at most 1")
  Ratio.of(u64(top), 1 << 62)
}

// Returns -1, 0 or 1 if the ratio is below, at or above top / bottom.
internal fn Ratio.compare_to(self, top: Nat, bottom: Nat) -> Int {
  @extreme.mul(bottom).compare(@all.mul(top))
}

internal fn Ratio.is_below(self, other: Ratio) -> Bool { @compare_to(other.extreme, other.all) < 0 }

// Returns n times the ratio, or 1 if that's above 1.
internal fn Ratio.times(self, n: Size) -> Ratio {
  extreme = @extreme.mul(Nat.from_u64(u64(n)))
  if extreme.compare(@all) <= 0 { Ratio { extreme, all: @all } } else { Ratio.of(1, 1) }
}

// A half rounds up.
internal fn Ratio.nearest_thousandths(self) -> Int {
  claim @rounds_to(result)

  division = @extreme.mul(Nat.from_u64(2000)).div_rem(@all) else panic("`all` isn't 0")
  halves = division.quotient.to_u64() else panic("a Ratio is at most 1")
  (Int(halves) + 1) / 2
}

// It's 0 if the ratio is too small for a float.
internal fn Ratio.nearest_float(self) -> F64 {
  @extreme.to_integer().divide_to_float(@all.to_integer()) else panic("a Ratio is between 0 and 1")
}

// Returns the least float that isn't below the ratio.
internal fn Ratio.rounded_up(self) -> F64 {
  // A float is a whole number over a power of two, and the least one is 1 over 2^1074.
  power = min(53 + @all.bit_length() - @extreme.bit_length(), 1074)
  division = @extreme.shl(power).div_rem(@all) else panic("`all` isn't 0")
  quotient = division.quotient.to_u64() else panic("it's below 2^54")
  top = Int(quotient) + if division.remainder.is_zero() { 0 } else { 1 }

  // A float has 53 bits, so past 2^53 only the even numbers are floats.
  F64(if top > 1 << 53 { top.round_up(2) } else { top }).ldexp(-power)
}
