// Holm's correction, which allows for the extra chances that several tests give to luck.

import big { Integer, Nat }
import ./p_value { PValue, Ratio }

// Returns each p-value adjusted, in its place. One approximate p-value can move all the others, so
// it makes every result approximate.
pub fn adjust(p_values: [PValue]) -> List<PValue> {
  require p_values.all(p => is_valid(p))

  if p_values.all(p => p.is_exact()) {
    ratios = p_values.map(p => ratio_of(p))
    step_down(ratios, is_below, times).map(ratio => PValue.exact(ratio))
  } else {
    chances = p_values.map(p => rounded_up(p))
    step_down(chances, (a, b) => a < b, (chance, n) => min(chance * F64(n), 1.0))
      .map(chance => PValue.approximate(chance))
  }
}

// Says whether a p-value is from 0 to 1, which a NaN isn't. A Ratio always is.
pub fn is_valid(p: PValue) -> Bool {
  match p {
    :exact(_) => true
    :approximate(chance) => 0.0 <= chance <= 1.0
  }
}

// Multiplies the smallest of m values by m, the next by m - 1 and so on, and gives each the largest
// product so far. `product` stops at 1.
fn step_down<T: Copy>(values: [T], before: fn(T, T) -> Bool, product: fn(T, Size) -> T) -> List<T> {
  var order = List.filled_by(values.size, origin => origin)
  order.sort_with((a, b) => before(values[a], values[b]))

  var adjusted = copy values
  for place, origin in order {
    adjusted[origin] = product(values[origin], values.size - place)
    if place > 0 and not before(adjusted[order[place - 1]], adjusted[origin]) {
      adjusted[origin] = adjusted[order[place - 1]]
    }
  }

  adjusted
}

fn ratio_of(p: PValue) -> Ratio {
  :exact(ratio) = p else panic("every p-value is exact")
  ratio
}

fn is_below(a: Ratio, b: Ratio) -> Bool { a.extreme.mul(b.all).compare(b.extreme.mul(a.all)) < 0 }

// Returns n times a ratio, or 1 if that's above 1.
fn times(ratio: Ratio, n: Size) -> Ratio {
  require n > 0

  extreme = ratio.extreme.mul(Nat.from_u64(u64(n)))
  if extreme.compare(ratio.all) > 0 {
    return Ratio { extreme: Nat.from_u64(1), all: Nat.from_u64(1) }
  }

  Ratio { extreme, all: ratio.all }
}

// Returns the least float that isn't below a p-value. The nearest one may be, or may even be 0, and
// then so could the adjusted value.
fn rounded_up(p: PValue) -> F64 {
  nearest = p.value()
  :exact(ratio) = p else return nearest

  // A float has 53 bits, so this one is `digits` over 2^(53 - exponent).
  (fraction, exponent) = nearest.frexp()
  digits = Integer.from_float(fraction.ldexp(53)) else panic("a p-value is finite")
  is_low = digits.magnitude.mul(ratio.all).compare(ratio.extreme.shl(53 - exponent)) < 0
  if is_low { nearest.nextafter(1.0) } else { nearest }
}
