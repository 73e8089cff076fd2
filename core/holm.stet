// Holm's correction, which allows for the extra chances that several tests give to luck.

import big { Integer, Nat }
import ./p_value { PValue, Ratio }

// Returns each p-value adjusted, in its place. One approximate p-value can move all the others, so
// it makes every result approximate.
pub fn adjust(p_values: [PValue]) -> List<PValue> {
  if p_values.all(p => p.is_exact()) { return step_down(p_values) }
  step_down(p_values.map(p => PValue.approximate(rounded_up(p))))
}

// Says whether a p-value is from 0 to 1, which a NaN isn't. A Ratio always is.
pub fn is_valid(p: PValue) -> Bool {
  match p {
    :exact(_) => true
    :approximate(chance) => 0.0 <= chance <= 1.0
  }
}

// Multiplies the smallest of m p-values by m, the next by m - 1 and so on, and gives each the
// largest product so far. They must be all exact or all approximate.
fn step_down(p_values: [PValue]) -> List<PValue> {
  require p_values.all(p => is_valid(p))

  order = rising_order(p_values)
  var adjusted = copy p_values
  for place, origin in order {
    product = times(p_values[origin], p_values.size - place)
    is_largest = place == 0 or is_below(adjusted[order[place - 1]], product)
    adjusted[origin] = if is_largest { product } else { adjusted[order[place - 1]] }
  }

  adjusted
}

// Lists the p-values' positions, from the smallest one's up.
fn rising_order(p_values: [PValue]) -> List<Int> {
  var order = List.filled_by(p_values.size, origin => origin)
  order.sort_with((i, j) => is_below(p_values[i], p_values[j]))
  order
}

fn is_below(a: PValue, b: PValue) -> Bool {
  if a is :exact(x) and b is :exact(y) {
    return x.extreme.mul(y.all).compare(y.extreme.mul(x.all)) < 0
  }

  a.value() < b.value()
}

// Returns n times a p-value, or 1 if that's above 1.
fn times(p: PValue, n: Size) -> PValue {
  require n > 0

  match p {
    :exact(ratio) => {
      extreme = ratio.extreme.mul(Nat.from_u64(u64(n)))
      if extreme.compare(ratio.all) <= 0 { return :exact(Ratio { extreme, all: ratio.all }) }
      :exact(Ratio { extreme: Nat.from_u64(1), all: Nat.from_u64(1) })
    }
    :approximate(chance) => :approximate(min(chance * F64(n), 1.0))
  }
}

// Returns the least float that isn't below a p-value. The nearest one may be, or may even be 0, and
// then so could the adjusted value.
fn rounded_up(p: PValue) -> F64 {
  nearest = p.value()
  :exact(ratio) = p else return nearest

  // A float has 53 bits, so this one is `digits` over 2^(53 - exponent).
  (fraction, exponent) = nearest.frexp()
  digits = Integer.from_float(fraction.ldexp(53)) else panic("a p-value is finite")
  is_low = digits.magnitude.mul(ratio.all).compare(ratio.extreme.shl(53 - exponent)) < 0
  if is_low { nearest.nextafter(1.0) } else { nearest }
}
