// Holm's correction, which allows for the extra chances that several tests give to luck.

part proofs/holm

import ./p_value { PValue }
import ./proofs/fractions { Fraction }

// Returns each p-value adjusted, in its place. One approximate p-value can move all the others, so
// it makes every result approximate.
pub fn adjust(p_values: [PValue]) -> List<PValue> {
  claim is_adjustment(result, p_values)
  claim result.size == p_values.size
    and every i, own in p_values { is_within_bounds(result[i], own) }

  if p_values.all(p => p.is_exact()) { return step_down(p_values) }
  step_down(p_values.map(p => PValue.approximate(rounded_up(p))))
}

// Says whether a p-value is from 0 to 1, which a NaN isn't. A Ratio always is.
pub fn is_valid(p: PValue) -> Bool {
  match p {
    :exact(_) => true
    :approximate(chance) => 0.0 <= chance <= 1.0
  }
}

// Multiplies the smallest of m p-values by m, the next by m - 1 and so on, and gives each the
// largest product so far. They must be all exact or all approximate.
fn step_down(p_values: [PValue]) -> List<PValue> {
  require p_values.all(p => is_valid(p))
  spec is_exact = p_values.all(p => p is :exact(_))
  spec all = p_values.map(p => fraction(p))
  proved require is_exact or p_values.all(p => p is :approximate(_))
  claim is_adjustment(result, p_values)
  claim result.size == p_values.size
    and every i, own in p_values { is_within_bounds(result[i], own) }

  order = rising_order(p_values)
  var adjusted = copy p_values
  for place, origin in order {
    invariant every p in adjusted { (p is :exact(_)) == is_exact }
    invariant every done in 0..place {
      is_within_bounds(adjusted[order[done]], p_values[order[done]])
    }

    invariant if is_exact and can_compare(p_values) {
      every done in 0..place {
        is_figure(fraction(adjusted[order[done]]), all[order[done]], all)
      }
    }

    product = times(p_values[origin], p_values.size - place)
    is_largest = place == 0 or is_below(adjusted[order[place - 1]], product)
    largest = if is_largest { product } else { adjusted[order[place - 1]] }
    prove is_within_bounds(largest, p_values[origin])

    prove if is_exact and can_compare(p_values) {
      is_figure(fraction(largest), all[origin], all)
    } by {
      next_figure(
        all,
        order,
        place,
        fraction(adjusted[order[max(place - 1, 0)]]),
        fraction(largest),
      )
    }

    adjusted[origin] = largest
  }

  adjusted
}

// Lists the p-values' positions, from the smallest one's up.
fn rising_order(p_values: [PValue]) -> List<Int> {
  claim is_permutation(result, range_list(0, p_values.size))
  claim if p_values.all(p => p is :exact(_)) and can_compare(p_values) {
    is_rising(p_values.map(p => fraction(p)), result)
  }

  var order = List.filled_by(p_values.size, origin => origin)
  prove order == range_list(0, p_values.size)
  prove if p_values.all(p => p is :exact(_)) and can_compare(p_values) {
    is_strict_weak_order(order, (i, j) => is_below(p_values[i], p_values[j]))
  } by {
    all_transitive(p_values)
  }

  order.sort_with((i, j) => is_below(p_values[i], p_values[j]))
  order
}

fn is_below(a: PValue, b: PValue) -> Bool {
  claim if a is :exact(_) and b is :exact(_) { result == not fraction(b).is_at_most(fraction(a)) }
  claim if a is :approximate(x) and b is :approximate(y) { result == (x < y) }

  if a is :exact(x) and b is :exact(y) { return x.is_below(y) }
  a.value() < b.value()
}

// Returns n times a p-value, or 1 if that's above 1.
fn times(p: PValue, n: Size) -> PValue {
  require n > 0
  claim (result is :exact(_)) == (p is :exact(_))
  claim if p is :exact(_) { fraction(result) == fraction(p).times(n) }
  claim if is_valid(p) { is_within_bounds(result, p) }

  match p {
    :exact(ratio) => :exact(ratio.times(n))
    :approximate(chance) => :approximate(min(chance * F64(n), 1.0))
  }
}

// Returns the least float that isn't below a p-value. The nearest one may be, or may even be 0, and
// then so could the adjusted value.
fn rounded_up(p: PValue) -> F64 {
  match p {
    :exact(ratio) => ratio.rounded_up()
    :approximate(chance) => chance
  }
}
