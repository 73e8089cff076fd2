// Compares 100 samples of 10 values, and adjusts over 100,000 p-values from such samples. Each
// should take a few seconds at most. The times are printed and not checked, since they depend on
// the machine.
import random
import ranktests { PValue }
import /tests/samples { at_most }
import /tests/script_checks { Surprise }

// Each sample tends to be higher than the one before, so that not every result is 1.
fn p_values_of_pairs(edit rng: random.Rng, levels: Int) -> List<PValue> {
  samples = List.filled_by(100, i => List.filled_by(10, _ => rng.below(levels) + i * levels / 80))
  start = Clock.monotonic()
  found = ranktests.pairwise(samples, at_most)
  Console.print("100 samples on {levels} levels: {Clock.monotonic() - start}")
  if found.size != 4950 or not found.all(pair => pair.adjusted.is_exact()) {
    fail Surprise { what: "100 samples on {levels} levels" }
  }

  found.map(pair => pair.p_value)
}

// Holm's method in plain floats, which is close enough to check the exact results by.
fn check_adjusted(p_values: [PValue], is_exact: Bool) {
  start = Clock.monotonic()
  adjusted = ranktests.adjust(p_values)
  Console.print("{p_values.size} p-values: {Clock.monotonic() - start}")

  var largest = 0.0
  order = List.filled_by(p_values.size, i => (p_values[i].value(), i)).sorted_by(entry => entry.0)
  for place, (chance, i) in order {
    largest = max(largest, min(chance * F64(order.size - place), 1.0))
    if adjusted[i].is_exact() != is_exact
        or (adjusted[i].value() - largest).abs() > 1e-14 * largest {
      fail Surprise { what: "{p_values[i]} was adjusted to {adjusted[i]}, and not {largest}" }
    }
  }
}

fn main() {
  var rng = random.new(1), p_values = List<PValue>()
  for levels in [2, 5, 20, 50, 200, 1000, 1 << 40] {
    found = p_values_of_pairs(edit rng, levels)
    check_adjusted(found, true)
    for _ in 0..3 { p_values.extend(found) }
  }

  rng.shuffle(edit p_values)
  check_adjusted(p_values, true)
  p_values.push(:approximate(1e-9))
  check_adjusted(p_values, false)
}
