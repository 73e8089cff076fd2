import big { Integer }

test "ratios compare by value, whatever their terms" {
  expect Ratio.of(2, 70).compare_to(Nat.from_u64(1), Nat.from_u64(35)) == 0
  expect Ratio.of(1, 3).is_below(Ratio.of(2, 5))
  expect not Ratio.of(1, 2).is_below(Ratio.of(2, 5))
  expect not Ratio.of(1, 2).is_below(Ratio.of(2, 4))
}

// This takes the float apart, which `rounded_up` never does.
fn is_above_float(ratio: Ratio, chance: F64) -> Bool {
  (mantissa, exponent) = chance.frexp()
  digits = Integer.from_float(mantissa.ldexp(53)) else panic("it's finite")
  digits.magnitude.mul(ratio.all).compare(ratio.extreme.shl(53 - exponent)) < 0
}

fn rounds_up_right(ratio: Ratio) -> Bool {
  found = ratio.rounded_up()
  not is_above_float(ratio, found) and is_above_float(ratio, found.nextafter(0.0))
}

test "rounding up gives the least float that isn't below, at every size" (a: u64, b: u64) {
  (extreme, all) = (Nat.from_u64(max(min(a, b), 1)), Nat.from_u64(max(max(a, b), 1)))
  for power in 0..1140 {
    expect rounds_up_right(Ratio { extreme, all: all.shl(power) })
  }
}

test "so it does beside a power of two, where the gap between floats doubles" {
  for extreme in (1 << 56) - 40..=(1 << 56) + 40 {
    for power in [57, 58, 1076, 1077, 1078, 1079, 1080, 1130, 1131] {
      all = Nat.from_u64(1).shl(power)
      expect rounds_up_right(Ratio { extreme: Nat.from_u64(u64(extreme)), all })
    }
  }
}
