import big { Nat }
import ranktests { PValue, adjust }
import ./model
import ./p_values { approximates, exact, of_counts, reduced }

test "exact p-values are adjusted exactly, each in its place" {
  found = adjust([exact(1, 25), exact(1, 100), exact(3, 100), exact(1, 200)])
  expect found.map(reduced) == ["3/50", "3/100", "3/50", "1/50"]
}

fn with_third(chance: F64) -> List<PValue> {
  [exact(1, 25), exact(1, 100), :approximate(chance), exact(1, 200)]
}

test "one approximate p-value makes every result approximate" {
  found = adjust(with_third(0.03))
  expect found.size == 4
  for i, expected in [0.06, 0.03, 0.06, 0.02] { expect approximates(found[i], expected) }
}

test "the first p-value that isn't from 0 to 1 is refused" {
  bad = each(1.5, F64.nan(), -5e-324, 1.0 + F64.epsilon(), F64.infinity(), -F64.infinity())
  expect adjust(with_third(bad)) fails :not_a_p_value(2)
  expect adjust(with_third(bad) + [:approximate(2.0)]) fails :not_a_p_value(2)
  expect adjust([:approximate(bad)]) fails :not_a_p_value(0)
}

test "0 and 1 are p-values" {
  expect adjust([:approximate(1.0), :approximate(0.0), :approximate(-0.0)])
    == [:approximate(1.0), :approximate(0.0), :approximate(0.0)]
}

test "no p-values give no results" { expect adjust([]).is_empty() }

// Each of these ratios is a whole number of 360ths, and many are equal but for their terms.
const wholes = [4, 6, 12, 90, 120, 360]

data Drawn { extreme: Int, whole: Int } where 1 <= extreme <= 4 and 0 <= whole < 6

fn Drawn.p_value(self) -> PValue { exact(@extreme, wholes[@whole]) }
fn Drawn.parts(self) -> Int { @extreme * 360 / wholes[@whole] }

test "exact results are Holm's figures" (drawn: List<Drawn>) {
  expect adjust(drawn.map(p => p.p_value())).map(reduced)
    == model.holm(drawn.map(p => p.parts()), 360).map(parts => reduced(exact(parts, 360)))
}

test "so are approximate ones, and none is below its own or above 1" (
  first: Drawn,
  rest: List<(Drawn, Bool)>,
) {
  drawn = rest + [(first, false)]
  given = drawn.map(((p, is_exact)) => if is_exact {
    p.p_value()
  } else {
    PValue.approximate(p.p_value().value())
  })

  found = adjust(given)
  expect found.size == given.size
  for i, parts in model.holm(drawn.map(((p, _)) => p.parts()), 360) {
    expect approximates(found[i], F64(parts) / 360.0)
    expect given[i].value() <= found[i].value() <= 1.0
    for j, other in given {
      if other.value() == given[i].value() { expect found[j] == found[i] }
    }
  }
}

fn over_two_to_the(power: Size, extreme: Nat) -> PValue {
  of_counts(extreme, Nat.from_u64(1).shl(power))
}

test "p-values that no float could tell apart are put in order" {
  power = each(210, 5000)
  low = Nat.from_u64(1).shl(200)
  high = low.add(Nat.from_u64(1))
  given = [over_two_to_the(power, high), over_two_to_the(power, low)]
  twice_low = reduced(over_two_to_the(power - 1, low))
  expect adjust(given).map(reduced) == [twice_low, twice_low]
  expect adjust(given.reversed()).map(reduced) == [twice_low, twice_low]
}

test "products that no float could tell apart are too" {
  low = Nat.from_u64(1).shl(200)
  high = low.shl(1).add(Nat.from_u64(1))
  expect adjust([over_two_to_the(210, high), over_two_to_the(210, low)]).map(reduced)
    == [reduced(over_two_to_the(210, high)), "1/512"]
}

fn beside_an_approximate_zero(p: PValue) -> F64 { adjust([p, :approximate(0.0)])[0].value() }

// The nearest float to 1/3 is below it, and the nearest to 1/10 is above it.
test "rounding never takes a result below its own exact p-value" {
  expect beside_an_approximate_zero(exact(1, 3)) == (1.0 / 3.0).nextafter(1.0)
  expect beside_an_approximate_zero(exact(1, 10)) == 0.1
  expect beside_an_approximate_zero(exact(3, 6)) == 0.5
  expect beside_an_approximate_zero(exact(7, 7)) == 1.0
  expect beside_an_approximate_zero(exact((1 << 60) - 1, 1 << 60)) == 1.0
  expect beside_an_approximate_zero(over_two_to_the(5000, Nat.from_u64(1))) == 5e-324
  expect beside_an_approximate_zero(over_two_to_the(1074, Nat.from_u64(1))) == 5e-324
  expect beside_an_approximate_zero(over_two_to_the(1076, Nat.from_u64(5))) == 1e-323
}
