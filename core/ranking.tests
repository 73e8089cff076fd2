fn int_ranks(values: [Int]) -> List<Int> { ranks(values, (a, b) => a <= b) }

expect int_ranks([]) == []
expect int_ranks([30, 20, 10, 20]) == [8, 5, 2, 5]
expect int_ranks([7, 7, 7]) == [4, 4, 4]

expect ties_of([8, 5, 2, 5])
  == [Tie { rank: 2, size: 1 }, Tie { rank: 5, size: 2 }, Tie { rank: 8, size: 1 }]

test "a rank is the average of the places that its value could take" (values: List<u8>) {
  found = ranks(values, (a, b) => a / 16 <= b / 16)
  for i, value in values {
    first_place = values.count(other => other / 16 < value / 16) + 1
    last_place = values.count(other => other / 16 <= value / 16)
    expect found[i] == first_place + last_place
  }
}

// A few values have every pair checked, which would hide a gap in the checks that larger samples
// rely on. So the tests below try both.
fn ranks_either_way<T>(values: [T], at_most: fn(T, T) -> Bool) -> List<Int> {
  if each(true, false) { ranks(values, at_most) } else { ranks_by_sorting(values, at_most) }
}

test "a NaN is refused wherever it stands" {
  var values: List<F64> = [1.0, 2.0, 3.0]
  values.insert(each(0..4), F64.nan())
  expect ranks_either_way(values, (a, b) => a <= b) fails NotAnOrder {}
}

test "a strict comparison is refused" {
  expect ranks_either_way([1, 2], (a, b) => a < b) fails NotAnOrder {}
}

test "a tolerance that chains unequal values together is refused" {
  expect ranks_either_way([1, 2, 3], (a, b) => a <= b + 1) fails NotAnOrder {}
}

test "a partial order is refused" {
  expect ranks_either_way([0b01, 0b10], (a, b) => (a & b) == a) fails NotAnOrder {}
}

type Level = Int where 0 <= it <= 9
type Levels = List<Level> where it.size <= 7
type Tolerance = Int where 0 <= it <= 3

test "under a tolerance, ranks follow the values or are refused" (values: Levels, near: Tolerance) {
  found = ranks_either_way(values, (a, b) => a <= b + near) catch _ {
    // It's only refused if some value is close to two others that aren't close to each other.
    expect values.any(middle => values.any(low => values.any(high => {
      middle - low <= near and high - middle <= near and high - low > near
    })))

    return
  }

  for i, a in values {
    for j, b in values {
      if a <= b { expect found[i] <= found[j] }
      if a - b > 2 * near { expect found[i] > found[j] }
    }
  }
}

test "a NaN that ties with everything can't hide among unequal numbers" (drawn: Levels, place: u8) {
  var values = drawn.map(level => F64(level))
  if values.all(value => value == values[0]) { return }

  values.insert(Int(place) % (values.size + 1), F64.nan())
  expect ranks_either_way(values, (a, b) => not (a > b)) fails NotAnOrder {}
}

test "a tie is refused if any of its values is above or below either of its ends" {
  end = each(0, 4)
  other = each(1..4)
  denied = each((end, other), (other, end))
  expect ranks_of_sorted([0, 1, 2, 3, 4], (a, b) => (a, b) != denied) fails NotAnOrder {}
}

test "above 200 values, not every pair is compared" {
  var calls = 0
  _ = ranks(List.filled_by(201, i => i), (a, b) => {
    calls += 1
    a <= b
  })

  expect calls < 201 * 20
}
