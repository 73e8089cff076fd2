fn int_ranks(values: [Int]) -> List<Int> { ranks(values, (a, b) => a <= b) }

expect int_ranks([]) == []
expect int_ranks([30, 20, 10, 20]) == [8, 5, 2, 5]
expect int_ranks([7, 7, 7]) == [4, 4, 4]

expect ties_of([8, 5, 2, 5])
  == [Tie { rank: 2, size: 1 }, Tie { rank: 5, size: 2 }, Tie { rank: 8, size: 1 }]

test "a rank is the average of the places that its value could take" (values: List<u8>) {
  found = ranks(values, (a, b) => a / 16 <= b / 16)
  for i, value in values {
    first_place = values.count(other => other / 16 < value / 16) + 1
    last_place = values.count(other => other / 16 <= value / 16)
    expect found[i] == first_place + last_place
  }
}

test "a NaN is refused wherever it stands" {
  var values: List<F64> = [1.0, 2.0, 3.0]
  values.insert(each(0..4), F64.nan())
  expect ranks(values, (a, b) => a <= b) fails NotAnOrder {}
}

test "a strict comparison is refused" { expect ranks([1, 2], (a, b) => a < b) fails NotAnOrder {} }

test "a tolerance that chains unequal values together is refused" {
  expect ranks([1, 2, 3], (a, b) => a <= b + 1) fails NotAnOrder {}
}

test "a partial order is refused" {
  expect ranks([0b01, 0b10], (a, b) => (a & b) == a) fails NotAnOrder {}
}
