import big { Nat }

fn padded(count: [u64], size: Size) -> List<u64> { Nat.from_limbs(count).low_limbs(size) }

test "sums and products agree with big.Nat" (start: List<u64>, a: List<u64>, b: List<u64>) {
  var sum = padded(start, start.size + a.size + b.size + 1)
  add(edit sum, a)
  expected = Nat.from_limbs(start).add(Nat.from_limbs(a))
  expect Nat.from_limbs(sum) == expected

  add_product(edit sum, a, b)
  expect Nat.from_limbs(sum) == expected.add(Nat.from_limbs(a).mul(Nat.from_limbs(b)))
}

test "a carry runs through every full word" {
  full = u64.max_value()
  var sum: List<u64> = [full, full, full, 0]
  add(edit sum, [1, 0])
  expect sum == [0, 0, 0, 1]

  sum = [full, full, 0, 0]
  add_product(edit sum, [full, full], [full, full])
  expect sum == [0, 0, full, full]
}

test "a product needs room for its value, and not for its factors' zeros" {
  var sum: List<u64> = [1]
  add_product(edit sum, [6, 0, 0], [7, 0])
  expect sum == [43]
}
