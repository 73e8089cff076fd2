import ./work { OverLimit }

test "each number is the sum of the two above it, in whatever order they're asked for" {
  var binomials = Binomials(), budget = Budget(1 << 40)
  for n in [1, 2, 7, 67, 68, 131] {
    for k in reverse 1..n {
      left = binomials.choose(n - 1, k - 1, edit budget)
      right = binomials.choose(n - 1, k, edit budget)
      expect binomials.choose(n, k, edit budget) == left.add(right)
    }

    expect binomials.choose(n, 0, edit budget) == Nat.from_u64(1)
    expect binomials.choose(n, n, edit budget) == Nat.from_u64(1)
  }
}

test "there are 5.4e28 deals in bridge" {
  var binomials = Binomials(), budget = Budget(1 << 40)
  expect binomials.deal([13, 13, 13, 13], edit budget).decimal() == "53644737765488792839237440000"
}

test "a huge number is refused before any work is done on it" {
  var binomials = Binomials(), budget = Budget(1_000_000_000)
  expect binomials.choose(2_000_000, 1_000_000, edit budget) fails OverLimit { .. }
  expect budget.left == 1_000_000_000
}

test "the memory of all the rows is paid for" {
  var binomials = Binomials(), budget = Budget(1 << 40)
  for (n, k) in [(900, 20), (900, 450), (800, 500)] {
    _ = binomials.choose(n, k, edit budget)
    kept = binomials.rows.values().sum(row => row.sum(ways => list_words + ways.limbs.size))
    expect budget.most_held >= kept
  }
}
