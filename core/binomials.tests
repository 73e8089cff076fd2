import ./work { OverLimit }

test "each number is the sum of the two above it, in whatever order they're asked for" {
  var binomials = Binomials(), budget = Budget(1 << 40)
  for n in [1, 2, 7, 67, 68, 131] {
    for k in reverse 1..n {
      left = binomials.choose(n - 1, k - 1, edit budget)
      right = binomials.choose(n - 1, k, edit budget)
      expect binomials.choose(n, k, edit budget) == left.add(right)
    }

    expect binomials.choose(n, 0, edit budget) == Nat.from_u64(1)
    expect binomials.choose(n, n, edit budget) == Nat.from_u64(1)
  }
}

type Short = Int where 0 <= it <= 90

test "any numbers, asked for in any order, are those of adding up the triangle" (
  asked: List<(Short, Short)>,
) {
  var triangle = List<List<i128>>()
  for n in 0..=90 {
    triangle.push(List.filled_by(n + 1, k => if k == 0 or k == n {
      1
    } else {
      triangle[n - 1][k - 1] + triangle[n - 1][k]
    }))
  }

  var binomials = Binomials(), budget = Budget(1 << 40)
  for (a, b) in asked {
    (n, k) = (max(a, b), min(a, b))
    expect binomials.choose(n, k, edit budget).to_integer().to_i128() == triangle[n][k]
  }
}

test "a number deep in a long row takes little memory, and those near it take little work" {
  var binomials = Binomials(), first = Budget(1 << 40), later = Budget(1 << 40)
  middle = binomials.choose(4000, 2000, edit first)
  expect first.most_held < 2 * middle.limbs.size
  expect (1 << 40) - first.left >= 2000 * division_steps * middle.limbs.size

  near = binomials.choose(3990, 1980, edit later)
  expect (1 << 40) - later.left >= 30 * division_steps * near.limbs.size
  expect (1 << 40) - later.left < 60 * division_steps * near.limbs.size

  var fresh = Binomials()
  expect near == fresh.choose(3990, 1980, edit first)
}

test "there are 5.4e28 deals in bridge" {
  var binomials = Binomials(), budget = Budget(1 << 40)
  expect binomials.deal([13, 13, 13, 13], edit budget).decimal() == "53644737765488792839237440000"
}

test "a huge number is refused before any work is done on it" {
  var binomials = Binomials(), budget = Budget(1_000_000_000)
  expect binomials.choose(2_000_000, 1_000_000, edit budget) fails OverLimit { .. }
  expect budget.left == 1_000_000_000
}

test "the memory of all the rows is paid for" {
  var binomials = Binomials(), budget = Budget(1 << 40)
  for (n, k) in [(900, 20), (900, 450), (800, 500), (800, 1), (899, 440)] {
    _ = binomials.choose(n, k, edit budget)
    kept = binomials.rows.values().flat_map(row => row.into_list())
    expect budget.most_held >= kept.sum(entry => entry_words + entry.ways.limbs.size)
  }
}
