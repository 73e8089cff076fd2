// Counts the ways to choose among values that tie.

import big { Nat }
import ./work { Budget, allocation_steps, list_words }

// Dividing a word takes several times as long as multiplying it.
const division_steps = 8

// The parts of Pascal's triangle that have been needed so far. A row holds at most its left half.
// `held` is about how many words they take.
pub type Binomials { rows: Map<Int, List<Nat>> = Map(), held: i128 = 0 }
  claim every n, row in @rows { is_start_of_row(row, n) }

// The number of ways to choose k of n things, which either leave out the last thing or take it.
pub spec fn binomial(n: Int, k: Int) -> Int {
  claim result >= 0
  claim if k < 0 or k > max(n, 0) { result == 0 }
  claim if k == 0 { result == 1 }

  if n <= 0 {
    return if k == 0 { 1 } else { 0 }
  }

  binomial(n - 1, k) + binomial(n - 1, k - 1)
}

// The number of ways to deal things into groups of these sizes, by choosing the last group first.
pub spec fn multinomial(sizes: [Int]) -> Int {
  last = sizes.last() else return 1
  multinomial(sizes[..sizes.size - 1]) * binomial(sizes.sum(), last)
}

spec fn is_start_of_row(row: [Nat], n: Int) -> Bool {
  row.size > 0 and every k, ways in row { ways.value() == binomial(n, k) }
}

pub fn Binomials.new() -> Binomials { Binomials {} }

// Returns the number of ways to choose k of n things.
pub fn Binomials.choose(edit self, n: Size, k: Size, edit budget: Budget) -> Nat {
  require k <= n
  claim if succeeds { result.value() == binomial(n, k) }

  column = min(k, n - k)
  edit row = @rows.get_or_insert_by(n, () => [Nat.from_u64(1)])

  // The answer is below both 2^n and n^column.
  words = min(n, column * n.bit_width()) / 64 + 1
  missing = max(column + 1 - row.size, 0)
  budget.spend(i128(missing) * (4 * allocation_steps + division_steps * words) + words)
  @held += i128(missing) * (list_words + words)
  budget.hold(@held)

  for next in row.size..=column {
    invariant row.size == next and is_start_of_row(row, n)

    proof along_row(n, next)
    proof big.division_is_unique(binomial(n, next - 1) * (n - next + 1), next, binomial(n, next), 0)
    product = row[next - 1].mul(Nat.from_u64(u64(n - next + 1)))
    division = product.long_div_rem(Nat.from_u64(u64(next))) else panic("a row starts with 1")
    row.push(division.quotient)
  }

  proof symmetry(n, k)
  row[column]
}

// Returns the number of ways to deal `sizes.sum()` things into groups of these sizes.
pub fn Binomials.deal(edit self, sizes: [Int], edit budget: Budget) -> Nat {
  claim if succeeds { result.value() == multinomial(sizes) }

  var ways = Nat.from_u64(1), dealt = 0
  for done, size in sizes {
    invariant dealt == sizes[..done].sum() and ways.value() == multinomial(sizes[..done])

    dealt += size
    factor = @choose(dealt, size, edit budget)
    budget.spend(2 * allocation_steps + i128(ways.limbs.size) * factor.limbs.size)
    ways = ways.mul(factor)
  }

  ways
}

proof fn along_row(n: Int, k: Int) {
  require n >= 0
  claim binomial(n, k) * k == binomial(n, k - 1) * (n - k + 1)

  if n > 0 {
    along_row(n - 1, k)
    along_row(n - 1, k - 1)
  }
}

pub proof fn symmetry(n: Int, k: Int) {
  require n >= 0
  claim binomial(n, k) == binomial(n, n - k)

  if n > 0 {
    symmetry(n - 1, k)
    symmetry(n - 1, k - 1)
  }
}
