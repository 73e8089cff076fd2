// Counts the ways to choose among values that tie.

import big { Nat }
import ./work { Budget, allocation_steps, list_words }

// Dividing a word takes several times as long as multiplying it.
const division_steps = 8

// The parts of Pascal's triangle that have been needed so far. A row holds at most its left half.
// `held` is about how many words they take.
pub type Binomials { rows: Map<Int, List<Nat>> = Map(), held: i128 = 0 }

pub fn Binomials.new() -> Binomials { Binomials {} }

// Returns the number of ways to choose k of n things.
pub fn Binomials.choose(edit self, n: Size, k: Size, edit budget: Budget) -> Nat {
  require k <= n

  column = min(k, n - k)
  edit row = @rows.get_or_insert_by(n, () => [Nat.from_u64(1)])

  // The answer is below both 2^n and n^column.
  words = min(n, column * n.bit_width()) / 64 + 1
  missing = max(column + 1 - row.size, 0)
  budget.spend(i128(missing) * (4 * allocation_steps + division_steps * words) + words)
  @held += i128(missing) * (list_words + words)
  budget.hold(@held)

  for next in row.size..=column {
    product = row[next - 1].mul(Nat.from_u64(u64(n - next + 1)))
    division = product.long_div_rem(Nat.from_u64(u64(next))) else panic("a row starts with 1")
    row.push(division.quotient)
  }

  row[column]
}

// Returns the number of ways to deal `sizes.sum()` things into groups of these sizes.
pub fn Binomials.deal(edit self, sizes: [Int], edit budget: Budget) -> Nat {
  var ways = Nat.from_u64(1), dealt = 0
  for size in sizes {
    dealt += size
    factor = @choose(dealt, size, edit budget)
    budget.spend(2 * allocation_steps + i128(ways.limbs.size) * factor.limbs.size)
    ways = ways.mul(factor)
  }

  ways
}
