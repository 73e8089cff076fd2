// Counts the ways to choose among values that tie.

part proofs/binomials

import big { Nat }
import ./work { Budget, allocation_steps, list_words }

// Dividing a word takes several times as long as multiplying it.
const division_steps = 8

// The memory that an Entry takes, apart from its number's words.
const entry_words = list_words + 2

// One number in Pascal's triangle.
type Entry { n: Size, k: Size, ways: Nat }
  claim @k <= @n and @ways.value() == binomial(@n, @k)

// The parts of Pascal's triangle that have been needed so far. A row holds only the stretch of its
// left half between the columns that were asked for, since all of a long row wouldn't fit in
// memory. `held` is about how many words they take.
pub type Binomials { rows: Map<Int, Deque<Entry>> = Map(), held: i128 = 0 }
  claim every n, row in @rows { is_stretch_of_row(row.items(), n) }

pub fn Binomials.new() -> Binomials { Binomials {} }

// Returns the number of ways to choose k of n things.
pub fn Binomials.choose(edit self, n: Size, k: Size, edit budget: Budget) -> Nat {
  require k <= n
  claim if succeeds { result.value() == binomial(n, k) }

  column = min(k, n - k)
  if not @rows.has(n) {
    @rows[n] = Deque.of([@nearest(n, column).walked_to(n, column, edit budget)])
    @held += entry_words + most_words(n, column)
  }

  edit row = @rows.get(n) else panic("the row was just started")
  missing = (column - closest_in(row, column).k).abs()
  words = most_words(n, max(column, row[0].k))
  budget.spend(i128(missing) * move_steps(words) + most_words(n, column))
  @held += i128(missing) * (entry_words + words)
  budget.hold(@held)

  while row[0].k > column {
    invariant is_stretch_of_row(row.items(), n)

    row.push_front(row[0].toward(n, column))
  }

  while row[row.size - 1].k < column {
    invariant is_stretch_of_row(row.items(), n) and row[0].k <= column

    row.push_back(row[row.size - 1].toward(n, column))
  }

  proof symmetry(n, k)
  row[column - row[0].k].ways
}

// Returns where a new row's first entry is best worked out from: the row's own edge, or the next
// longer row that's known. Rare events need many long rows, each a few moves from the one before.
fn Binomials.nearest(self, n: Size, column: Size) -> Entry {
  claim result.n >= n

  // This tries no more rows than the walk will have moves, so the walk pays for it.
  for longer in n + 1..n + column {
    row = @rows.get(longer) else continue
    entry = closest_in(row, column)
    if entry.moves_to(n, column) < column { return entry }
    break
  }

  Entry { n, k: 0, ways: Nat.from_u64(1) }
}

fn closest_in(row: Deque<Entry>, column: Size) -> read Entry {
  row[(column - row[0].k).clamp(0, row.size - 1)]
}

fn Entry.moves_to(self, n: Size, k: Size) -> Int { (@n - n) + (@k - k).abs() }

// Works out an entry of this row or a shorter one, and keeps none of those on the way.
fn Entry.walked_to(take self, n: Size, k: Size, edit budget: Budget) -> Entry {
  proved require k <= n <= @n
  claim if succeeds { result.n == n and result.k == k }

  budget.spend(i128(@moves_to(n, k)) * move_steps(most_words(@n, max(@k, k))))
  var entry = self
  while entry.moves_to(n, k) > 0 { entry = entry.toward(n, k) }

  entry
}

// Makes one move toward another entry: along this row to its column, and then to a shorter row.
fn Entry.toward(self, n: Size, k: Size) -> Entry {
  proved require k <= n <= @n, n != @n or k != @k
  claim result.k == @k + (k - @k).sign() and result.n == if k == @k { @n - 1 } else { @n }

  if k > @k {
    // Along a row, each number is (n - k + 1) / k times the one before.
    proof along_row(@n, @k + 1)
    @neighbor(@n, @k + 1, @n - @k, @k + 1)
  } else if k < @k {
    // A move left undoes a move right.
    proof along_row(@n, @k)
    @neighbor(@n, @k - 1, @k, @n - @k + 1)
  } else {
    // Of the ways to choose k of n things, (n - k) / n leave out the last.
    proof along_column(@n, @k)
    @neighbor(@n - 1, @k, @n - @k, @n)
  }
}

// Returns the entry at n and k, which is this one multiplied by `times` and divided by `over`.
fn Entry.neighbor(self, n: Size, k: Size, times: Size, over: Size) -> Entry {
  proved require k <= n, over > 0, binomial(n, k) * over == binomial(@n, @k) * times
  claim result.n == n and result.k == k

  // The division leaves no remainder.
  proof big.division_is_unique(binomial(@n, @k) * times, over, binomial(n, k), 0)
  product = @ways.mul(Nat.from_u64(u64(times)))
  division = product.long_div_rem(Nat.from_u64(u64(over))) else panic("no move divides by 0")
  Entry { n, k, ways: division.quotient }
}

// A binomial is below both 2^n and n^k.
fn most_words(n: Size, k: Size) -> Int { min(n, k * n.bit_width()) / 64 + 1 }

fn move_steps(words: Int) -> Int { 4 * allocation_steps + division_steps * words }

// Returns the number of ways to deal `sizes.sum()` things into groups of these sizes.
pub fn Binomials.deal(edit self, sizes: [Int], edit budget: Budget) -> Nat {
  claim if succeeds { result.value() == multinomial(sizes) }

  var ways = Nat.from_u64(1), dealt = 0
  for done, size in sizes {
    invariant dealt == sizes[..done].sum() and ways.value() == multinomial(sizes[..done])

    dealt += size
    factor = @choose(dealt, size, edit budget)
    budget.spend(2 * allocation_steps + i128(ways.limbs.size) * factor.limbs.size)
    ways = ways.mul(factor)
  }

  ways
}
