// What binomials and multinomials are, and how neighbors in Pascal's triangle are related.

part of binomials

// The number of ways to choose k of n things, which either leave out the last thing or take it.
pub spec fn binomial(n: Int, k: Int) -> Int {
  claim result >= 0
  claim if k < 0 or k > max(n, 0) { result == 0 }
  claim if k == 0 { result == 1 }

  if n <= 0 {
    return if k == 0 { 1 } else { 0 }
  }

  binomial(n - 1, k) + binomial(n - 1, k - 1)
}

// The number of ways to deal things into groups of these sizes, by choosing the last group first.
pub spec fn multinomial(sizes: [Int]) -> Int {
  last = sizes.last() else return 1
  multinomial(sizes[..sizes.size - 1]) * binomial(sizes.sum(), last)
}

spec fn is_stretch_of_row(row: [Entry], n: Int) -> Bool {
  row.size > 0 and every i, entry in row { entry.n == n and entry.k == row[0].k + i }
}

proof fn along_row(n: Int, k: Int) {
  require n >= 0
  claim binomial(n, k) * k == binomial(n, k - 1) * (n - k + 1)

  if n > 0 {
    along_row(n - 1, k)
    along_row(n - 1, k - 1)
  }
}

proof fn along_column(n: Int, k: Int) {
  require n > 0
  claim binomial(n - 1, k) * n == binomial(n, k) * (n - k)

  // This number is the sum of two neighbors in the row above, whose ratio is known.
  along_row(n - 1, k)
}

pub proof fn symmetry(n: Int, k: Int) {
  require n >= 0
  claim binomial(n, k) == binomial(n, n - k)

  if n > 0 {
    symmetry(n - 1, k)
    symmetry(n - 1, k - 1)
  }
}
