import ./work { OverLimit }

// Returns the count, and the steps that it took.
fn metered(blocks: [Block], span: Span, limit: Size = 1 << 40) -> (Nat, Int) {
  var binomials = Binomials(), budget = Budget(limit)
  found = count(blocks, span, blocks.sum(block => block.size) + 1, edit binomials, edit budget)
  (found, limit - budget.left)
}

// The textbook program, which takes one item at a time and has a big.Nat for every total.
fn plain_count(blocks: [Block], span: Span) -> Nat {
  var counts = List.filled(Int(max(span.highest, 0)) + 1, Nat.zero())
  counts[0] = Nat.from_u64(1)
  for block in blocks {
    for _ in 0..block.size {
      for total in reverse block.score..counts.size {
        counts[total] = counts[total].add(counts[total - block.score])
      }
    }
  }

  var sum = Nat.zero()
  for total in span.lowest..=span.highest { sum = sum.add(counts[total]) }
  sum
}

type Score = Int where 1 <= it <= 12
type Few = Int where 1 <= it <= 6
type Drawn = List<(Score, Few)> where it.size <= 10

fn blocks_of(drawn: Drawn) -> List<Block> { drawn.map(((score, size)) => Block { score, size }) }

test "it agrees with the textbook program" (drawn: Drawn, lowest: u8, highest: u8) {
  span = Span { lowest, highest }
  expect metered(blocks_of(drawn), span).0 == plain_count(blocks_of(drawn), span)
}

test "it agrees when counts grow to several words" {
  sizes: List<Int> = each(List.filled(280, 1), [150, 1, 70, 2, 1, 64, 63], List.filled(50, 6))
  blocks = List.filled_by(sizes.size, i => Block { score: i % 3 + 1, size: sizes[i] })
  span = Span { lowest: 250, highest: 310 }
  found = metered(blocks, span).0
  expect found == plain_count(blocks, span)
  expect found.limbs.size >= 5
}

test "it agrees when a subset needs most of one large block" (
  drawn: Drawn,
  score: Score,
  lowest: u8,
  width: u8,
) {
  blocks = blocks_of(drawn) + [Block { score, size: 70 }]
  span = Span { lowest: 4 * Int(lowest), highest: 4 * Int(lowest) + width }
  expect metered(blocks, span).0 == plain_count(blocks, span)
}

test "it gives up only if the work doesn't fit" (drawn: Drawn, highest: u8) {
  blocks = blocks_of(drawn)
  span = Span { lowest: 0, highest }
  (found, steps) = metered(blocks, span)
  expect metered(blocks, span, steps).0 == found
  expect metered(blocks, span, steps - 1) fails OverLimit { .. }
}

test "a hopeless count gives up long before its budget is spent" {
  var binomials = Binomials(), budget = Budget(100_000_000)
  blocks = List.filled_by(20_000, i => Block { score: i + 1, size: 1 })
  span = Span { lowest: 0, highest: 100_000_000 }
  expect count(blocks, span, 20_001, edit binomials, edit budget) fails OverLimit { .. }
  expect budget.left > 99_000_000
}
