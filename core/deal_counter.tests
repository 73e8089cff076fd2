import ./ranking
import ./work { OverLimit }

type Few = Int where 1 <= it <= 3
type Sizes = List<Few> where 1 <= it.size <= 4

// Ranks `size` values that tie in runs of `run`.
fn ties_in_runs(size: Size, run: Int) -> List<Tie> {
  ranking.ties_of(ranking.ranks(List.filled_by(size, i => i / run), (a, b) => a <= b))
}

// Only the proofs read a bar.
fn any_bar() -> ProofOnly<Bar> { proof_only(Bar { multiple: 0, threshold: 0 }) }

// Returns the tally, and the steps that it took.
fn metered(
  sizes: [Int],
  run: Int,
  accepts: fn([Hand]) -> Bool,
  limit: Size = 1 << 40,
) -> (Tally, Int) {
  var budget = Budget(limit)
  tally = count(ties_in_runs(sizes.sum(), run), sizes, accepts, 1, edit budget, any_bar())
  (tally, limit - budget.left)
}

test "of the 90 ways to deal six ranks in pairs, 6 give each pair the same total" {
  (tally, _) = metered([2, 2, 2], 1, hands => hands.all(hand => hand.total == 14))
  expect "{tally.accepted}/{tally.all}" == "6/90"
}

test "every deal is counted once, and hands out every rank" (drawn: Sizes, run: Few) {
  sizes = drawn.map(size => Int(size))
  values = sizes.sum()
  (tally, _) = metered(sizes, run, hands => hands.sum(hand => hand.total) == values * (values + 1))
  expect tally.accepted == tally.all
}

test "every deal is counted once when counts take several words" {
  (tally, _) = metered([4, 150, 150], each(150, 300), _ => true)
  expect tally.accepted == tally.all and tally.all.limbs.size == 6
}

type Huge = Int where 1 << 32 <= it <= 1 << 54

test "every deal hands out every rank in ties of any size" (low: Huge, high: Huge, a: Few, b: Few) {
  values = low + high
  ties = [Tie { rank: low + 1, size: low }, Tie { rank: low + 1 + values, size: high }]
  var budget = Budget(1 << 56)
  tally = count(
    ties,
    [a, b, values - a - b],
    hands => hands.sum(hand => hand.total) == i128(values) * (values + 1),
    1,
    edit budget,
    any_bar(),
  )

  expect tally.accepted == tally.all
}

test "it gives up only if the work doesn't fit" (drawn: Sizes, run: Few) {
  sizes = drawn.map(size => Int(size))
  (tally, steps) = metered(sizes, run, _ => true)
  expect metered(sizes, run, _ => true, steps).0 == tally
  expect metered(sizes, run, _ => true, steps - 1) fails OverLimit { .. }
}

test "a hopeless count gives up long before its budget is spent" {
  var budget = Budget(100_000_000)
  expect count(
    ties_in_runs(1500, 1),
    [500, 500, 500],
    _ => true,
    1,
    edit budget,
    any_bar(),
  ) fails OverLimit { .. }

  expect budget.left > 90_000_000
}

test "a table is charged for each state's list, hands and count" {
  sizes = [20, 21, 22]
  var binomials = Binomials(), earlier = Budget(1 << 40), budget = Budget(1 << 40)
  var table = Table { width: 3 }
  bar = any_bar()
  table.add(sizes.map(size => Hand { size, room: size, total: 0 }), [1], [1], proof_only([]), bar)

  tie = Tie { rank: 21, size: 20 }
  next = table.after(
    tie,
    splits(tie.size, sizes, edit binomials, edit earlier),
    edit budget,
    proof_only([]),
    proof_only([]),
    bar,
  )
  expect next.states.size == 231
  expect budget.most_held
    >= next.states.size * (list_words + charged_hand_words * sizes.size) + next.counts.size
}

test "the memory of a tie's splits is paid for, with their counts" {
  var binomials = Binomials(), budget = Budget(1 << 40)
  found = splits(600, [2, 3, 600, 600], edit binomials, edit budget)
  expect budget.most_held
    >= found.sum(split => 2 * list_words + split.shares.size + split.ways.limbs.size)
}

test "a list of splits that outgrows the budget stops before any of them is counted" {
  var binomials = Binomials(), budget = Budget(100_000)
  expect splits(30, [30, 30, 30], edit binomials, edit budget) fails OverLimit { .. }
  expect binomials == Binomials()
}
