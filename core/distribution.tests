// Returns a table that has 201 totals, with four words for each count.
fn wide_table() -> Distribution {
  var binomials = Binomials(), budget = Budget(1 << 40)
  Distribution.of(
    Start.empty(),
    [Block { score: 2, size: 200 }],
    1000,
    200,
    edit binomials,
    edit budget,
  )
}

test "a merged table is charged for each total and its count" {
  var budget = Budget(1 << 40)
  merged = wide_table().merged(wide_table(), 1, 1000, 4, edit budget)
  expect merged.size() == 402
  expect budget.most_held == charged_total_words * merged.totals.size + merged.counts.size
}

test "a scaled table is charged for each total and its count" {
  var budget = Budget(1 << 40)
  scaled = wide_table().scaled(Nat.from_u64(3), 1000, 5, edit budget)
  expect scaled.size() == 201
  expect budget.most_held == charged_total_words * scaled.totals.size + scaled.counts.size
}
