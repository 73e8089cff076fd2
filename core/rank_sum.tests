import ./work { OverLimit }

// Working out `all` for these takes minutes, so this starts after it, with no steps left.
// slow/large_samples.stet runs the whole count.
test "half of millions of values is past the limit, and doesn't overflow" {
  size = each(1_350_000, 1_500_000)
  values = List.filled_by(2 * size, i => i < 4)
  ranks = ranking.ranks(values, (a, b) => a <= b)
  milder = total_of(ranks[..size], ranks.size).milder(:two_sided)

  var binomials = Binomials(), budget = Budget(0)
  expect count_samples(
    ranks,
    size,
    milder,
    ranks.size,
    edit binomials,
    edit budget,
  ) fails OverLimit { .. }
}
