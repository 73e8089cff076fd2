fn costing_ten_steps(work_limit: Size) -> PValue {
  count_or_approximate(
    work_limit,
    (edit budget) => {
      budget.spend(10)
      Ratio.of(2, 70)
    },
    () => 0.03,
  )
}

expect costing_ten_steps(10) == :exact(Ratio.of(2, 70))
expect costing_ten_steps(9) == :approximate(0.03)
