import big { Nat }

fn two_in_70() -> Ratio { Ratio { extreme: Nat.from_u64(2), all: Nat.from_u64(70) } }

fn costing_ten_steps(work_limit: Size) -> PValue {
  count_or_approximate(
    work_limit,
    (edit budget) => {
      budget.spend(10)
      two_in_70()
    },
    () => 0.03,
  )
}

expect costing_ten_steps(10) == :exact(two_in_70())
expect costing_ten_steps(9) == :approximate(0.03)
