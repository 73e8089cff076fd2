test "a budget can be spent to its last step, and no further" {
  var budget = Budget(10)
  budget.spend(4)
  budget.foresee(6)
  expect budget.foresee(7) fails OverLimit { .. }
  budget.spend(6)
  expect budget.spend(1) fails OverLimit { .. }
}
