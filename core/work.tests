test "a budget can be spent to its last step, and no further" {
  var budget = Budget(10)
  budget.spend(4)
  budget.foresee(6)
  expect budget.foresee(7) fails OverLimit { .. }
  budget.spend(6)
  expect budget.spend(1) fails OverLimit { .. }
}

test "memory is paid for once, at its peak" {
  var budget = Budget(10 * fresh_word_steps)
  for words in [4, 10, 3, 10] { budget.hold(words) }
  expect budget.left == 0
  expect budget.hold(11) fails OverLimit { .. }
}

test "500,000,000 steps can't pay for a table that's charged as over 100 MB" {
  var budget = Budget(500_000_000)
  expect budget.hold(100_000_000 / 8 + 1) fails OverLimit { .. }
}

// The other tests go by these names. Changing either figure would change some callers' answers.
test "a hand is charged as three words, and a total as one" {
  expect (charged_hand_words, charged_total_words) == (3, 1)
}
