test "a problem says what to mend" {
  expect "{Problem.too_few_samples}" == "there must be at least two samples to compare"
  expect "{Problem.empty_sample(2)}" == "the sample at position 2 is empty"
  expect "{Problem.not_a_number(0)}" == "the difference at position 0 is a NaN"
  expect "{Problem.not_an_order}"
    == "the values can't be put in order: compare with <= and not <, and leave out any NaN"
  expect "{Problem.not_a_p_value(2)}" == "the p-value at position 2 isn't a number from 0 to 1"
  expect "{Problem.no_such_control(-1)}" == "there's no sample at position -1 to be the control"
}
