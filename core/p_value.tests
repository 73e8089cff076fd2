import sim
import tasks

test "a p-value always prints with its label" {
  expect "{PValue.exact(Ratio.of(2, 70))}" == "0.0286 (exact)"
  expect "{PValue.approximate(0.03)}" == "0.03 (approximate)"
  expect "{PValue.exact(Ratio.of(7, 7))}" == "1 (exact)"
  expect "{PValue.approximate(0.09996)}" == "0.1 (approximate)"
  expect "{PValue.approximate(1.23456e-40)}" == "1.23e-40 (approximate)"
  expect "{PValue.approximate(0.0)}" == "<1e-300 (approximate)"
}

test "counts too large for a float still give their ratio" {
  huge = Nat.from_u64(1).shl(5000)
  expect PValue.exact(Ratio { extreme: huge, all: huge.shl(2) }).value() == 0.25
  expect "{PValue.exact(Ratio { extreme: Nat.from_u64(1), all: huge })}" == "<1e-300 (exact)"
}

test "printing a hand-made NaN panics" {
  sim.allow_panics(1)
  expect tasks.isolated(() => "{PValue.approximate(F64.nan())}") fails tasks.StopReport { .. }
}
