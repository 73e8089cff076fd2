fn agrees(x: F64, degrees: Size, expected: F64) -> Bool {
  (chance_above(x, degrees) - expected).abs() <= 1e-9 * expected
}

// The expected values are from mpmath's incomplete gamma function.
expect agrees(3.841458820694124, 1, 0.05)
expect agrees(10.0, 2, 0.00673794699908547)
expect agrees(0.001, 3, 0.999991592080942)
expect agrees(11.0705, 5, 0.0499999554280437)
expect agrees(200.0, 10, 1.61393053369773e-37)
expect agrees(1300.0, 3, 1.47174371069801e-281)
expect agrees(1100.0, 1001, 0.0154492025397368)
expect agrees(100_500.0, 100_000, 0.131854811603384)
expect chance_above(0.0, 4) == 1.0

test "it's always a chance" (tenths: u16, extra_degrees: u8) {
  expect 0.0 <= chance_above(F64(tenths) / 10.0, Int(extra_degrees) + 1) <= 1.0
}
