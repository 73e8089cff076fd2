test "a tie is half a win" {
  found = between([5, 3], [3, 9, 1, 1])
  expect "{found}" == "5 wins, 1 tie, 2 losses"
  expect found.win_rate() == 5.5 / 8.0
}

test "each pair is counted once" (first: List<u8>, second: List<u8>) {
  found = between(first.map(x => Int(x)), second.map(x => Int(x)))
  expect found.wins == first.sum(a => second.count(b => a > b))
  expect found.ties == first.sum(a => second.count(b => a == b))
  expect found.losses == first.sum(a => second.count(b => a < b))
}
