test "a score is right for a total that's past 64 bits" {
  hands = [Hand { size: 2, room: 0, total: 5 }, Hand { size: 3, room: 0, total: i128(1) << 100 }]
  expect Scale([2, 3]).score(hands) == Nat.from_u64(3 * 25).add(Nat.from_u64(2).shl(200))
}
