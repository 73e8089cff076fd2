// Arithmetic on counts that are stored as 64-bit words, lowest first. A table keeps all its counts
// in one list of words, where a big.Nat would allocate for each sum.
//
// The caller makes `sum` wide enough. If it isn't, an index guard panics, so a count never wraps.

// Adds `count` to `sum`.
pub inline fn add(edit sum: [u64], count: [u64]) {
  var carry: u64 = 0
  for i, word in count {
    partial = sum[i] +% word
    whole = partial +% carry
    carry = u64(partial < word) | u64(whole < partial)
    sum[i] = whole
  }

  add_carry(edit sum, count.size, carry)
}

// Adds `a` times `b` to `sum`.
pub inline fn add_product(edit sum: [u64], a: [u64], b: [u64]) {
  long = without_leading_zeros(a)
  for shift, factor in without_leading_zeros(b) {
    var carry: u64 = 0
    for i, word in long {
      low = word *% factor
      partial = sum[shift + i] +% low
      whole = partial +% carry
      carry = word.mul_high(factor) + u64(partial < low) + u64(whole < partial)
      sum[shift + i] = whole
    }

    add_carry(edit sum, shift + long.size, carry)
  }
}

inline fn add_carry(edit sum: [u64], start: Int, first_carry: u64) {
  var at = start, carry = first_carry
  while carry != 0 {
    sum[at] = sum[at] +% carry
    carry = u64(sum[at] < carry)
    at += 1
  }
}

inline fn without_leading_zeros(count: [u64]) -> [u64] {
  var size = count.size
  while size > 0 and count[size - 1] == 0 { size -= 1 }
  count[..size]
}
