// Arithmetic on counts that are stored as 64-bit words, lowest first. A table keeps all its counts
// in one list of words, where a big.Nat would allocate for each sum.
//
// The caller makes `sum` wide enough. If it isn't, an index guard panics, so a count never wraps.

part proofs/words

import big { limbs_value, place_value }

// Adds `count` to `sum`.
pub inline fn add(edit sum: [u64], count: [u64]) {
  claim limbs_value(sum) == limbs_value(old sum) + limbs_value(count)

  var carry: u64 = 0
  for i, word in count {
    invariant limbs_value(sum) + place_value(2 * i) * carry
      == limbs_value(old sum) + limbs_value(count[..i])

    spec carried = carry
    partial = sum[i] +% word
    whole = partial +% carry
    carry = u64(partial < word) | u64(whole < partial)
    proof column(sum, i, word + carried, whole, carry)
    proof big.prefix_value_step(count, i)
    sum[i] = whole
  }

  add_carry(edit sum, count.size, carry)
}

// Adds `a` times `b` to `sum`.
pub inline fn add_product(edit sum: [u64], a: [u64], b: [u64]) {
  claim limbs_value(sum) == limbs_value(old sum) + limbs_value(a) * limbs_value(b)

  long = without_leading_zeros(a)
  short = without_leading_zeros(b)
  for shift, factor in short {
    invariant limbs_value(sum)
      == limbs_value(old sum) + limbs_value(long) * limbs_value(short[..shift])

    spec earlier = limbs_value(sum)
    proof big.prefix_value_step(short, shift)
    var carry: u64 = 0
    for i, word in long {
      invariant limbs_value(sum) + place_value(2 * (shift + i)) * carry
        == earlier + place_value(2 * shift) * factor * limbs_value(long[..i])

      spec carried = carry
      low = word *% factor
      partial = sum[shift + i] +% low
      whole = partial +% carry
      carry = word.mul_high(factor) + u64(partial < low) + u64(whole < partial)
      proof column(sum, shift + i, word * factor + carried, whole, carry)
      proof big.prefix_value_step(long, i)
      proof big.place_value_of_sum(2 * shift, 2 * i)
      sum[shift + i] = whole
    }

    add_carry(edit sum, shift + long.size, carry)
  }
}

inline fn add_carry(edit sum: [u64], start: Int, first_carry: u64) {
  claim limbs_value(sum) == limbs_value(old sum) + place_value(2 * start) * first_carry

  var at = start, carry = first_carry
  while carry != 0 {
    invariant limbs_value(sum) + place_value(2 * at) * carry
      == limbs_value(old sum) + place_value(2 * start) * first_carry

    proof if 0 <= at < sum.size {
      column(sum, at, carry, sum[at] +% carry, u64(sum[at] +% carry < carry))
    }

    sum[at] = sum[at] +% carry
    carry = u64(sum[at] < carry)
    at += 1
  }
}

inline fn without_leading_zeros(count: [u64]) -> [u64] {
  claim limbs_value(result) == limbs_value(count)

  var size = count.size
  while size > 0 and count[size - 1] == 0 { size -= 1 }
  proof big.value_of_zeros(count[size..])
  count[..size]
}
