// Why adding a word at a time, with a carry, adds the whole counts.

part of words

// Adding to one word leaves a new word there and a carry, which together are worth what was added.
proof fn column(sum: [u64], at: Int, added: Int, word: u64, carry: Int) {
  require 0 <= at < sum.size, word + (1 << 64) * carry == sum[at] + added
  claim limbs_value(sum.with_item_at(at, word)) + place_value(2 * (at + 1)) * carry
    == limbs_value(sum) + place_value(2 * at) * added
}
