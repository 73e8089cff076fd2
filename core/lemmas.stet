// Facts about counting that more than one proof needs.

// If the items that pass a test are just those before `end`, then `end` of them pass.
pub proof fn count_of_prefix<T: Exact>(xs: [T], end: Int, passes: fn(T) -> Bool) {
  require 0 <= end <= xs.size, every i, x in xs { passes(x) == (i < end) }
  claim xs.count(passes) == end

  prove xs[..end].count(passes) == end
  prove xs[end..].count(passes) == 0
}
