// What a matchup counts, and why two searches of the sorted ranks find it.

part of matchup

pub spec fn Matchup.is_between(self, first: [Int], second: [Int]) -> Bool {
  @wins == first.sum(a => second.count(b => b < a))
    and @ties == first.sum(a => second.count(b => b == a))
    and @losses == first.sum(a => second.count(b => b > a))
}

// If the items that pass a test are just those before `end`, then `end` of them pass.
proof fn count_of_prefix(xs: [Int], end: Int, passes: fn(Int) -> Bool) {
  require 0 <= end <= xs.size, every i, x in xs { passes(x) == (i < end) }
  claim xs.count(passes) == end
}

proof fn trichotomy(xs: [Int], a: Int) {
  claim xs.count(b => b <= a) == xs.count(b => b < a) + xs.count(b => b == a)
  claim xs.size == xs.count(b => b <= a) + xs.count(b => b > a)
}
