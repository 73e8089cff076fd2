import ranktests { Alternative, signed_rank }
import ./model
import ./p_values { approximates, counts }
import ./samples

type Change = Int where -6 <= it <= 6
type Changes = List<Change> where 1 <= it.size <= 11
type Score = Decimal(3)

// Hollander and Wolfe's depression scores, for which the published answer is V = 40, p = 0.01953.
test "a textbook example" {
  before: List<Score> = [1.83, 0.50, 1.62, 2.48, 1.68, 1.88, 1.55, 3.06, 1.30]
  after: List<Score> = [0.878, 0.647, 0.598, 2.05, 1.06, 1.29, 1.06, 3.14, 1.29]
  found = signed_rank(List.filled_by(9, i => before[i] - after[i]), :greater)
  expect counts(found.p_value) == "10/512"
  expect found.statistic == 40.0
  expect "{found.matchup}" == "7 wins, 0 ties, 2 losses"
}

test "the counts are those of trying every choice of signs" (changes: Changes) {
  differences = changes.map(change => Int(change))
  for alternative in Alternative.all {
    found = signed_rank(differences, alternative)
    expect counts(found.p_value) == model.signed_rank(differences, alternative)
    expect found.statistic == model.positive_rank_total(differences)
    expect found.matchup.wins == differences.count(d => d > 0)
    expect found.matchup.ties == differences.count(d => d == 0)
    expect found.matchup.losses == differences.count(d => d < 0)
    expect signed_rank(differences.map(d => F64(d) / 3.0), alternative) == found
  }
}

test "zeros count in the matchup, though they aren't ranked" {
  found = signed_rank(samples.changes)
  expect counts(found.p_value) == "10/256"
  expect found.statistic == 33.5
  expect "{found.matchup}" == "7 wins, 2 ties, 1 loss"
  expect found.matchup.win_rate() == 0.8
}

test "70 gains are 2 of the 2^70 choices" {
  tie_size = each(1, 5, 70)
  gains = List.filled_by(70, i => i / tie_size + 1)
  expect counts(signed_rank(gains).p_value) == "2/1180591620717411303424"
}

test "if every difference is zero, p is 1" {
  expect counts(signed_rank([0.0, -0.0], each(Alternative.all)).p_value) == "1/1"
  expect signed_rank([0, 0], work_limit: 0).p_value == :approximate(1.0)
}

test "the ends of a type's range are ranked like any other number" {
  expect signed_rank([Int.min_value(), Int.max_value(), -1]).statistic == 2.0
  expect signed_rank([F64.infinity(), -F64.infinity(), F64.max_value()]).statistic == 3.5
  expect signed_rank([u8(255), 0, 200]).statistic == 3.0
}

// The expected values come from the textbook formula, in 30-digit arithmetic.
test "past the work limit, it's the normal approximation" {
  changes = [2, 1, 0, 1, -1, 3, 2, 0, 1, -2]
  expect approximates(signed_rank(changes, :less, 0).p_value, 0.922912871638279)
  expect approximates(signed_rank(changes, :greater, 0).p_value, 0.0998429604678792)
  expect approximates(signed_rank(changes, :two_sided, 0).p_value, 0.199685920935758)
}

test "the approximation is the textbook's for any differences" (changes: Changes) {
  differences = changes.map(change => Int(change))
  for alternative in Alternative.all {
    expected = model.approximate_signed_rank(differences, alternative)
    expect approximates(signed_rank(differences, alternative, 0).p_value, expected)
  }
}

test "at the mean, the continuity correction doesn't take p past 1" {
  expect signed_rank([1, 2, -3], :two_sided, 0).p_value == :approximate(1.0)
}

test "what can't be ranked is refused" {
  expect signed_rank(List<Int>()) fails :empty_sample(0)
  expect signed_rank([1.0, F64.nan()]) fails :not_a_number(1)
}

// The prover can't read `magnitude_at_most` on floats, so proved.stet has no claim about these.
test "any floats are accepted, unless one is a NaN" (drawn: List<F64>, place: u8) {
  var differences = drawn.filter(d => not d.is_nan()) + [1.0]
  expect signed_rank(differences).matchup.pairs() == differences.size

  at = Int(place) % (differences.size + 1)
  differences.insert(at, F64.nan())
  expect signed_rank(differences) fails :not_a_number(at)
}
