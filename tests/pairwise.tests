import big { Nat }
import ranktests { Alternative, Pair, pairwise }
import ./p_values { approximates, counts, exact, of_counts, reduced }
import ./samples { Grade, Runner, at_most, grades, in_words, ints }

const a = grades[0]
const b = grades[1]
const c = grades[2]

fn own(found: [Pair]) -> List<Text> { found.map(pair => counts(pair.p_value)) }
fn adjusted(found: [Pair]) -> List<Text> { found.map(pair => reduced(pair.adjusted)) }
fn positions(found: [Pair]) -> List<(Int, Int)> { found.map(pair => (pair.first, pair.second)) }

test "three samples give three pairs, which print as a line each" {
  found = pairwise(grades, at_most)
  expect own(found) == ["13/462", "4/252", "113/462"]
  expect found.map(pair => pair.statistic) == [3.0, 0.5, 7.5]
  expect adjusted(found) == ["13/231", "1/21", "113/462"]
  expect found.map(pair => "{pair}") == [
    "0 against 1: 1 win, 4 ties, 25 losses, p = 0.0281 (exact), adjusted 0.0563 (exact)",
    "0 against 2: 0 wins, 1 tie, 24 losses, p = 0.0159 (exact), adjusted 0.0476 (exact)",
    "1 against 2: 4 wins, 7 ties, 19 losses, p = 0.245 (exact), adjusted 0.245 (exact)",
  ]
}

test "the pairs are in order of the first sample, and then the second" {
  expect positions(pairwise([a, b, c, a], at_most))
    == [(0, 1), (0, 2), (0, 3), (1, 2), (1, 3), (2, 3)]
}

test "with a control, each other sample is compared against it" {
  higher = pairwise(grades, at_most, 0, :greater)
  expect positions(higher) == [(1, 0), (2, 0)]
  expect own(higher) == ["10/462", "2/252"]
  expect adjusted(higher) == ["5/231", "1/63"]

  either = pairwise(grades, at_most, control: 1)
  expect positions(either) == [(0, 1), (2, 1)]
  expect "{either[1].matchup}" == "19 wins, 7 ties, 4 losses"
  expect adjusted(either) == ["13/231", "113/462"]
}

test "the alternative is about the sample that's set against the control" {
  expect pairwise(grades, at_most, 2, :less).map(pair => "{pair}") == [
    "0 against 2: 0 wins, 1 tie, 24 losses, p = 0.00794 (exact), adjusted 0.0159 (exact)",
    "1 against 2: 4 wins, 7 ties, 19 losses, p = 0.119 (exact), adjusted 0.119 (exact)",
  ]
}

test "with no work allowed, all six p-values are approximate" {
  found = pairwise(grades, at_most, work_limit: 0)
  expect own(found) == ["approximate", "approximate", "approximate"]
  expect adjusted(found) == own(found)
  expect found.map(pair => pair.adjusted.value().to_fixed(7))[..2] == ["0.0632668", "0.0422760"]
  expect found[2].adjusted.value().to_fixed(6) == "0.182287"
}

test "equal p-values get equal results, of at most 1" {
  apart = pairwise([[1, 2, 3, 4], [5, 6, 7, 8], [9, 10, 11, 12]], at_most)
  expect own(apart) == ["2/70", "2/70", "2/70"]
  expect adjusted(apart) == ["3/35", "3/35", "3/35"]

  mixed = pairwise([[1, 4], [2, 5], [3, 6]], at_most)
  expect own(mixed) == ["4/6", "4/6", "4/6"]
  expect adjusted(mixed) == ["1/1", "1/1", "1/1"]
}

test "one pair's adjusted value is its own" {
  found = pairwise([a, b], at_most)
  expect found.map(pair => pair.p_value) == [exact(13, 462)]
  expect found[0].adjusted == found[0].p_value
}

test "one pair past the work limit makes every adjusted value approximate" {
  odd = List.filled_by(300, i => 1 + 2 * i)
  even = List.filled_by(300, i => 42 + 2 * i)
  found = pairwise([[1001, 1002, 1003], odd, even], at_most)
  expect own(found) == ["2/4590551", "2/4590551", "approximate"]
  expect found[2].p_value.value().to_fixed(8) == "0.00514875"
  expect approximates(found[0].adjusted, 6.0 / 4_590_551.0)
  expect found[0].adjusted.value().to_fixed(11) == "0.00000130703"
  expect found[1].adjusted == found[0].adjusted
  expect found[2].adjusted == found[2].p_value
}

fn choose(n: Int, k: Int) -> Nat {
  var ways = Nat.from_u64(1)
  for i in 1..=k {
    ways = ways.mul(Nat.from_u64(u64(n - k + i))).div_rem(Nat.from_u64(u64(i)))?.quotient
      else panic("i isn't 0")
  }

  ways
}

fn over(extreme: u64, all: Nat) -> Text { reduced(of_counts(Nat.from_u64(extreme), all)) }

test "p-values too small for a float are adjusted exactly" {
  found = pairwise([List.filled(600, 0), List.filled(600, 1), List.filled(601, 2)], at_most)
  x = choose(1200, 600)
  y = choose(1201, 600)
  expect own(found) == ["2/{x}", "1/{y}", "1/{y}"]
  expect adjusted(found) == [over(2, x), over(3, y), over(3, y)]
}

test "what can't be compared is refused, for the first reason that applies" {
  expect pairwise(List<List<Int>>(), at_most) fails :too_few_samples
  expect pairwise([a], at_most) fails :too_few_samples
  expect pairwise([List<Int>()], at_most) fails :too_few_samples
  expect pairwise([a, b, []], at_most) fails :empty_sample(2)
  expect pairwise([a], at_most, 7) fails :too_few_samples
  expect pairwise([a, b, []], at_most, 7) fails :empty_sample(2)
  expect pairwise(grades, at_most, 3) fails :no_such_control(3)
  expect pairwise(grades, at_most, -1) fails :no_such_control(-1)
  expect pairwise([a, b], (x, y) => x < y, 2) fails :no_such_control(2)
  expect pairwise([a, [], []], (x, y) => x < y) fails :empty_sample(1)
  expect pairwise([a, b], (x, y) => x < y) fails :not_an_order
  expect pairwise([[1.0], [2.0], [F64.nan()]], (x, y) => x <= y) fails :not_an_order
}

type Sample = List<Grade> where 1 <= it.size <= 5
type Samples = List<Sample> where 2 <= it.size <= 5

test "each pair's result is rank-sum's, and they're adjusted together" (
  drawn: Samples,
  choice: u8?,
  alternative: Alternative,
  limit: u16,
) {
  samples = drawn.map(sample => ints(sample))
  control = choice.map(n => Int(n) % samples.size)
  found = pairwise(samples, at_most, control, alternative, limit)
  others = samples.size - 1
  expect found.size == if control is none { samples.size * others / 2 } else { others }
  for pair in found {
    alone =
      ranktests.rank_sum(samples[pair.first], samples[pair.second], at_most, alternative, limit)
    expect (pair.p_value, pair.matchup, pair.statistic)
      == (alone.p_value, alone.matchup, alone.statistic)
  }

  expect found.map(pair => pair.adjusted) == ranktests.adjust(found.map(pair => pair.p_value))
}

test "each pair gets the whole work limit" {
  needed = List
      .filled_by(1000, i => 100 * i)
      .first_where(limit => ranktests.rank_sum(a, a, at_most, :less, limit).p_value.is_exact())
    else panic("five against five is little work")

  samples = List.filled(6, a)
  expect pairwise(samples, at_most, none, :less, needed).all(pair => pair.adjusted.is_exact())
  expect pairwise(samples, at_most, none, :less, needed - 100)
    .all(pair => not pair.p_value.is_exact())
}

test "relabeling in the same order changes nothing" (samples: Samples, limit: u16) {
  relabeled = samples.map(sample => in_words(sample))
  expect pairwise(relabeled, (x, y) => x <= y, work_limit: limit)
    == pairwise(samples.map(sample => ints(sample)), at_most, work_limit: limit)
}

test "values needn't be copied or have an order of their own" {
  teams: List<List<Runner>> = [[Runner { seconds: 50 }], [Runner { seconds: 52 }]]
  found = pairwise(teams, (x, y) => x.seconds >= y.seconds)
  expect "{found[0].matchup}" == "1 win, 0 ties, 0 losses"
}
