import big { Nat }
import ranktests { PValue, adjust, kruskal_wallis, pairwise, rank_sum, signed_rank }
import sim
import tasks
import ./model
import ./p_values { exact, of_counts }
import ./samples { at_most, events, grades, ratings }

fn span(low: Int, high: Int) -> List<Int> { List.filled_by(high - low + 1, i => low + i) }

fn of_rank_sum(first: [Int], second: [Int]) -> Text {
  rank_sum(first, second, at_most).p_value.short_form()
}

fn of_ratio(extreme: Int, all: Int) -> Text { exact(extreme, all).short_form() }
fn of_big_ratio(extreme: Nat, all: Nat) -> Text { of_counts(extreme, all).short_form() }

// Returns what comes before the label, which every float's short form must have.
fn of_float(chance: F64) -> Text {
  PValue.approximate(chance).short_form().strip_suffix(" (approximate)")
    else panic("{chance} has no label")
}

test "each test's p-value has a short form" {
  expect of_rank_sum(ratings[0], ratings[1]) == "p = .056"
  expect of_rank_sum(span(1, 4), span(5, 8)) == "p = .029*"
  expect of_rank_sum(span(1, 5), span(6, 10)) == "p = .008**"
  expect of_rank_sum([3, 3], [3, 3]) == "p > .999"
  expect of_rank_sum(List.filled(600, 0), List.filled(600, 1)) == "p < .001***"
  expect rank_sum(span(1, 3), span(4, 6), at_most, :less).p_value.short_form() == "p = .050"

  expect signed_rank(span(1, 5)).p_value.short_form() == "p = .063"
  expect signed_rank(span(1, 10)).p_value.short_form() == "p = .002**"
  expect signed_rank(span(1, 11)).p_value.short_form() == "p < .001***"

  expect kruskal_wallis([span(1, 3), span(4, 6), span(7, 9)], at_most).p_value.short_form()
    == "p = .004**"
}

test of_ratio {
  499, 10_000  => "p = .050*"
  1, 100       => "p = .010*"
  1, 1000      => "p = .001**"
  9, 2000      => "p = .005**"
  1, 2         => "p = .500"
  999, 1000    => "p = .999"
  9991, 10_000 => "p > .999"
}

test "every figure, every halfway point and a value between each two agree with the model" {
  for extreme in 1..=4000 {
    expect of_ratio(extreme, 4000) == model.short_form(extreme, 4000)
  }
}

test "so does any ratio, even with numbers too large for a float" (extreme: u32, others: u32) {
  (top, bottom) = (Int(extreme) + 1, Int(extreme) + 1 + Int(others))
  scale = Nat.from_u64(3).pow(each(0, 1000))
  expect of_big_ratio(scale.mul(Nat.from_u64(u64(top))), scale.mul(Nat.from_u64(u64(bottom))))
    == model.short_form(top, bottom)
}

test "a ratio that no float could tell from a threshold or a half goes by its own side" {
  (one, ten) = (Nat.from_u64(1), Nat.from_u64(10))
  expect of_big_ratio(ten.pow(20).checked_sub(one) else panic("it isn't 0"), ten.pow(21).shl(1))
    == "p = .050*"

  (halves, below, above) = each(
    (2, "p < .001***", "p = .001**"),
    (9, "p = .004**", "p = .005**"),
    (20, "p = .010**", "p = .010*"),
    (100, "p = .050*", "p = .050"),
    (1998, "p = .999", "p > .999"),
  )

  scale = ten.pow(each(20, 400))
  (at, all) = (scale.mul(Nat.from_u64(u64(halves))), scale.mul(Nat.from_u64(2000)))
  expect of_big_ratio(at.checked_sub(one) else panic("it isn't 0"), all) == below
  expect of_big_ratio(at.add(one), all) == above
}

test "a float at a threshold isn't past it, and the next one is" {
  (threshold, toward, at, past) = each(
    (0.001, 0.0, "p = .001**", "p < .001***"),
    (0.01, 0.0, "p = .010*", "p = .010**"),
    (0.05, 0.0, "p = .050", "p = .050*"),
    (0.999, 1.0, "p = .999", "p > .999"),
  )

  expect of_float(threshold) == at
  expect of_float(threshold.nextafter(toward)) == past
}

test "a float reads as the ratio that it equals, at and beside every figure and halfway point" {
  for halves in 1..2000 {
    nearest = F64(halves) / 2000.0
    for chance in [nearest.nextafter(0.0), nearest, nearest.nextafter(1.0)] {
      // A float of at least 2^-11 is a whole number over 2^63.
      top = chance.ldexp(63).to_int() else panic("it's below 1")
      expect of_float(chance) == of_big_ratio(Nat.from_u64(u64(top)), Nat.from_u64(1).shl(63))
      if 0.001 <= chance <= 0.999 {
        expect of_float(chance).trim_chars("*") == "p = {chance.to_fixed(3).trim_prefix("0")}"
      }
    }
  }
}

test of_float {
  0.04996 => "p = .050*"
  0.05004 => "p = .050"
  0.0625  => "p = .063"
  0.0045  => "p = .004**"
  5e-324  => "p < .001***"
  0.0     => "p < .001***"
  -0.5    => "p < .001***"
  1.0     => "p > .999"
  1.5     => "p > .999"
}

test "a NaN has no short form" {
  sim.allow_panics(1)
  expect tasks.isolated(() => PValue.approximate(F64.nan()).short_form()) fails tasks.StopReport {
    ..,
  }
}

test "an approximate result has its label in both forms" {
  p = rank_sum(span(1, 4), span(5, 8), at_most, work_limit: 0).p_value
  expect p.short_form() == "p = .030* (approximate)"
  expect "{p}" == "0.0304 (approximate)"
}

test "an approximation of rare events can't pass for a count" {
  (treated, control) = (events(4, 50_000), events(0, 50_000))
  expect of_rank_sum(treated, control) == "p = .045* (approximate)"

  counted = rank_sum(treated, control, at_most, work_limit: 4 * ranktests.default_work_limit)
  expect counted.p_value.short_form() == "p = .125"
}

test "each test's approximation is labeled after its stars, whatever its sign" {
  rough = rank_sum(ratings[0], ratings[1], at_most, work_limit: 0).p_value
  expect rough.short_form() == "p = .041* (approximate)"
  expect "{rough}" == "0.0413 (approximate)"

  expect of_rank_sum(events(1, 20_000), events(1, 2_000_000)) == "p < .001*** (approximate)"
  expect rank_sum([3, 3], [3, 3], at_most, work_limit: 0).p_value.short_form()
    == "p > .999 (approximate)"
  expect signed_rank(span(1, 10), work_limit: 0).p_value.short_form() == "p = .006** (approximate)"
  expect kruskal_wallis([[1], [2], span(3, 5002)], at_most).p_value.short_form()
    == "p = .050* (approximate)"
}

test "a pair's short form has its positions and its adjusted p-value" {
  expect pairwise(grades, at_most).map(pair => pair.short_form()) == [
    "0 against 1: adjusted p = .056",
    "0 against 2: adjusted p = .048*",
    "1 against 2: adjusted p = .245",
  ]

  expect pairwise(grades, at_most, control: 1)[1].short_form() == "2 against 1: adjusted p = .245"
  expect pairwise(grades, at_most, work_limit: 0)[1].short_form()
    == "0 against 2: adjusted p = .042* (approximate)"
}

test "a pair is labeled by its adjusted p-value, even where its own is exact" {
  found = pairwise([span(1, 5), span(6, 10), span(11, 1010), span(12, 1011)], at_most)
  expect found[0].p_value.short_form() == "p = .008**"
  expect found[0].short_form() == "0 against 1: adjusted p = .016* (approximate)"
  expect found[1].short_form() == "0 against 2: adjusted p < .001*** (approximate)"
  expect found[5].short_form() == "2 against 3: adjusted p = .938 (approximate)"
}

test "an exact p-value is labeled once it's adjusted with an approximate one" {
  expect adjust([exact(1, 100), :approximate(0.5)]).map(p => p.short_form())
    == ["p = .020* (approximate)", "p = .500 (approximate)"]
}
