// A cafe tries the three tests on its own data. In your project, the import is `import
// scope/ranktests`, with the scope that you added the package under.
import ranktests

type Verdict = awful | poor | fair | good | superb

fn no_better(a: Verdict, b: Verdict) -> Bool { Int(a) <= Int(b) }

// Two separate sets of customers each tasted one blend. Verdicts can be ordered, but not averaged.
fn compare_blends() {
  new_blend: List<Verdict> = [:good, :superb, :good, :fair, :superb, :good, :superb, :good]
  old_blend: List<Verdict> = [:fair, :poor, :good, :fair, :awful, :fair, :good]
  found = ranktests.rank_sum(new_blend, old_blend, no_better)
  Console.print("New blend against old: p = {found.p_value}")
  Console.print("  {found.matchup}, a win rate of {found.matchup.win_rate().to_fixed(2)}")
  if found.p_value is :exact(ratio) {
    Console.print("  {ratio.extreme} of {ratio.all} ways to share out the verdicts are as uneven")
  }
}

// The same ten baristas were graded before and after a course, which should only have helped.
fn judge_course() {
  after_minus_before = [2, 1, 0, 1, -1, 3, 2, 0, 1, 2]
  found = ranktests.signed_rank(after_minus_before, :greater)
  Console.print("After the course against before: p = {found.p_value}")
  Console.print("  {found.matchup}")
}

// The minutes that customers waited at three counters. One very long wait doesn't sway the ranks.
fn compare_counters() {
  names = ["door", "window", "terrace"]
  waits: List<List<F64>> = [[2.0, 1.5, 3.0, 2.0, 45.0], [3.0, 4.5, 4.0, 3.5], [6.0, 4.5, 7.5, 5.0]]
  found = ranktests.kruskal_wallis(waits, (a, b) => a <= b)
  Console.print("Waits at three counters: p = {found.p_value}")
  for i, name in names {
    Console.print("  {name}: mean rank {found.mean_ranks[i].to_fixed(1)}")
  }

  Console.print("  terrace against door, where longer wins: {found.matchup(2, 0)}")
  for pair in ranktests.pairwise(waits, (a, b) => a <= b) {
    Console.print("  {names[pair.first]} against {names[pair.second]}: adjusted to {pair.adjusted}")
  }
}

// Counting the arrangements of 20,000 ratings is past the work limit, and the result says so.
fn compare_years() {
  this_year = List.filled_by(10_000, i => if i % 40 == 0 { 5 } else { i % 5 + 1 })
  last_year = List.filled_by(10_000, i => i % 5 + 1)
  found = ranktests.rank_sum(this_year, last_year, (a, b) => a <= b)
  Console.print("This year's stars against last year's: p = {found.p_value}")
  Console.print("  a win rate of {found.matchup.win_rate().to_fixed(2)}")
}

fn main() {
  compare_blends()
  judge_course()
  compare_counters()
  compare_years()
}
