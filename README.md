# ranktests
This Stet package tells you whether samples really differ, for ratings, grades, timings and anything
else that can be put in order. It has the rank-sum, signed-rank and Kruskal-Wallis tests. Each gives
a p-value, which is the chance of so extreme a result by luck, and says how often one group beats
another. The p-value is counted exactly, with the ties just as they fell. Only past a work limit is
it approximated, and then it says so.

## Getting started
Add the package to your project with `stet add PATH/TO/THIS/FOLDER stats/ranktests`. Save this
program as src/main.stet, and run it with `stet run src/main.stet`. It compares two sets of ratings.

```stet
import stats/ranktests

fn main() {
  found = ranktests.rank_sum([4, 5, 5, 3, 5], [2, 3, 1, 3, 4], (a, b) => a <= b)
  Console.print("p = {found.p_value}")  // p = 0.0556 (exact)
  Console.print("{found.matchup}")  // 21 wins, 3 ties, 1 loss

  match found.p_value {
    :exact(ratio) => Console.print("{ratio.extreme} of {ratio.all}")  // 14 of 252
    :approximate(chance) => Console.print("about {chance}")
  }
}
```

So the first sample has the higher rating in 21 of the 25 pairs, and 14 of the 252 ways to split
these ten ratings into two fives are at least as uneven. The later examples go inside `main` too.
For a longer one that uses all three tests, run `stet run demo/main.stet` in this folder.

## What a result holds
- **`p_value`** is either `:exact(ratio)` or `:approximate(chance)`. A ratio has two whole numbers
  of any size, `extreme` and `all`, which count arrangements and aren't reduced. `value()` gives
  either kind as a float, and printing a p-value includes its label.
- **`matchup`** has the `wins`, `ties` and `losses` of the first sample over all pairs of values.
  Its `win_rate()` counts a tie as half a win. For paired data, the three numbers count the
  positive, zero and negative differences. A Kruskal-Wallis result instead has `matchup(i, j)` for
  any two samples, and each sample's mean rank in `mean_ranks`.
- **`statistic`** is the test's usual figure, which the next table names.

## Choosing a test
| Call | For | `statistic` |
|-|-|-|
| `rank_sum(first, second, at_most)` | two independent samples | Mann and Whitney's U for `first` |
| `signed_rank(differences)` | paired data, as integers, floats or Decimals | the positive differences' rank total |
| `kruskal_wallis(samples, at_most)` | two or more independent samples | H, corrected for ties |

`at_most(a, b)` is your comparison, which says whether a ranks no higher than b. Write it with `<=`,
and not `<`. The signed-rank test needs none, and leaves any zero difference out of its ranking.

The tests are two-sided. They count the rank totals that are at least as far from the mean as yours,
which isn't always twice the smaller tail. If only one direction matters, pass `:less` or `:greater`
as the `alternative` of `rank_sum` or `signed_rank`.

A call fails with a `Problem` for an empty sample, fewer than two samples, a NaN under `<=` or among
paired differences, or a comparison that's seen to contradict itself. Before you use floats or an
unusual comparison, read [Ties, NaNs and comparisons](#ties-nans-and-comparisons).

## Which groups differ
Kruskal-Wallis only says that some group differs. Testing every pair gives luck more chances, so
`pairwise` runs those rank-sum tests and adjusts their p-values by Holm's method. Go by `adjusted`.

```stet
grades: List<List<Int>> = [[1, 2, 2, 3, 1], [3, 4, 3, 5, 2, 4], [5, 5, 4, 5, 3]]
for pair in ranktests.pairwise(grades, (a, b) => a <= b) { Console.print("{pair}") }
// 0 against 1: 1 win, 4 ties, 25 losses, p = 0.0281 (exact), adjusted 0.0563 (exact)
// 0 against 2: 0 wins, 1 tie, 24 losses, p = 0.0159 (exact), adjusted 0.0476 (exact)
// 1 against 2: 4 wins, 7 ties, 19 losses, p = 0.245 (exact), adjusted 0.245 (exact)

// Is each of the others higher than sample 0?
higher = ranktests.pairwise(grades, (a, b) => a <= b, control: 0, alternative: :greater)
Console.print("{higher[0].adjusted}")  // 0.0216 (exact)
```

- **A `Pair`** has the positions `first` and `second`, which count from 0, and `adjusted`. Its
  `p_value`, `matchup` and `statistic` are just what `rank_sum` gives on those two samples, so they
  and the alternative are about `first`.
- **With a `control`,** each other sample is compared against it, in order, and no other pair is.
  The control is always `second`. The adjustment is over just the pairs compared.
- **It refuses** what `kruskal_wallis` would, any compared pair that `rank_sum` would, and a control
  that isn't a sample's position, which is `:no_such_control`.

`adjust(p_values)` applies Holm's method to p-values from any of the tests, and returns each in its
place. Of m p-values, the smallest is multiplied by m, the next by m - 1, and so on. Each result is
the largest product so far, or 1 if that's above 1.
- **If all are exact, so are the results,** however small or close they are. Only such a ratio's
  value matters, since its two numbers no longer count arrangements.
- **If any is approximate, every result is,** since one wrong p-value can move the others. So one
  pair that passes the work limit makes all of `pairwise`'s adjusted values approximate.
- An approximate p-value that's a NaN, below 0 or above 1 fails with `:not_a_p_value`, which gives
  the first one's position.

## A short form for reports
`short_form()` writes any p-value, or a pair, as a journal wants it.

```stet
found = ranktests.rank_sum([1, 2, 3, 4], [5, 6, 7, 8], (a, b) => a <= b)
Console.print(found.p_value.short_form())  // p = .029*

rough = ranktests.rank_sum([1, 2, 3, 4], [5, 6, 7, 8], (a, b) => a <= b, work_limit: 0)
Console.print(rough.p_value.short_form())  // p = .030* (approximate)

grades: List<List<Int>> = [[1, 2, 2, 3, 1], [3, 4, 3, 5, 2, 4], [5, 5, 4, 5, 3]]
for pair in ranktests.pairwise(grades, (a, b) => a <= b) { Console.print(pair.short_form()) }
// 0 against 1: adjusted p = .056
// 0 against 2: adjusted p = .048*
// 1 against 2: adjusted p = .245
```

- **The figure has three places,** and a half rounds up. Below 0.001 it reads `p < .001`, and above
  0.999 it reads `p > .999`.
- **There's one star below 0.05,** two below 0.01 and three below 0.001.
- **All of it goes by the unrounded value.** So 0.04996 reads `p = .050*`, while 0.05 and 0.05004
  read `p = .050`.
- **An approximate p-value ends in `(approximate)`,** after any stars, and an exact one has no
  label. A pair goes by its adjusted p-value, so it can be labeled even where its own is exact.

## Ties, NaNs and comparisons
- **Differences tie only when they're equal.** In floats, 0.3 - 0.2 isn't 0.2 - 0.1, so subtract
  integers or Decimals where you can.
- **To make close values tie, round them.** A tolerance, as in `a <= b + 0.1`, isn't an order if
  close values form a chain.
- **A comparison is checked in full only up to 200 values in all.** Then every pair is compared,
  both ways round and whatever the work limit, and the call fails with `:not_an_order` unless each
  answer agrees with the ranks. With more values, each is only checked against a few others, so a
  comparison that isn't an order can get by.
- **Avoid "not greater than",** as in `not (a > b)`. Under `<=`, the package can tell a NaN from a
  tie and refuses it at any size, but this comparison lets a NaN tie with everything. Above 200
  values, NaNs can then join different values into one tie. A NaN and 99 ones, against a NaN, 99
  nines and a NaN, give "1 (exact)" and 10,100 ties, though every one is below every nine. And if
  all the other values tie, nothing is contradicted, so a NaN joins them at any size.

## The work limit
Each test takes a `work_limit`, in steps of about one operation on a 64-bit word. Memory is charged
as steps too, but only for the largest table, at somewhat less than its real size, and a count holds
a few tables at once. The meter reads no clock, so the same data gets the same answer on any
machine. The default of 500,000,000 took under 2 seconds and 400 MB on the worst data that we found,
apart from sorting it. That's a measurement and not a cap, and both grow with the limit. Any `Size`
can be the limit, up to `1 << 56`, and a limit of 0 always approximates.

Past the limit, the rank-sum and signed-rank tests use the normal approximation with a continuity
correction of half a rank. Kruskal-Wallis uses chi-squared with no such correction, so on two
samples it differs a little from rank-sum. All three allow for ties.

**`pairwise` gives each pair the whole limit,** so a call can take as long as all its pairs, though
it holds only one count's memory at a time. If one pair passes the limit, the others keep their own
exact p-values. No limit applies to `adjust`. Comparing 100 samples of 10 values took about 0.1
seconds, and so did adjusting 100,000 such p-values.

### What the default limit can count
At the default limit, three shapes are **always exact,** whatever the alternative and whichever
sample comes first.
- **Rank-sum is exact if all but at most 20 values are one tie,** for up to 20,000 in each sample,
  or up to 5,000 against up to 500,000. The others may tie or differ, on either side of it.
- **Kruskal-Wallis is exact on three groups** of up to 10,000 each, equal or not, if there are only
  two different values and one of them occurs at most 20 times.
- **Rank-sum is exact for one value** against up to 1,000,000 others, tied or not.

For other data, these sizes were exact on all the random samples that we drew. They're a guide and
not a promise, since the work depends on just where the ties fall.

| Test | No ties | Some ties | Only a few levels |
|-|-|-|-|
| Rank-sum, equal samples | 130 against 130 | 100 against 100 | 250 against 250 on five |
| Rank-sum, unequal | 30 against 500 | 30 against 250 | 30 against 10,000 on five |
| Signed-rank | 650 pairs | 450 pairs | 2,000 pairs on nine |
| Kruskal-Wallis, three equal groups | 10 each | 9 each | 14 each on five, or 50 on three |
| Three unequal groups | 7, 8, 9 | 5, 6, 7 | 10, 11, 12 on five, or 35, 40, 45 on three |
| Four equal groups | 5 each | 4 each | 7 each on five |
| Four unequal groups | 3, 4, 4, 5 | 3, 3, 4, 4 | 4, 5, 5, 6 on five |

- **A few ties cost more than none,** since a rank that ends in a half doubles the possible totals.
  With just two values tied, 130 against 130 is approximate, and so are 650 pairs. If your values
  can tie at all, plan by the middle column.
- **Unequal groups cost Kruskal-Wallis more than equal ones,** since only groups of one size share
  their work. Even without ties, groups of 8, 9 and 10 are approximate, and so are 4, 4, 5 and 5.

A `work_limit` of `4 * ranktests.default_work_limit` makes those four exact.

### When an approximation misleads
**Don't rely on an approximation for rare events, for a tiny group or far out in the tail.** Large
samples don't make it right, so raise the limit until the result is exact, if you can afford to.
These lie beyond the three shapes above, and four times the default is enough for them:

| Rank-sum test of | By default | Exact |
|-|-|-|
| 4 events in 50,000 against none in 50,000 | 0.0455 | 0.125 |
| 1 event in 20,000 against 1 in 2,000,000 | 2.55e-12 | 0.0197 |
| 2 values above 20,000 different ones | 0.0143 | 1e-8 |

### What a raised limit costs
**Some data is out of reach at any limit that a machine can afford.** The cost grows much faster
than the samples, and a limit that's too high lets a count run for hours or use up your memory. So
raise it a few times over at each try, and watch both. We measured these:

| Data | Times the default limit | Took | Result |
|-|-|-|-|
| Rank-sum of 4 events against none, 50,000 a side | 4 | 0.4 seconds | exact |
| The same with 200,000 a side | 40 | 6 seconds | exact |
| The same with 1,500,000 a side | 2,000 | 6 minutes | exact |
| Kruskal-Wallis on three untied groups of 30 | 40 | 42 seconds and 2.3 GB | still approximate |

## What's proved, and what's tested
proved.stet states the main claims. They're about calls that return or fail, and don't rule out a
panic. The code is the same for every type, but the proofs are for the types named here.

### Proved
These hold for Ints that are compared by `<=`:
- An exact p-value is right, from ranking your samples to the final ratio. Its two counts are those
  of trying every arrangement, with the ties as they fell.
  - `rank_sum` counts every choice of the first sample's ranks, and those whose total is at least as
    extreme.
  - `signed_rank` counts every choice of signs, and those whose total is at least as extreme.
  - `kruskal_wallis` counts every way to share the ranks among groups of your sizes, and those that
    are at least as uneven as yours. That goes by the sum of each group's rank total² / size, which
    rises with H. For two samples, the counts are the two-sided rank-sum test's.
- Samples are refused just when one is empty, there are fewer than two, or a control isn't one of
  them, and the problem says which.
- `pairwise` compares just the pairs described above, each once and in order. Each pair's own result
  is what `rank_sum` gives with your alternative and limit. What's proved of `adjust`, below, holds
  of its adjusted values too.
- The matchups of `rank_sum` and `signed_rank` count each pair once, for the right side.
- Each value gets the average of the places that it and its ties cover, and relabeling in the same
  order leaves every rank unchanged. Differences are ranked by their true magnitudes.
- A count gets your whole `work_limit`, and a test's result is approximate only if the count asked
  for more steps than were left.

For F64s that are compared by `<=`, `rank_sum` and `kruskal_wallis` refuse those same cases and any
NaN, and nothing else.

For Ints under any comparison whose answer depends only on the two values, `rank_sum` and
`kruskal_wallis` accept nonempty samples of at most 200 values in all just when the comparison puts
them in order. `pairwise` accepts up to 200 values only if they're in order all together.

These hold for `adjust`:
- It refuses just an approximate p-value that's a NaN, below 0 or above 1, and gives the first one's
  position.
- A result is labeled exact just when all the p-values are. Then it's exactly Holm's figure, by a
  definition that doesn't depend on their order. That supposes that any two of the ratios can be
  cross-multiplied without running out of memory.
- No result is above 1, or below its own p-value. For an exact p-value in a list with an approximate
  one, that it isn't below is only tested.

These hold for the text that a p-value's `short_form` returns:
- It ends in `(approximate)` just when the p-value is approximate. A pair's does just when its
  adjusted p-value is.
- It has each star just when the unrounded value is below that star's threshold, and the right one
  of `<`, `=` and `>`. An approximation's stars can still differ from the exact p-value's.
- A figure after `p = ` is from .001 to .999. For an exact p-value, it's the ratio correctly
  rounded.

### Checked on every call
An exact p-value is above 0 and at most 1, and no count overflows. With at most 200 values in all,
the ranks agree with your comparison for every pair.

### Only tested
- Small samples and the three "always exact" shapes get an exact result. The proofs say that it's
  right when they do, but not that any count fits the work limit.
- A count charges its work and its largest table to the limit, and gives up early only when its work
  wouldn't fit.
- Good data causes no panic, and other types and comparisons work. That includes the p-values of
  floats, `signed_rank` and `pairwise` refusing a NaN, and the checks of a comparison above 200
  values.
- Large samples don't overflow, whatever the limit. The one exception is that a matchup's Ints would
  overflow at about 3 billion values a side.
- The approximations, U, H, the positive rank total and the mean ranks agree with the textbook's
  formulas.
- Approximate adjusted values are Holm's figures, and are equal for equal p-values.
- A Kruskal-Wallis result's matchups are right, and so are a p-value's float and the way that a
  p-value or a pair prints.
- An approximate p-value's short form is correctly rounded, and a pair's has the right positions and
  p-value.
- A whole result survives relabeling.
- The sizes in the table of those that were exact are tested on one sample each. Time and memory
  were measured by hand.

The exact counts are tested too, against trying every arrangement of small samples, and against
separate programs at some of the largest sizes.

## Working on the package
ranktests.stet is all that callers import, and NOTES.md lists the rules that a change has to keep.
Check a change with `stet prove --thorough`, and then `stet test --thorough --scripts`.

**The code that runs is in core/, and what's only proof is in core/proofs/.** A function in core/
keeps its own claims and proof steps, but every `spec fn`, `spec data` and `proof fn` goes in
core/proofs/, where nothing is compiled. A file there that's named after one in core/ holds that
file's definitions and lemmas. The other four are modules of their own: arrangements and deal_spec
say what the counts are counts of, fractions serves the claims about Holm's method, and tie_lemmas
shows that a tie can be dealt all at once. proved.stet, at the top, is only proof too.

| To find | Look in core/ at |
|-|-|
| how values become ranks | ranking |
| the three tests | rank_sum, signed_rank and kruskal_wallis, with tails, chi_squared and matchup |
| the counting for the first two | subsets, with distribution and starts |
| the counting for Kruskal-Wallis | deal_counter |
| the arithmetic on counts | binomials and words |
| the work limit and its charges | work, and fallback for the switch to an approximation |
| p-values | p_value, short_form and ratios |
| comparing in pairs | pairs and holm |

A .tests file in core/ tests the module beside it, and tests/ tests the package as a caller sees it,
with a file for each subject. There, model.tests is the textbook's slow version, which must share no
code with core/, and the shared helpers are in samples.stet, p_values.tests and script_checks.stet.
The scripts in test/ run the largest inputs. slow/large_samples.stet counts millions of values,
which takes about half an hour, so it's run by hand.
