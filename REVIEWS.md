# Reviews

## 2027-01-06, of commit 1077940
**No bug found.**

### What I tried
I called the package from programs that aren't committed.
- 12,000 random calls of the three tests and `pairwise`, with heavy ties, infinities, -0.0, every
  alternative and various work limits. Counts, approximations, statistics, matchups and adjusted
  values all matched a separate model in Python.
- About 52,000 lists through `adjust`, `value()`, printing and `short_form`, against exact fractions.
  They had ratios and floats at and beside every figure, halfway point and star's threshold, equal
  p-values, mixed labels, and ratios too small for a float.
- 2,100 samples of the two promised rare-event shapes, many at their largest, one value against
  5,000,000, and 20 samples for each size in README.md's table. All were labeled exact.
- About 5,300 large or awkward inputs, with up to 6,000,000 values or 100,000 groups. None panicked,
  and no single test passed README.md's 1.5 seconds and 330 MB.
- i8, i128, u64, F32, Decimal and ranged differences at or near the ends of their ranges; texts,
  tuples, records and durations; each refusal; the largest work limit; and 3,000 samples of over 200
  values under a tolerance, which kept NOTES.md's rule.

### Known gaps, for the owner to decide
README.md or NOTES.md names each of these, so they aren't counted as bugs. The worst is first.

1. **A short form can carry the wrong stars, with nothing to say that it's approximate.** This is
   NOTES.md's open question, and SPEC.md says that an approximation is always labeled. Should the
   short form have a mark? At the default limit:

   | Data | Reads | Exact p-value |
   |-|-|-|
   | Rank-sum of 4 events in 50,000 against none in 50,000 | `p = .045*` | 0.125, no star |
   | Rank-sum of 1 event in 20,000 against 1 in 2,000,000 | `p < .001***` | 0.0197, one star |
   | Kruskal-Wallis on (1), (2) and (3 to 5,002) | `p = .050*` | 6 of 25,015,002, three stars |

   The last is still approximate at four times the default limit.
2. **Above 200 values, a NaN can get by and give a wrong result labeled exact.** Take a NaN and 99
   ones, against a NaN, 99 nines and a NaN, compared by `not (a > b)`. Rank-sum gives
   `0 wins, 10,100 ties, 0 losses` and `1 (exact)`, though every one is below every nine. With 98 of
   each it's refused, and so it is with `<=`. Should it be refused at any size? If not, the first
   sentence of NOTES.md's rule 6 says too much.

## 2027-01-06, of commit 4a8c197
**One bug found.** It needs millions of values and a work limit far above the default.

### Bug: rank-sum panics on very large samples when the limit is raised
- **Input:** 4 events in 1,500,000 against none in 1,500,000.
  ```stet
  first = List.filled_by(1_500_000, i => if i < 4 { 1 } else { 0 })
  second = List.filled(1_500_000, 0)
  ranktests.rank_sum(first, second, (a, b) => a <= b, work_limit: 2000 * ranktests.default_work_limit)
  ```
  The default limit, and 1,000 times it, give `0.0455 (approximate)`, which wrongly earns a star. For
  rare events, README.md says to "raise the limit until the result is exact".
- **Right answer:** `0.125 (exact)`, the chance that all four events fall in one sample, which is
  2 × C(1,500,000, 4) / C(3,000,000, 4). If the count would pass the limit, it's a labeled
  approximation. NOTES.md's rules 6 and 7 accept this data and this limit.
- **What it did:** it ran for five minutes, and then ended the caller's program with
  `stopped: Overflow` at core/rank_sum.stet:157, "The result doesn't fit its integer type."

At that limit, `kruskal_wallis` panics in the same way on two such samples of 1,350,000. With
1,300,000 in each, `rank_sum` gives `0.125 (exact)`.

### What else I tried
I installed the package in another project with `stet add`, and called it from there. None of this
showed a fault.
- 300 sign tests of up to 12,000 pairs and two-level rank-sum tests of up to 4,000 a side, at 20
  times the default limit. Each ratio equaled the binomial or hypergeometric one.
- 300 small inputs at 30 limits each. Each had one approximation and one exact answer, and a higher
  limit never made it approximate again.
- 222 samples whose groups really differ, up to no overlap, at 19 of the sizes in README.md's table
  and with every alternative. All were labeled exact.
- 500 tasks calling at once, Bools as values, 1,000 samples in pairs (2.4 seconds), 100 samples
  against a control of 1,000,000 (19 seconds), and printing a p-value of 2,600,000 bits.

### Known gaps, for the owner to decide
The first review's two gaps still stand. README.md names these as well, so they aren't counted as bugs.

1. **Float differences that should tie can change an exact p-value a lot.** Five pairs that go from
   0.1 to 0.2, and one from 0.3 to 0.2, give `0.0625 (exact)`. In whole tenths they give
   `0.219 (exact)`. Is README.md's warning enough?
2. **Raising the limit can be slow, and nothing says how far to raise it.** 4 events against none took
   0.3 seconds with 50,000 a side, 5 with 200,000 and 229 with 1,300,000. A Python script for just
   that case got both unreduced counts in about a second. Kruskal-Wallis on three untied groups of 30
   took 43 seconds and 2 GB at 40 times the default, and was still approximate.
3. **`adjust` has no limit, and is slow on the ratios of large samples.** 10,000 p-values from rare
   events in about 20,000 a side took 20 seconds. The tests that make them take much longer still.
