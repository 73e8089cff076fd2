# Reviews

## 2027-01-06, of commit 1077940
**No bug found.**

### What I tried
I called the package from programs that aren't committed.
- 12,000 random calls of the three tests and `pairwise`, with heavy ties, infinities, -0.0, every
  alternative and various work limits. Counts, approximations, statistics, matchups and adjusted
  values all matched a separate model in Python.
- About 52,000 lists through `adjust`, `value()`, printing and `short_form`, against exact fractions.
  They had ratios and floats at and beside every figure, halfway point and star's threshold, equal
  p-values, mixed labels, and ratios too small for a float.
- 2,100 samples of the two promised rare-event shapes, many at their largest, one value against
  5,000,000, and 20 samples for each size in README.md's table. All were labeled exact.
- About 5,300 large or awkward inputs, with up to 6,000,000 values or 100,000 groups. None panicked,
  and no single test passed README.md's 1.5 seconds and 330 MB.
- i8, i128, u64, F32, Decimal and ranged differences at or near the ends of their ranges; texts,
  tuples, records and durations; each refusal; the largest work limit; and 3,000 samples of over 200
  values under a tolerance, which kept NOTES.md's rule.

### Known gaps, for the owner to decide
README.md or NOTES.md names each of these, so they aren't counted as bugs. The worst is first.

1. **A short form can carry the wrong stars, with nothing to say that it's approximate.** This is
   NOTES.md's open question, and SPEC.md says that an approximation is always labeled. Should the
   short form have a mark? At the default limit:

   | Data | Reads | Exact p-value |
   |-|-|-|
   | Rank-sum of 4 events in 50,000 against none in 50,000 | `p = .045*` | 0.125, no star |
   | Rank-sum of 1 event in 20,000 against 1 in 2,000,000 | `p < .001***` | 0.0197, one star |
   | Kruskal-Wallis on (1), (2) and (3 to 5,002) | `p = .050*` | 6 of 25,015,002, three stars |

   The last is still approximate at four times the default limit.
2. **Above 200 values, a NaN can get by and give a wrong result labeled exact.** Take a NaN and 99
   ones, against a NaN, 99 nines and a NaN, compared by `not (a > b)`. Rank-sum gives
   `0 wins, 10,100 ties, 0 losses` and `1 (exact)`, though every one is below every nine. With 98 of
   each it's refused, and so it is with `<=`. Should it be refused at any size? If not, the first
   sentence of NOTES.md's rule 6 says too much.
