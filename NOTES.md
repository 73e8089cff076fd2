# Notes

## Open question
- Should a matchup's `wins`, `ties` and `losses` become i128s? They're Ints, so they break rule 15 for
  two samples with 2^63 pairs of values. That's about 3 billion values in each, which would take some
  300 GB to rank. They're left as they are, since callers that use them as Ints would stop compiling.
  The package's other sums hold until there are trillions of values.

## Rules that must always hold
1. Only the order of my values matters. Relabeling them in a way that keeps their order leaves an
   unpaired test's result identical, and a comparison in pairs too.
2. Values that tie share the average of the ranks that they cover.
3. A test's exact p-value is the number of arrangements at least as extreme as mine, over the number
   of all arrangements, with the ties just as they fell. Nothing in it is rounded or overflows.
4. A test gives me an approximation only if counting would pass the work limit, and it always says
   so.
5. Wins, ties and losses count each pair once, for the right side.
6. An empty sample is refused and not given a p-value. So is a NaN, at any size, under `<=` and among
   paired differences. Data that can be ranked is accepted. With at most 200 values in all, I never
   get ranks that my comparison contradicts, for any pair and either way round, whatever the work
   limit. A comparison that lets a NaN tie with everything, as "not greater than" does, is only sure
   to be caught contradicting itself at up to 200 values.
7. The work limit is the one that I pass, even above the default, and memory is charged to it as well
   as time. It needn't be a firm cap on memory: README.md's measured figure is enough.
8. At the default limit, these get an exact p-value, whatever the alternative and whichever sample
   comes first:
   - rank-sum where all but at most 20 values are one tie, for up to 20,000 in each sample, or up to
     5,000 against up to 500,000
   - Kruskal-Wallis on three groups of up to 10,000 each, with only two different values, of which
     one occurs at most 20 times
   - rank-sum of one value against up to 1,000,000 others
9. An adjusted p-value is labeled exact just when all the p-values adjusted with it are, and then
   it's exactly Holm's figure, whatever their order.
10. An adjusted p-value is never below its own p-value, or above 1.
11. When samples are compared in pairs, a pair's own result is always the rank-sum test's, with my
    alternative and my whole work limit.
12. In its short form, a p-value gets a star just when its unrounded value is below that star's
    threshold: 0.05, 0.01 or 0.001.
13. In a short form, a figure after `p = ` is the value correctly rounded to three places, with a half
    going up, and is never .000 or 1.000.
14. A short form says `(approximate)` just when its p-value is approximate. A pair's goes by its
    adjusted p-value.
15. Data that a test or a comparison in pairs accepts never makes it overflow, whatever the work
    limit. Neither the samples' size nor the limit has a cap.

## Other rules
- A two-sided test counts the totals that are at least as far from the mean as the observed one. It
  doesn't double the smaller tail, which can differ when ties make the distribution lopsided.
- A paired difference of zero is left out before ranking, as Wilcoxon did, and reported as a tie.
- If every value ties, or every difference is zero, the p-value is 1 and H is 0.
- A test's exact ratio isn't reduced: its second count is always the number of all arrangements.
- An exact p-value that's adjusted with approximate ones is first rounded up to a float, so that
  rounding can't break rule 10. One too small for a float becomes the least float above 0.
- Comparing in pairs fails with the first of these that applies: fewer than two samples, an empty
  sample, a control that isn't a sample's position, and values that can't be put in order. That last
  means that Kruskal-Wallis would refuse them together, or rank-sum a pair that's compared.
- On two samples, an exact Kruskal-Wallis p-value is the two-sided rank-sum one. Their approximations
  differ a little, since only the rank-sum's has a continuity correction.
- A p-value prints with three significant digits, or as "<1e-300". One too small for a float has a
  `value()` of 0, though an exact one's ratio is still right.
- An approximate p-value's short form goes by the float's exact value. The float 0.0045 is a little
  under 9/2,000, so it reads `p = .004** (approximate)`, where that ratio reads `p = .005**`.
- Asking for the short form of a hand-made NaN panics, as printing it does. A hand-made value below 0
  reads `p < .001*** (approximate)`, and one above 1 reads `p > .999 (approximate)`.
- Infinite differences are accepted, and rank above all others.
- Above 200 values, a comparison is checked on each value with itself, with its neighbors in sorted
  order, with both ends of its tie and with the values on either side of that tie.
- Above 200 values, under a comparison with a fixed tolerance, the data is refused, or else a higher
  value never ranks lower, equal values share a rank, and a tie spans at most twice the tolerance.
- Asking a Kruskal-Wallis result for the matchup of a group that it doesn't have panics, as a bad
  index does.
