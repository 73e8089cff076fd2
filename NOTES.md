# Notes

## Rules that must always hold
1. Only the order of my values matters. Relabeling them in a way that keeps their order leaves an
   unpaired test's result identical, and a comparison in pairs too.
2. Values that tie share the average of the ranks that they cover.
3. A test's exact p-value is the number of arrangements at least as extreme as mine, over the number
   of all arrangements, with the ties just as they fell. Nothing in it is rounded or reduced.
4. A test's p-value is approximate only if counting would pass the work limit, and an adjusted one
   just when any of those adjusted together is. Its label always says which it is: a short form has
   `(approximate)` just when its p-value is approximate, and a pair's goes by its adjusted p-value.
5. Wins, ties and losses count each pair once, for the right side.
6. An empty sample is refused and not given a p-value. So is a NaN, at any size, under `<=` and among
   paired differences. Data that can be ranked is accepted.
7. With at most 200 values in all, I never get ranks that my comparison contradicts, for any pair and
   either way round, whatever the work limit.
8. Each count gets the whole work limit that I pass, even above the default. Memory is charged to it
   as well as time, though it isn't a firm cap on memory.
9. At the default limit, these get an exact p-value, whatever the alternative and whichever sample
   comes first:
   - rank-sum where all but at most 20 values are one tie, for up to 20,000 in each sample, or up to
     5,000 against up to 500,000
   - Kruskal-Wallis on three groups of up to 10,000 each, with only two different values, of which
     one occurs at most 20 times
   - rank-sum of one value against up to 1,000,000 others
10. An adjusted p-value is never below its own p-value, or above 1. An exact one is exactly Holm's
    figure, whatever the p-values' order.
11. When samples are compared in pairs, a pair's own result is always the rank-sum test's, with my
    alternative and my work limit.
12. A short form goes by the unrounded value. It has a star just when that's below the star's
    threshold of 0.05, 0.01 or 0.001. A figure after `p = ` is that value correctly rounded to three
    places, with a half going up, and is never .000 or 1.000.
13. Data that a test or a comparison in pairs accepts never makes it overflow, whatever the work
    limit, and neither the samples' size nor the work limit has a cap. The one exception is that a
    matchup's wins, ties and losses are Ints, which would overflow at about 3 billion values a side.

## Other rules
- If every value ties, or every difference is zero, the p-value is 1 and H is 0.
- Infinite differences are accepted, and rank above all others.
- Above 200 values, a comparison is checked on each value with itself, with its neighbors in sorted
  order, with both ends of its tie and with the values on either side of that tie. So under a fixed
  tolerance, the data is refused, or else a higher value never ranks lower, equal values share a
  rank, and a tie spans at most twice the tolerance.
- Comparing in pairs fails with the first of these that applies: fewer than two samples, an empty
  sample, a control that isn't a sample's position, and values that can't be put in order.
- Asking a Kruskal-Wallis result for the matchup of a group that it doesn't have panics, as a bad
  index does.
- An exact p-value that's adjusted with approximate ones is first rounded up to a float, so that
  rounding can't break rule 10. One too small for a float becomes the least float above 0.
- A p-value prints with three significant digits, or as "<1e-300". One too small for a float has a
  `value()` of 0, though an exact one's ratio is still right.
- An approximate p-value's short form goes by the float's exact value. The float 0.0045 is a little
  under 9/2,000, so it reads `p = .004** (approximate)`, where that ratio reads `p = .005**`.
- Printing a hand-made NaN panics, and so does asking for its short form. A hand-made value below 0
  reads `p < .001*** (approximate)`, and one above 1 reads `p > .999 (approximate)`.
