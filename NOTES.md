# Notes

## Open questions
- **What is "so extreme" in a two-sided test?** With ties, a distribution can be lopsided, and the
  two usual answers differ. We count the totals that are at least as far from the mean as the
  observed one, and don't double the smaller tail. That keeps every exact p-value a count of real
  arrangements, and makes Kruskal-Wallis on two groups agree with the rank-sum test.
- **What becomes of a paired difference of zero?** It's left out before ranking, as Wilcoxon did,
  and reported as a tie. Pratt's method, which ranks zeros too, isn't offered.
- **Should rare events and tiny groups get a cheaper exact count?** Past the limit they get the usual
  approximation, with its label, and it can be wrong enough to change a conclusion. README.md has
  examples. They have few possible totals, so a count made for them could stay exact much further.
- **Should a comparison be checked on every pair?** That takes n² calls, so we don't, and one that
  isn't transitive can still get a p-value. Rock, paper and scissors are ranked 1, 2 and 3. Under
  `not (a > b)`, the values NaN, 1, NaN, 9, NaN all tie. We could check every pair of small samples.
- **Should the work limit be a firm cap on memory?** The meter charges for the largest table, up to
  100 MB by default, and not for the others that are held beside it, so a call can take 330 MB.
  Charging for them all would give a cap, but some results that are exact now would be approximate.

## Rules that must always hold
1. Only the order of my values matters. Relabeling them in a way that keeps their order leaves an
   unpaired test's result identical.
2. Values that tie share the average of the ranks that they cover.
3. An exact p-value is the number of arrangements at least as extreme as mine, over the number of
   all arrangements, with the ties just as they fell. Nothing in it is rounded or overflows.
4. I get an approximation only if counting would pass the work limit, and it always says so.
5. Wins, ties and losses count each pair once, for the right side.
6. Data that can't be ranked, such as a NaN or an empty sample, is refused and not given a p-value.
   Any other data is accepted.
7. The work limit is the one that I pass, even above the default, and it bounds memory as well as time.

## Other rules
- If every value ties, or every difference is zero, the p-value is 1 and H is 0.
- An exact ratio isn't reduced: its second count is always the number of all arrangements.
- On two samples, an exact Kruskal-Wallis p-value is the two-sided rank-sum one. Their approximations
  differ a little, since only the rank-sum's has a continuity correction.
- A p-value prints with three significant digits, or as "<1e-300". One too small for a float has a
  `value()` of 0, though an exact one's ratio is still right.
- Infinite differences are accepted, and rank above all others.
- A comparison is checked on each value with itself, with its neighbors in sorted order, with both
  ends of its tie and with the values on either side of that tie, but not on every pair.
- Under a comparison with a fixed tolerance, the data is refused, or else a higher value never ranks
  lower, equal values share a rank, and a tie spans at most twice the tolerance.
- Asking a Kruskal-Wallis result for the matchup of a group that it doesn't have panics, as a bad
  index does.
