# ranktests
Exact rank-sum, signed-rank and Kruskal-Wallis tests for Stet. SPEC.md says what it's to do.
