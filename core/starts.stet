// The tied items that a table of subsets starts from. If they're most of the items, a subset has to
// take nearly a fixed number of them to reach a span, and the table can leave out those with fewer.

part proofs/starts

import ./binomials { binomial }
import ./proofs/arrangements { repeated, subsets_up_to }

// `size` items that each score `score`, of which a subset takes at least `fewest`.
pub data Start { score: i128, size: Size, fewest: Size } where score > 0 and fewest <= size

pub fn Start.empty() -> Start { Start { score: 1, size: 0, fewest: 0 } }

// Returns the least total of any subset.
pub fn Start.lowest(self) -> i128 { @fewest * @score }
