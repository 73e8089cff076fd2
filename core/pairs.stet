// Which samples are compared with which, and what's found for each pair.

import ./matchup { Matchup }
import ./p_value { PValue }

// `first` and `second` are the samples' positions. `p_value`, `matchup` and `statistic` are what
// the rank-sum test gives for those two, and `adjusted` allows for the other pairs.
pub data Pair {
  first: Int,
  second: Int,
  p_value: PValue,
  adjusted: PValue,
  matchup: Matchup,
  statistic: F64,
}

pub Pair is Shown {
  fn text(self) -> Text {
    "{@first} against {@second}: {@matchup}, p = {@p_value}, adjusted {@adjusted}"
  }
}

// Lists the positions to compare among this many samples: each other one against the control if
// there is one, or else every pair.
pub fn positions(count: Size, control: Int?) -> List<(Int, Int)> {
  var found = List<(Int, Int)>()
  for first in 0..count {
    match control {
      some(second) => if first != second { found.push((first, second)) }
      none => for second in first + 1..count { found.push((first, second)) }
    }
  }

  found
}
