// Which samples are compared with which, and what's found for each pair.

part proofs/pairs

import ./matchup { Matchup }
import ./p_value { PValue }

// `first` and `second` are the samples' positions. `p_value`, `matchup` and `statistic` are what
// the rank-sum test gives for those two, and `adjusted` allows for the other pairs.
pub data Pair {
  first: Int,
  second: Int,
  p_value: PValue,
  adjusted: PValue,
  matchup: Matchup,
  statistic: F64,
}

pub Pair is Shown {
  fn text(self) -> Text {
    "{@first} against {@second}: {@matchup}, p = {@p_value}, adjusted {@adjusted}"
  }
}

// Returns the pair as a journal wants it, as in "0 against 2: adjusted p = .048*". Its label,
// like its figure, is the adjusted p-value's.
pub fn Pair.short_form(self) -> Text {
  claim result.ends_with(" (approximate)") == (@adjusted is :approximate(_))

  "{@first} against {@second}: adjusted {@adjusted.short_form()}"
}

// Lists the positions to compare among this many samples: each other one against the control if
// there is one, or else every pair.
pub fn positions(count: Size, control: Int?) -> List<(Int, Int)> {
  claim lists_all(result, count, control)

  var found = List<(Int, Int)>()
  for first in 0..count {
    match control {
      some(second) => if first != second { found.push((first, second)) }
      none => for second in first + 1..count {
        invariant is_rising(found)
        invariant every pair in found {
          (pair.0 < first or (pair.0 == first and pair.1 < second))
            and is_compared(pair.0, pair.1, count, control)
        }

        invariant every a in 0..first {
          every b in 0..count {
            if is_compared(a, b, count, control) { found.has((a, b)) }
          }
        }

        invariant every b in first + 1..second { found.has((first, b)) }

        found.push((first, second))
      }
    }
  }

  found
}
