// The one place that chooses between counting a p-value and approximating it.

import ./p_value { PValue }
import ./ratios { Ratio }
import ./work { Budget, OverLimit }

pub fn count_or_approximate(
  work_limit: Size,
  count: fn(edit Budget) -> Ratio fails OverLimit,
  approximate: fn() -> F64,
) -> PValue {
  var budget = Budget(work_limit)
  ratio = count(edit budget) catch _ { return :approximate(approximate()) }
  :exact(ratio)
}
