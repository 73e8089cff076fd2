// Meters the work of an exact count. A step is about one operation on a 64-bit word. The meter
// reads no clock, so the same data gets the same kind of answer on every machine.

// What it costs to allocate a small list or a big.Nat, and later to free it.
pub const allocation_steps = 16

// The field is private, so that only a Budget can say that the limit was passed.
pub type OverLimit { missing: i128 }

pub type Budget { pub readonly left: Size }

pub fn Budget.new(limit: Size) -> Budget { Budget { left: limit } }

// Pays for work that's about to be done.
pub fn Budget.spend(edit self, steps: i128) fails OverLimit {
  require steps >= 0

  @foresee(steps)
  @left -= Int(steps)
}

// Gives up early on a count that's certain to spend at least this much more. `steps` must never be
// an overestimate, or a count that fits the limit would be approximated.
pub fn Budget.foresee(self, steps: i128) fails OverLimit {
  if steps > @left { fail OverLimit { missing: steps - @left } }
}
