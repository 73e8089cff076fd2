// Writes the short forms of ratios whose numbers have 100 million bits, and of a million small
// p-values. The times are printed and not checked, since they depend on the machine.
import big { Nat }
import ranktests { PValue, Ratio }
import /tests/script_checks { Surprise }

fn check(extreme: Nat, all: Nat, expected: Str) {
  p = PValue.exact(Ratio { extreme, all })
  start = Clock.monotonic()
  found = p.short_form()
  Console.print("{found} from {all.bit_length()} bits: {Clock.monotonic() - start}")
  if found != expected { fail Surprise { what: "{found}, and not {expected}" } }
}

fn main() {
  one = Nat.from_u64(1)
  scale = one.shl(100_000_000).checked_sub(one) else panic("it isn't 0")
  all = scale.mul(Nat.from_u64(2000))
  for (halves, below, at) in [(9, "p = .004**", "p = .005**"), (100, "p = .050*", "p = .050")] {
    extreme = scale.mul(Nat.from_u64(u64(halves)))
    check(extreme.checked_sub(one) else panic("it isn't 0"), all, below)
    check(extreme, all, at)
  }

  start = Clock.monotonic()
  var starred = 0
  for i in 0..1_000_000 {
    found = PValue.approximate(F64(i) / 1e6).short_form()
    if found.ends_with("* (approximate)") { starred += 1 }
  }

  Console.print("a million short forms: {Clock.monotonic() - start}")
  if starred != 50_000 { fail Surprise { what: "{starred} of a million have a star" } }
}
