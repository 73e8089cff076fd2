// Meters the work of an exact count. A step is about one operation on a 64-bit word. The meter
// reads no clock, so the same data gets the same kind of answer on every machine.

// What it costs to allocate a small list or a big.Nat, and later to free it.
pub const allocation_steps = 16

// The memory that a list or a big.Nat takes, apart from its items.
pub const list_words = 5

// The words that are charged for each Hand in a table of deals, and each total in a Distribution.
// Totals are i128s, so a hand really takes four words and a total two. The charges are lower on
// purpose, since raising them would turn some exact p-values into approximations.
pub const charged_hand_words = 3
pub const charged_total_words = 1

// What it costs to hold one more word of memory than ever before in this count. It's set high, so
// that the work limit bounds memory as well as time.
const fresh_word_steps = 40

// The field is private, so that only a Budget can say that the limit was passed.
pub type OverLimit { missing: i128 }

// `most_held` is the most words that any one table has been charged as.
pub type Budget { pub readonly left: Size, pub readonly most_held: i128 = 0 }

pub fn Budget.new(limit: Size) -> Budget {
  claim result.left == limit and result.most_held == 0

  Budget { left: limit }
}

// Pays for work that's about to be done.
pub fn Budget.spend(edit self, steps: i128) fails OverLimit {
  require steps >= 0
  claim fails == (steps > old @left)
  claim if succeeds { @left == old @left - steps }

  @foresee(steps)
  @left -= Int(steps)
}

// Pays for a table that's charged as this many words, as far as that's more than any before it.
pub fn Budget.hold(edit self, words: i128) fails OverLimit {
  spec steps = max(words - old @most_held, 0) * fresh_word_steps
  claim fails == (steps > old @left)
  claim if succeeds {
    @left == old @left - steps and @most_held == max(old @most_held, words)
  }

  if words <= @most_held { return }
  @spend((words - @most_held) * fresh_word_steps)
  @most_held = words
}

// Gives up early on a count that's certain to spend at least this much more. `steps` must never be
// an overestimate, or a count that fits the limit would be approximated.
pub fn Budget.foresee(self, steps: i128) fails OverLimit {
  claim fails == (steps > @left)

  if steps > @left { fail OverLimit { missing: steps - @left } }
}
