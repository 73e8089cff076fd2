// What a short form has to say, in terms of the unrounded p-value.

part of p_value

spec fn PValue.is_below_one_in(self, n: u16) -> Bool {
  match self {
    :exact(ratio) => n * ratio.extreme.value() < ratio.all.value()
    :approximate(chance) => chance < 1.0 / F64(n)
  }
}

spec fn PValue.is_nearly_one(self) -> Bool {
  match self {
    :exact(ratio) => 1000 * ratio.extreme.value() > 999 * ratio.all.value()
    :approximate(chance) => chance > 0.999
  }
}

spec fn PValue.earned_stars(self) -> Str {
  if @is_below_one_in(1000) { return "***" }
  if @is_below_one_in(100) { return "**" }
  if @is_below_one_in(20) { "*" } else { "" }
}

// Reads three digits, and gives -1 for anything else.
spec fn figure_in(text: [u8]) -> Int {
  if text.size != 3 or text.any(byte => not ('0' <= byte <= '9')) { return -1 }
  100 * (text[0] - '0') + 10 * (text[1] - '0') + (text[2] - '0')
}
