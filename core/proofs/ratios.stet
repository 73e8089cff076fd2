// What it means for a ratio to be correctly rounded.

part of ratios

// The ratio is from half a thousandth below the figure to just under half a thousandth above it.
internal spec fn Ratio.rounds_to(self, figure: Int) -> Bool {
  (2 * figure - 1) * @all.value() <= 2000 * @extreme.value() < (2 * figure + 1) * @all.value()
}
