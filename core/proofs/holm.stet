// What Holm's figures are, and why one pass over the sorted p-values gives them.

part of holm

// An exact p-value's value. The claims never ask for an approximate one's.
pub spec fn fraction(p: PValue) -> Fraction {
  claim result.is_chance()

  :exact(ratio) = p else return Fraction { top: 1, bottom: 1 }
  Fraction { top: ratio.extreme.value(), bottom: ratio.all.value() }
}

// A p-value is multiplied by the number of those that are at least as high. That's m for the
// smallest, m - 1 for the next and so on, with no need to say which of two equal ones comes first.
pub spec fn product_for(p: Fraction, all: [Fraction]) -> Fraction {
  p.times(all.count(other => p.is_at_most(other)))
}

// Holm's figure is the largest product of any p-value up to one's own.
pub spec fn is_figure(figure: Fraction, own: Fraction, all: [Fraction]) -> Bool {
  (every p in all {
    if p.is_at_most(own) { product_for(p, all).is_at_most(figure) }
  }) and any p in all { p.is_at_most(own) and figure.is_at_most(product_for(p, all)) }
}

// The sort is only known to be right if it could compare any two ratios, which it can unless
// multiplying them runs out of memory.
pub spec fn can_compare(p_values: [PValue]) -> Bool {
  every a in p_values {
    every b in p_values { is_below(a, b) returns _ }
  }
}

// Each result has the right label, and if that's exact it's Holm's figure.
pub spec fn is_adjustment(adjusted: [PValue], p_values: [PValue]) -> Bool {
  is_exact = p_values.all(p => p is :exact(_))
  adjusted.size == p_values.size
    and (every p in adjusted { (p is :exact(_)) == is_exact })
    and if is_exact and can_compare(p_values) {
      every i, own in p_values {
        is_figure(fraction(adjusted[i]), fraction(own), p_values.map(p => fraction(p)))
      }
    } else {
      true
    }
}

// A result is from its own p-value to 1. This leaves out an exact one that was rounded to a float.
pub spec fn is_within_bounds(adjusted: PValue, own: PValue) -> Bool {
  match (adjusted, own) {
    (:exact(_), :exact(_)) => fraction(own).is_at_most(fraction(adjusted))
    (:approximate(raised), :approximate(chance)) => chance <= raised <= 1.0
    (:approximate(raised), :exact(_)) => raised <= 1.0
    (:exact(_), :approximate(_)) => false
  }
}

// Says whether `order` lists positions from the smallest fraction's up.
spec fn is_rising(all: [Fraction], order: [Int]) -> Bool {
  (every origin in order { 0 <= origin < all.size }) and every j in 0..order.size {
    every i in 0..=j { all[order[i]].is_at_most(all[order[j]]) }
  }
}

proof fn all_transitive(p_values: [PValue]) {
  claim every a in p_values {
    every b in p_values {
      every c in p_values {
        if fraction(a).is_at_most(fraction(b)) and fraction(b).is_at_most(fraction(c)) {
          fraction(a).is_at_most(fraction(c))
        }
      }
    }
  }
}

// The fractions from some place up are all at least the one there, and only they can be at least
// one that's above the place before.
proof fn count_from(all: [Fraction], order: [Int], place: Int, p: Fraction) {
  require is_permutation(order, range_list(0, all.size)), is_rising(all, order)
  require 0 <= place < order.size, p.is_chance(), every other in all { other.is_chance() }

  spec higher = all.count(other => p.is_at_most(other))
  claim if p == all[order[place]] { higher >= all.size - place }
  claim if place == 0 or not p.is_at_most(all[order[place - 1]]) { higher <= all.size - place }

  spec sorted = order.map(origin => all[origin])

  // Sorting doesn't change the count, which is why the p-values' order doesn't matter.
  prove higher == sorted.count(other => p.is_at_most(other))
  prove higher
    == sorted[..place].count(other => p.is_at_most(other))
      + sorted[place..].count(other => p.is_at_most(other))
  prove if p == all[order[place]] {
    sorted[place..].count(other => p.is_at_most(other)) == all.size - place
  }

  prove every i in 0..place {
    if p.is_at_most(sorted[i]) { p.is_at_most(sorted[place - 1]) }
  }
}

// The figure at one place is the larger of its own product and the figure before it.
proof fn next_figure(
  all: [Fraction],
  order: [Int],
  place: Int,
  previous: Fraction,
  figure: Fraction,
) {
  require is_permutation(order, range_list(0, all.size)), is_rising(all, order)
  require 0 <= place < order.size, previous.is_chance(), every p in all { p.is_chance() }
  require place == 0 or is_figure(previous, all[order[place - 1]], all)

  spec own = all[order[place]]
  spec product = own.times(all.size - place)

  require figure == if place > 0 and product.is_at_most(previous) { previous } else { product }

  claim is_figure(figure, own, all)

  fractions.times_rises(own, all.size - place, own, all.size - place)
  prove every p in all {
    if p.is_at_most(own) { product_for(p, all).is_at_most(figure) }
  } by {
    spec higher = all.count(other => p.is_at_most(other))
    if place > 0 and p.is_at_most(all[order[place - 1]]) {
      fractions.is_transitive(product_for(p, all), previous, figure)
    } else {
      count_from(all, order, place, p)
      fractions.times_rises(p, higher, own, all.size - place)
    }
  }

  // A new figure is no more than its own p-value's product, which counts any equal ones before it.
  if place == 0 or not product.is_at_most(previous) {
    count_from(all, order, place, own)
    fractions.times_rises(own, all.size - place, own, all.count(other => own.is_at_most(other)))
  }
}
