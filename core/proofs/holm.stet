// Why one pass over the sorted p-values gives Holm's figures.

part of holm

// Says whether `order` lists positions from the smallest fraction's up.
spec fn is_rising(all: [Fraction], order: [Int]) -> Bool {
  (every origin in order { 0 <= origin < all.size }) and every j in 0..order.size {
    every i in 0..=j { all[order[i]].is_at_most(all[order[j]]) }
  }
}

proof fn all_transitive(p_values: [PValue]) {
  claim every a in p_values {
    every b in p_values {
      every c in p_values {
        if fraction(a).is_at_most(fraction(b)) and fraction(b).is_at_most(fraction(c)) {
          fraction(a).is_at_most(fraction(c))
        }
      }
    }
  }
}

// The fractions from some place up are all at least the one there, and only they can be at least
// one that's above the place before.
proof fn count_from(all: [Fraction], order: [Int], place: Int, p: Fraction) {
  require is_permutation(order, range_list(0, all.size)), is_rising(all, order)
  require 0 <= place < order.size, p.is_chance(), every other in all { other.is_chance() }

  spec higher = all.count(other => p.is_at_most(other))
  claim if p == all[order[place]] { higher >= all.size - place }
  claim if place == 0 or not p.is_at_most(all[order[place - 1]]) { higher <= all.size - place }

  spec sorted = order.map(origin => all[origin])

  // Sorting doesn't change the count, which is why the p-values' order doesn't matter.
  prove higher == sorted.count(other => p.is_at_most(other))
  prove higher
    == sorted[..place].count(other => p.is_at_most(other))
      + sorted[place..].count(other => p.is_at_most(other))
  prove if p == all[order[place]] {
    sorted[place..].count(other => p.is_at_most(other)) == all.size - place
  }

  prove every i in 0..place {
    if p.is_at_most(sorted[i]) { p.is_at_most(sorted[place - 1]) }
  }
}

// The figure at one place is the larger of its own product and the figure before it.
proof fn next_figure(
  all: [Fraction],
  order: [Int],
  place: Int,
  previous: Fraction,
  figure: Fraction,
) {
  require is_permutation(order, range_list(0, all.size)), is_rising(all, order)
  require 0 <= place < order.size, previous.is_chance(), every p in all { p.is_chance() }
  require place == 0 or is_figure(previous, all[order[place - 1]], all)

  spec own = all[order[place]]
  spec product = own.times(all.size - place)

  require figure == if place > 0 and product.is_at_most(previous) { previous } else { product }

  claim is_figure(figure, own, all)

  fractions.times_rises(own, all.size - place, own, all.size - place)
  prove figure.is_chance()
    and product.is_at_most(figure)
    and (place == 0 or previous.is_at_most(figure))
  prove every p in all {
    if p.is_at_most(own) { product_for(p, all).is_at_most(figure) }
  } by {
    spec higher = all.count(other => p.is_at_most(other))
    if place > 0 and p.is_at_most(all[order[place - 1]]) {
      fractions.is_transitive(product_for(p, all), previous, figure)
    } else {
      count_from(all, order, place, p)
      fractions.times_rises(p, higher, own, all.size - place)
    }
  }

  // A new figure is no more than its own p-value's product, which counts any equal ones before it.
  if place == 0 or not product.is_at_most(previous) {
    count_from(all, order, place, own)
    fractions.times_rises(own, all.size - place, own, all.count(other => own.is_at_most(other)))
  }
}
