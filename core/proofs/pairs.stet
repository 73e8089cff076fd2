// Which pairs of samples are to be compared, and in what order.

part of pairs

pub spec fn is_compared(first: Int, second: Int, count: Int, control: Int?) -> Bool {
  0 <= first < count and match control {
    some(at) => second == at and first != at
    none => first < second < count
  }
}

// Says whether a list has just the pairs to be compared, each once, in order of the first position
// and then the second.
pub spec fn lists_all(listed: [(Int, Int)], count: Int, control: Int?) -> Bool {
  (every pair in listed { is_compared(pair.0, pair.1, count, control) })
    and (every first in 0..count {
      every second in 0..count {
        if is_compared(first, second, count, control) { listed.has((first, second)) }
      }
    })
    and is_rising(listed)
}

spec fn is_rising(listed: [(Int, Int)]) -> Bool {
  every j in 0..listed.size {
    every i in 0..j {
      listed[i].0 < listed[j].0 or (listed[i].0 == listed[j].0 and listed[i].1 < listed[j].1)
    }
  }
}
