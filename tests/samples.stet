// Data for the tests, and ways to make more. The scripts in test/ and slow/ use it too.

// With five grades, most samples have ties.
pub type Grade = Int where 1 <= it <= 5

// Two samples of ratings, and some paired differences with two zeros among them.
pub const ratings: List<List<Int>> = [[4, 5, 5, 3, 5], [2, 3, 1, 3, 4]]
pub const changes: List<Int> = [2, 1, 0, 1, -1, 3, 2, 0, 1, 2]

// Three samples of grades, each higher than the one before.
pub const grades: List<List<Int>> = [[1, 2, 2, 3, 1], [3, 4, 3, 5, 2, 4], [5, 5, 4, 5, 3]]

// It can't be copied, and has no order of its own.
pub unique data Runner { seconds: Int }

pub fn at_most(a: Int, b: Int) -> Bool { a <= b }

pub fn ints(sample: [Grade]) -> List<Int> { sample.map(grade => Int(grade)) }

// Relabels grades in a way that keeps their order.
pub fn in_words(sample: [Grade]) -> List<Str> {
  sample.map(grade => ["awful", "bad", "fair", "good", "great"][grade - 1])
}

pub fn among_zeros(values: List<Int>, size: Size) -> List<Int> {
  values + List.filled(size - values.size, 0)
}

// An event is a 1 among 0s.
pub fn events(count: Size, size: Size) -> List<Int> { among_zeros(List.filled(count, 1), size) }
