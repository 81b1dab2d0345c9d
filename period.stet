// Arithmetic for things that repeat.

// Returns how many moves of this stride it takes to come back to the same place, modulo `modulus`.
pub fn of_stride(stride: Int, modulus: Int) -> Int { modulus / modulus.gcd(stride) }

// Of `count` things that repeat with this period, visits just the first period, in order. Each
// visit gets an index, and how many of the things are like that one.
pub fn for_first(count: Int, period: Int, visit: fn(Int, Int)) {
  whole_periods = count / period
  left_over = count % period
  for index in 0..min(period, count) { visit(index, whole_periods + Int(index < left_over)) }
}

// Adds up term(0) to term(count - 1), for terms that repeat with this period.
pub fn sum(count: Int, period: Int, term: fn(Int) -> Int) -> Int {
  var total = 0
  for_first(count, period, (index, times) => { total += term(index) * times })
  total
}
