// Arithmetic for things that repeat.

import ./totals

pub type Period = Int where it >= 1

// Returns how many moves of this stride it takes to come back to the same place, modulo `modulus`.
pub fn of_stride(stride: Int, modulus: Int) -> Period {
  require stride > Int.min_value(), modulus >= 1

  modulus / modulus.gcd(stride)
}

// Of `count` things that repeat with this period, visits just the first period, in order. Each
// visit gets an index, and how many of the things are like that one.
pub inline fn for_first(count: Size, period: Period, visit: fn(Size, Size)) {
  whole_periods = count / period
  left_over = count % period
  for index in 0..min(period, count) { visit(index, whole_periods + Int(index < left_over)) }
}

// Adds up term(0) to term(count - 1), for terms that repeat with this period.
pub inline fn sum(count: Size, period: Period, term: fn(Size) -> Int) -> Int {
  var total = 0
  for_first(count, period, (index, times) => { totals.add(edit total, term(index), times) })
  total
}
