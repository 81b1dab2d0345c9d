// Arithmetic for things that repeat. Banks and word sizes are usually powers of two, which need no
// division.

// Rounds down, even below zero.
pub inline fn quotient(number: Int, divisor: Int) -> Int {
  if divisor.is_power_of_two() {
    number >> divisor.trailing_zeros()
  } else {
    number.floor_div(divisor)
  }
}

// Is never negative.
pub inline fn remainder(number: Int, divisor: Int) -> Int {
  if divisor.is_power_of_two() { number & (divisor - 1) } else { number.floor_mod(divisor) }
}

// Returns how many moves of this stride it takes to come back to the same place, modulo `modulus`.
pub inline fn of_stride(stride: Int, modulus: Int) -> Int {
  if modulus.is_power_of_two() {
    modulus >> (stride | modulus).trailing_zeros()
  } else {
    modulus / modulus.gcd(stride)
  }
}

// The period of two things together, which is the least common multiple of theirs.
pub inline fn of_both(a: Int, b: Int) -> Int { a * of_stride(a, b) }

// Of `count` things that repeat with this period, visits just the first period, in order. Each
// visit gets an index, and how many of the things are like that one.
pub inline fn for_first(count: Int, period: Int, visit: fn(Int, Int)) {
  whole_periods = quotient(count, period)
  left_over = remainder(count, period)
  for index in 0..min(period, count) { visit(index, whole_periods + Int(index < left_over)) }
}

// Adds up term(0) to term(count - 1), for terms that repeat with this period.
pub inline fn sum(count: Int, period: Int, term: fn(Int) -> Int) -> Int {
  var total = 0
  for_first(count, period, (index, times) => { total += term(index) * times })
  total
}
