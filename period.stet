// Arithmetic for things that repeat.

// Returns how many moves of this stride it takes to come back to the same place, modulo `modulus`.
pub fn of_stride(stride: Int, modulus: Int) -> Int { modulus / modulus.gcd(stride) }

// Adds up term(0) to term(count - 1), for terms that repeat with this period. Only the first period
// is evaluated, in order.
pub fn sum(count: Int, period: Int, term: fn(Int) -> Int) -> Int {
  whole_periods = count / period
  left_over = count % period
  var total = 0
  for index in 0..min(period, count) {
    total += term(index) * (whole_periods + Int(index < left_over))
  }

  total
}
