// Why of_multiples counts no more multiples than there are.

part of series

// Whether a bank is one of those 2^gap_bits apart, and `inverse` sorts it before `reach`.
spec fn is_visited(bank: Int, gap_bits: Int, inverse: Int, reach: Int, n: BankCount) -> Bool {
  0 <= gap_bits <= 6 and bank % (1 << gap_bits) == 0 and bank * inverse % n < reach
}

spec fn visited(banks: Int, gap_bits: Int, inverse: Int, reach: Int, n: BankCount) -> Int {
  range_list(0, banks).count(bank => is_visited(bank, gap_bits, inverse, reach, n))
}

proof fn all_are_visited(gap_bits: Int, n: BankCount) {
  require n.is_power_of_two(), 0 <= gap_bits <= n.trailing_zeros()
  claim visited(n, gap_bits, 0, 1, n) == n >> gap_bits

  prove every banks in 0..=n {
    visited(banks, gap_bits, 0, 1, n) == banks.ceil_div(1 << gap_bits)
  }
}

// An odd factor gives each bank its own place in the order, so few come before `reach`.
proof fn early_are_few(gap_bits: Int, inverse: Int, reach: Int, n: BankCount) {
  require n.is_power_of_two(), 0 <= gap_bits <= n.trailing_zeros(), 0 <= inverse < n, 0 <= reach < n
  require reach % (1 << gap_bits) == 0, reach == 0 or inverse % 2 == 1
  claim visited(n, gap_bits, inverse, reach, n) <= reach >> gap_bits

  early = range_list(0, n).filter(bank => is_visited(bank, gap_bits, inverse, reach, n))

  prove every a in early {
    every b in early {
      a == b or place(a, gap_bits, inverse, n) != place(b, gap_bits, inverse, n)
    }
  } by {
    places_differ(a, b, gap_bits, inverse, n)
  }

  prove early.all_distinct(bank => bank)
  pigeonhole_in_range(early, bank => place(bank, gap_bits, inverse, n), 0, reach >> gap_bits)
}

spec fn place(bank: Int, gap_bits: Int, inverse: Int, n: BankCount) -> Int {
  opaque

  if 0 <= gap_bits <= 6 { (bank * inverse % n) >> gap_bits } else { 0 }
}

proof fn places_differ(a: Bank, b: Bank, gap_bits: Int, inverse: Bank, n: BankCount) {
  require n.is_power_of_two(), 0 <= gap_bits <= 6, a < n, b < n, inverse % 2 == 1
  require a % (1 << gap_bits) == 0, b % (1 << gap_bits) == 0
  claim a == b or place(a, gap_bits, inverse, n) != place(b, gap_bits, inverse, n) by bits
}
