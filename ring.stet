// Vectors with a count for each of n banks, where n is a power of two.

import ./bank_set { BankSet }
import ./layout { max_banks }

// The counts are stored twice over, so that they can be rotated just by where they're loaded from.
pub type Ring<n> { counts: [u32; 2 * n] }

pub inline fn Ring.empty() -> Ring<n> { Ring { counts: [0; 2 * n] } }

// A count of one in bank 0.
pub inline fn Ring.one() -> Ring<n> {
  var ring = Ring<n>.empty()
  (ring.counts[0], ring.counts[n]) = (1, 1)
  ring
}

pub inline fn Ring.set(edit self, counts: [u32; n]) {
  for k in 0..n { @counts[k] = counts[k] }
  for k in 0..n { @counts[n + k] = counts[k] }
}

pub inline fn Ring.get(self) -> [u32; n] { @rotated(0) }

pub inline fn Ring.first(self) -> u32 { @counts[0] }

// Whether every bank has the same count.
pub inline fn Ring.is_flat(self) -> Bool {
  var differences: u32 = 0
  for k in 0..n { differences |= @counts[k] ^ @counts[0] }
  differences == 0
}

// The counts after each has moved `by` banks further on.
pub inline fn Ring.rotated(self, by: Int) -> [u32; n] {
  first = -by & (n - 1)
  var counts = [u32(0); n]
  for k in 0..n { counts[k] = @counts[first + k] }
  counts
}

// If these count where a block's corner is, this adds up where all of its banks are.
pub inline fn Ring.spread(self, block: BankSet, onto: [u32; n]) -> [u32; n] {
  var total = onto
  bank_set.for_each(block & (u64.max_value() >> (max_banks - n)), bank => {
    total = sum(total, @rotated(bank))
  })

  total
}

pub inline fn load<n>(table: [u32], at: Size) -> [u32; n] {
  require at + n <= table.size

  var counts = [u32(0); n]
  for k in 0..n { counts[k] = table[at + k] }
  counts
}

pub inline fn store<n>(edit table: [u32], at: Size, counts: [u32; n]) {
  require at + n <= table.size

  for k in 0..n { table[at + k] = counts[k] }
}

pub inline fn least<n>(counts: [u32; n]) -> u32 {
  var lowest = u32.max_value()
  for k in 0..n { lowest = min(lowest, counts[k]) }
  lowest
}

pub inline fn sum<n>(a: [u32; n], b: [u32; n]) -> [u32; n] {
  var total: [u32; n] = [0; n]
  for k in 0..n { total[k] = a[k] + b[k] }
  total
}

pub inline fn dot<n>(a: [u32; n], b: [u32; n]) -> u32 {
  var products = [u32(0); n], total = 0
  for k in 0..n { products[k] = u32(u64(a[k]) * u64(b[k])) }
  for k in 0..n { total += products[k] }
  u32(total)
}

// The counts after each has moved half way round the banks.
pub inline fn half_turned<n>(counts: [u32; n]) -> [u32; n] {
  var turned = [u32(0); n]
  for k in 0..n { turned[k] = counts[(k + n / 2) % n] }
  turned
}
