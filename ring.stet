// Vectors with a count for each of n banks, where n is a power of two.
//
// The claims here say how the largest count and the sum of the counts grow, which is how the charts
// are proved to stay within 32 bits.

part proofs/ring

import ./bank_set { BankSet }

// The largest of some counts, or 0.
pub spec fn peak(counts: [u32]) -> Int {
  opaque

  claim every count in counts { count <= result }
  claim result == 0 or any count in counts { count == result }
  claim 0 <= result <= counts.sum()

  last = counts.last() else return 0
  max(peak(counts[..counts.size - 1]), Int(last))
}

// The counts are stored twice over, so that they can be rotated just by where they're loaded from.
pub type Ring<n> { counts: [u32; 2 * n] }
  claim is_ring_size(n) and every k in 0..n { @counts[k] == @counts[n + k] }

pub spec fn is_ring_size(n: Int) -> Bool { n is 4 | 8 | 16 | 32 | 64 }

pub spec fn Ring.peak(self) -> Int { peak(@counts[..n]) }
pub spec fn Ring.mass(self) -> Int { @counts[..n].sum() }

pub inline fn Ring.empty() -> Ring<n> {
  proved require is_ring_size(n)
  claim result.mass() == 0 and result.peak() == 0

  Ring { counts: [0; 2 * n] }
}

// A count of one in bank 0.
pub inline fn Ring.one() -> Ring<n> {
  proved require is_ring_size(n)
  claim result.mass() == 1

  var ring = Ring<n>.empty()
  (ring.counts[0], ring.counts[n]) = (1, 1)
  ring
}

pub inline fn Ring.set(edit self, counts: [u32; n]) {
  claim @peak() == peak(counts) and @mass() == counts.sum()

  for k in 0..n { @counts[k] = counts[k] }
  for k in 0..n { @counts[n + k] = counts[k] }
  prove @counts[..n] == counts[..]
}

pub inline fn Ring.get(self) -> [u32; n] { @rotated(0) }

pub inline fn Ring.first(self) -> u32 {
  claim result <= @peak()
  claim if @is_flat() { result * n == @mass() }

  proof if @is_flat() {
    sum_bounds(@counts[..n], count => count, @counts[0], @counts[0])
  }

  @counts[0]
}

// Whether every bank has the same count.
pub inline fn Ring.is_flat(self) -> Bool {
  claim if result {
    every count in @counts[..n] { count == @counts[0] }
  }

  var differences: u32 = 0
  for k in 0..n { differences |= @counts[k] ^ @counts[0] }

  differences == 0
}

// The counts after each has moved `by` banks further on.
pub inline fn Ring.rotated(self, by: Size) -> [u32; n] {
  claim peak(result) <= @peak() and result.sum() == @mass()
  claim if by < n {
    every k in 0..n { result[k] == @counts[n + k - by] }
  }

  first = -by & (n - 1)
  var counts = [u32(0); n]
  for k in 0..n { counts[k] = @counts[first + k] }
  proof @has_mass_from(first)
  counts
}

// If these count where a block's corner is, this adds up where all of its banks are.
pub inline fn Ring.spread(self, block: BankSet, onto: [u32; n]) -> [u32; n] {
  // A bank gets a count from each of the block's banks, and never the same one twice.
  spec banks = bank_set.count(block, n)
  spec gain = min(banks * @peak(), @mass())

  proved require peak(onto) + gain <= u32.max_value()
  claim peak(result) <= peak(onto) + gain and result.sum() == onto.sum() + banks * @mass()

  var total = onto, left = block & bank_set.of_first_words(n, n)
  spec var next = 0
  spec var done = 0
  while left != 0 {
    invariant 0 <= next <= n and next <= left.trailing_zeros() and left < 1 << n
    invariant done + left.count_ones() == banks and done >= 0
    invariant total.sum() == onto.sum() + done * @mass()
    invariant every k in 0..n {
      total[k] <= onto[k] + min(done * @peak(), @counts[n + k + 1 - next..n + k + 1].sum())
    }

    decreases left

    bank = left.trailing_zeros()
    proof lowest_bank_goes(left, n)
    prove (done + 1) * @peak() <= banks * @peak()
    prove every k in 0..n { @is_a_new_count(k, next, bank) } by {
      @takes_a_new_count(k, next, bank)
    }

    total = sum(total, @rotated(bank))
    left &= left - 1
    spec next = bank + 1
    spec done += 1
  }

  prove every k in 0..n { total[k] <= onto[k] + gain } by { @window_is_within_mass(k, next) }
  total
}

pub inline fn load<n>(table: [u32], at: Size) -> [u32; n] {
  require at + n <= table.size
  claim result[..] == table[at..at + n]

  var counts = [u32(0); n]
  for k in 0..n { counts[k] = table[at + k] }
  counts
}

pub inline fn store<n>(edit table: [u32], at: Size, counts: [u32; n]) {
  require at + n <= table.size
  claim every k in 0..table.size {
    table[k] == if at <= k < at + n { counts[k - at] } else { (old table)[k] }
  }

  for k in 0..n { table[at + k] = counts[k] }
}

pub inline fn least<n>(counts: [u32; n]) -> u32 {
  claim every count in counts { result <= count }

  var lowest = u32.max_value()
  for k in 0..n { lowest = min(lowest, counts[k]) }
  lowest
}

pub inline fn sum<n>(a: [u32; n], b: [u32; n]) -> [u32; n] {
  proved require every k in 0..n { a[k] + b[k] <= u32.max_value() }
  claim every k in 0..n { result[k] == a[k] + b[k] }
  claim peak(result) <= peak(a) + peak(b) and result.sum() == a.sum() + b.sum()

  var total: [u32; n] = [0; n]
  for k in 0..n { total[k] = a[k] + b[k] }

  total
}

pub inline fn dot<n>(a: [u32; n], b: [u32; n]) -> Int {
  proved require peak(a) * peak(b) <= u32.max_value()

  var products = [u32(0); n], total = 0
  for k in 0..n { products[k] = u32(u64(a[k]) * u64(b[k])) }

  for k in 0..n { total += products[k] }
  total
}

// The counts after each has moved half way round the banks.
pub inline fn half_turned<n>(counts: [u32; n]) -> [u32; n] {
  claim peak(result) <= peak(counts) and result.sum() == counts.sum()

  var turned = [u32(0); n]
  for k in 0..n { turned[k] = counts[(k + n / 2) % n] }
  prove turned[..] == counts[n / 2..] + counts[..n / 2]
  turned
}
