// Why spreading a ring adds no more to any bank than the sum of the ring's counts.

part of ring

// Any n counts in a row are all of them.
proof fn Ring.has_mass_from(self, first: Int) {
  require 0 <= first <= n
  claim @counts[first..first + n].sum() == @mass()
  claim every count in @counts { count <= @peak() }
}

spec fn Ring.is_a_new_count(self, k: Int, next: Int, bank: Int) -> Bool {
  require 0 <= k < n, 0 <= next <= bank < n

  @counts[n + k - bank] <= @peak()
    and @counts[n + k + 1 - next..n + k + 1].sum() + @counts[n + k - bank]
      <= @counts[n + k - bank..n + k + 1].sum()
      <= @mass()
}

proof fn Ring.takes_a_new_count(self, k: Int, next: Int, bank: Int) {
  require 0 <= k < n, 0 <= next <= bank < n
  claim @is_a_new_count(k, next, bank)

  @window_is_within_mass(k, bank + 1)
}

proof fn Ring.window_is_within_mass(self, k: Int, size: Int) {
  require 0 <= k < n, 0 <= size <= n
  claim @counts[n + k + 1 - size..n + k + 1].sum() <= @mass()

  @has_mass_from(k + 1)
}

proof fn lowest_bank_goes(set: BankSet, n: Int) {
  require 1 <= n <= 64, 0 < set < 1 << n

  spec rest = set & (set - 1)

  claim set.trailing_zeros() < min(rest.trailing_zeros(), n)
  claim rest < set and rest.count_ones() == set.count_ones() - 1 and rest.count_ones() >= 0
}
