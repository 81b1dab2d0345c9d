// A memory whose banks and word size are both powers of two, so that nothing has to be divided.

import ./bank_set { Bank }
import ./layout { BankCount, Memory }

// A chart keeps a table of the places in a word, so wider words are left to the slower code.
pub const max_word_bytes = 64

pub type WordBytes = Int where 1 <= it <= max_word_bytes
pub type WordShift = Int where 0 <= it <= 6
pub data Grid { banks: BankCount, word_bytes: WordBytes, word_shift: WordShift }

pub fn Grid.of(memory: Memory) -> Grid? {
  Memory { banks, word_bytes, .. } = memory
  if not (banks.is_power_of_two() and word_bytes.is_power_of_two()) { return none }
  if word_bytes > max_word_bytes { return none }
  Grid { banks, word_bytes, word_shift: word_bytes.trailing_zeros() }
}

// These three round down, even below zero.
pub fn Grid.word_of(self, byte: Int) -> Int { byte >> @word_shift }
pub fn Grid.into_word(self, byte: Int) -> Size { byte & (@word_bytes - 1) }
pub fn Grid.bank_of(self, word: Int) -> Bank { word & (@banks - 1) }

// The largest power of two that divides both a stride and a modulus.
pub fn grain(stride: Int, modulus: Int) -> Int { 1 << (stride | modulus).trailing_zeros() }

// The same as period.of_stride, for a modulus that's a power of two.
pub fn period_of(stride: Int, modulus: Int) -> Int {
  modulus >> (stride | modulus).trailing_zeros()
}

// The same as period.sum, for a period that's a power of two.
pub inline fn periodic_sum(count: Size, period: WordBytes, term: fn(Int) -> Int) -> Int {
  left_over = count & (period - 1)
  var whole = 0, part = 0
  for index in 0..min(period, count) {
    value = term(index)
    whole += value
    part += value * Int(index < left_over)
  }

  whole * (count >> period.trailing_zeros()) + part
}
