// A memory whose banks and word size are both powers of two, so that nothing has to be divided.

import ./bank_set { Bank }
import ./layout { BankCount, Memory }
import ./totals

// A chart keeps a table of the places in a word, so wider words are left to the slower code.
pub const max_word_bytes = 64

pub type WordBytes = Int where 1 <= it <= max_word_bytes
pub type Place = Int where 0 <= it < max_word_bytes  // In a word, or in a period.
pub type WordShift = Int where 0 <= it <= 6

pub type Grid {
  pub readonly banks: BankCount,
  pub readonly word_bytes: WordBytes,
  word_shift: WordShift,
}
  claim @banks.is_power_of_two() and @word_bytes == 1 << @word_shift

pub fn Grid.of(memory: Memory) -> Grid? {
  claim if result is some(grid) { grid.banks == memory.banks }

  Memory { banks, word_bytes, .. } = memory
  if not (banks.is_power_of_two() and word_bytes.is_power_of_two()) { return none }
  if word_bytes > max_word_bytes { return none }
  Grid { banks, word_bytes, word_shift: word_bytes.trailing_zeros() }
}

// These three round down, even below zero.
pub fn Grid.word_of(self, byte: Int) -> Int { byte >> @word_shift }
pub fn Grid.into_word(self, byte: Int) -> Place { byte & (@word_bytes - 1) }
pub fn Grid.bank_of(self, word: Int) -> Bank { word & (@banks - 1) }

// The largest power of two that divides both a stride and a modulus.
pub fn grain(stride: Int, modulus: WordBytes) -> WordBytes {
  1 << (stride | modulus).trailing_zeros()
}

// The same as period.of_stride, for a modulus that's a power of two.
pub fn period_of(stride: Int, modulus: WordBytes) -> WordBytes {
  claim if modulus.is_power_of_two() { result.is_power_of_two() }

  modulus >> (stride | modulus).trailing_zeros()
}

// The same as period.sum, for a period that's a power of two.
pub inline fn periodic_sum(count: Size, period: WordBytes, term: fn(Place) -> Int) -> Int {
  proved require period.is_power_of_two()
  claim every most: Size {
    if every index in 0..period {
      if term(index) returns one { 0 <= one <= most }
    } {
      0 <= result <= count * most
    }
  }

  left_over = count & (period - 1)
  periods = count >> period.trailing_zeros()
  prove count == periods * period + left_over by { cases period.trailing_zeros() }

  var whole = 0, part = 0
  for index in 0..min(period, count) {
    invariant every most: Size {
      if every each in 0..period {
        if term(each) returns one { 0 <= one <= most }
      } {
        0 <= whole <= index * most and 0 <= part <= min(index, left_over) * most
      }
    }

    value = term(index)
    totals.add(edit whole, value)
    totals.add(edit part, value, times: Int(index < left_over))
  }

  prove every most: Size {
    if 0 <= whole <= period * most and 0 <= part <= left_over * most {
      0 <= whole * periods + part <= count * most
    }
  } by {
    prove 0 <= whole * periods <= period * most * periods
  }

  totals.sum(totals.product(whole, periods), part)
}
