// Sets of banks, in which bit n stands for bank n.

import ./layout { BankCount, max_banks }

pub type BankSet = u64
pub type Bank = Int where 0 <= it < max_banks

// Whether a memory with this many banks has all of those in the set.
pub spec fn is_of(set: BankSet, banks: BankCount) -> Bool { set < 1 << banks }

// The banks that hold the first `words` words of the memory.
pub fn of_first_words(words: Int, banks: BankCount) -> BankSet {
  require words >= 1

  u64.max_value() >> (max_banks - min(words, banks))
}

// Those of a set's banks that the memory has.
pub inline fn trimmed(set: BankSet, banks: BankCount) -> BankSet {
  claim is_of(result, banks)

  set & of_first_words(banks, banks)
}

// How many of a memory's banks are in a set.
pub fn count(set: BankSet, banks: BankCount) -> Int {
  claim 0 <= result <= banks

  (set & of_first_words(banks, banks)).count_ones()
}

// Moves each bank of a set further on, going round from the last bank to the first.
pub fn rotated(set: BankSet, by: Bank, banks: BankCount) -> BankSet {
  require by < banks
  claim is_of(result, banks)

  // The right shift is in two parts, since it's 64 bits in all when `by` is 0.
  ((set <<% by) | ((set >> 1) >> (banks - 1 - by))) & of_first_words(banks, banks)
}

// How far it is from one bank on to another.
pub fn distance(from: Bank, to: Bank, banks: BankCount) -> Bank {
  proved require from < banks

  if to >= from { to - from } else { to - from + banks }
}

// Visits the banks of a set, lowest first.
pub inline fn for_each(set: BankSet, visit: fn(Bank)) {
  var left = set
  while left != 0 {
    invariant left <= set
    decreases left

    prove u64(1) << left.trailing_zeros() <= set
    visit(left.trailing_zeros())
    left &= left - 1
  }
}
