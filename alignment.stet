// The starts and paddings with which each of an array's rows begins at a multiple of its alignment.

part proofs/alignment

import ./bank_set { Bank, BankSet, of_first_words, rotated }
import ./layout { BankCount, Count, Layout, Memory, Shape, max_banks }

const max_alignment = 4096

// A number of words.
pub type Alignment = Int where 1 <= it <= max_alignment

// No larger padding is ever worth trying.
pub type Padding = Int where 0 <= it < max_alignment * (max_banks + 1)

// How far it is from a word on to the first that's aligned.
pub spec fn gap(word: Int, alignment: Alignment) -> Int { (-word).floor_mod(alignment) }

// The least padding that aligns an array's rows.
pub spec fn least_padding(shape: Shape, alignment: Alignment, memory: Memory) -> Int {
  if shape.rows > 1 { gap(shape.words_per_row(memory), alignment) } else { 0 }
}

// The first aligned word from this one on. Most arrays have no alignment, and needn't divide.
pub inline fn round_up(word: Size, alignment: Alignment) -> Int {
  claim result == word + gap(word, alignment) and result % alignment == 0
  claim every skipped in word..result { skipped % alignment != 0 }

  if alignment == 1 { word } else { word + (-word).floor_mod(alignment) }
}

// The first aligned word from this one on that's in the bank, or none if the bank has none. The
// bank's number may have gone round past the last.
pub inline fn first_in_bank(word: Size, bank: Int, alignment: Alignment, banks: BankCount) -> Int? {
  require 0 <= bank < 2 * max_banks
  claim if result is some(found) { word <= found < 1 << 57 and found % alignment == 0 }

  if alignment == 1 { return word + (bank - word).floor_mod(banks) }

  first = round_up(word, alignment)
  (wanted, step) = ((bank - first).floor_mod(banks), alignment % banks)
  var moved = 0
  for steps in 0..banks {
    if moved == wanted { return first + steps * alignment }
    moved = if moved + step < banks { moved + step } else { moved + step - banks }
    if moved == 0 { break }
  }

  none
}

// The banks of the aligned words from `first` to `last`.
pub inline fn banks_between(
  first: Size,
  last: Int,
  alignment: Alignment,
  banks: BankCount,
) -> BankSet {
  require first <= last <= 1 << 56

  if alignment == 1 {
    return rotated(of_first_words(last - first + 1, banks), first % banks, banks)
  }

  var found: BankSet = 0
  for word in round_up(first, alignment)..=last by alignment {
    bit = BankSet(1) << (word % banks)
    if (found & bit) != 0 { break }  // From here on, they repeat.
    found |= bit
  }

  found
}

// The shortest move that keeps an aligned word aligned, and in its bank.
pub inline fn cycle(alignment: Alignment, banks: BankCount) -> Int {
  claim 1 <= result <= max_alignment * max_banks
  claim result % alignment == 0 and result % banks == 0

  if alignment == 1 { banks } else { alignment / alignment.gcd(banks) * banks }
}

// What a search may choose for one array. Its start is a multiple of the alignment, and its padding
// goes up from the least in steps of the alignment.
pub data Choices { alignment: Alignment, least_padding: Padding, most_padding: Padding }
  where least_padding <= most_padding

pub spec fn Choices.has_padding(self, padding: Int) -> Bool {
  @least_padding <= padding <= @most_padding and (padding - @least_padding) % @alignment == 0
}

// Whether these are all the choices for an array that are worth trying. Padding by a whole cycle
// more changes no word's bank, and a single row has nowhere to put any.
pub spec fn Choices.are_for(
  self,
  shape: Shape,
  max_padding_words: Int,
  alignment: Alignment,
  memory: Memory,
) -> Bool {
  last = @least_padding + cycle(alignment, memory.banks) - 1
  @alignment == alignment
    and @least_padding == least_padding(shape, alignment, memory)
    and @most_padding == if shape.rows > 1 { min(max_padding_words, last) } else { 0 }
}

// Returns none if no allowed padding aligns the rows.
pub inline fn Choices.of(
  shape: Shape,
  row_words: Count,
  max_padding_words: Size,
  alignment: Alignment,
  memory: Memory,
) -> Choices? {
  proved require row_words == shape.words_per_row(memory)
  claim (result is none) == (least_padding(shape, alignment, memory) > max_padding_words)
  claim if result is some(choices) { choices.are_for(shape, max_padding_words, alignment, memory) }

  if shape.rows == 1 {
    return Choices { alignment, least_padding: 0, most_padding: 0 }
  }

  least = round_up(row_words, alignment) - row_words
  if least > max_padding_words { return none }
  most = min(max_padding_words, least + cycle(alignment, memory.banks) - 1)
  Choices { alignment, least_padding: least, most_padding: most }
}
