// Why the choices that a search tries are all aligned, and why it needn't try any others.

part of alignment

// The start or padding, within a cycle of the first, that's as good as a later one.
pub spec fn wound_back(later: Int, first: Int, alignment: Alignment, banks: BankCount) -> Int {
  first + (later - first) % cycle(alignment, banks)
}

pub proof fn one_cycle_is_enough(later: Int, first: Int, alignment: Alignment, banks: BankCount) {
  require 0 <= first <= later, (later - first) % alignment == 0

  spec length = cycle(alignment, banks)
  spec tried = wound_back(later, first, alignment, banks)
  claim first <= tried <= later and tried < first + length
  claim (tried - first) % alignment == 0 and tried % alignment == later % alignment
  claim tried % banks == later % banks

  spec cycles = (later - first) / length
  prove later == tried + cycles * length
  keeps_remainder(tried, cycles, length, banks)
  keeps_remainder(tried, cycles, length, alignment)
  keeps_remainder(tried - first, cycles, length, alignment)
}

proof fn keeps_remainder(number: Int, times: Int, multiple: Int, divisor: Int) {
  require number >= 0, times >= 0, multiple >= 0, divisor >= 1, multiple % divisor == 0
  claim (number + times * multiple) % divisor == number % divisor

  prove times * multiple == times * (multiple / divisor) * divisor
}

// A layout with one of the choices is aligned.
pub proof fn choices_are_aligned(choices: Choices, placed: Layout, allowance: Int, memory: Memory) {
  require choices.are_for(placed.shape, allowance, choices.alignment, memory)
  require placed.row_words == placed.shape.words_per_row(memory)
  require choices.has_padding(placed.padding_words), placed.start_word % choices.alignment == 0
  claim placed.is_aligned(choices.alignment)

  prove placed.shape.rows == 1
    or (placed.row_words + choices.least_padding) % choices.alignment == 0
}

// An aligned layout has the least padding, and then whole steps of the alignment.
pub proof fn aligned_has_least(placed: Layout, alignment: Alignment, memory: Memory) {
  require placed.row_words == placed.shape.words_per_row(memory), placed.is_aligned(alignment)

  spec least = least_padding(placed.shape, alignment, memory)
  claim least <= placed.padding_words
  claim placed.shape.rows == 1 or (placed.padding_words - least) % alignment == 0
  claim gap(placed.start_word, alignment) == 0
  claim placed.shape.unpadded_words(memory) + (placed.shape.rows - 1) * least
    <= placed.end() - placed.start_word

  prove placed.shape.rows == 1 or (placed.row_words + least) % alignment == 0
  prove (placed.shape.rows - 1) * least <= (placed.shape.rows - 1) * placed.padding_words
}

// No aligned word comes before the first.
pub proof fn gap_is_least(word: Int, later: Int, alignment: Alignment) {
  require 0 <= word <= later, later % alignment == 0
  claim word + gap(word, alignment) <= later
  claim (later - (word + gap(word, alignment))) % alignment == 0
}
