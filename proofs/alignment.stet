// Why the choices that a search tries are all aligned, and why it needn't try any others.

part of alignment

// The start or padding, within a cycle of the first, that's as good as a later one.
pub spec fn wound_back(later: Int, first: Int, alignment: Alignment, banks: BankCount) -> Int {
  first + (later - first) % cycle(alignment, banks)
}

pub proof fn one_cycle_is_enough(later: Int, first: Int, alignment: Alignment, banks: BankCount) {
  require 0 <= first <= later, (later - first) % alignment == 0

  spec length = cycle(alignment, banks)
  spec tried = wound_back(later, first, alignment, banks)
  claim first <= tried <= later and tried < first + length
  claim (tried - first) % alignment == 0 and tried % alignment == later % alignment
  claim tried % banks == later % banks
}

// A layout with one of the choices is aligned.
pub proof fn choices_are_aligned(choices: Choices, placed: Layout, allowance: Int, memory: Memory) {
  require choices.are_for(placed.shape, allowance, choices.alignment, memory)
  require placed.row_words == placed.shape.words_per_row(memory)
  require choices.has_padding(placed.padding_words), placed.start_word % choices.alignment == 0
  claim placed.is_aligned(choices.alignment)
}

// An aligned layout has the least padding, and then whole steps of the alignment.
pub proof fn aligned_has_least(placed: Layout, alignment: Alignment, memory: Memory) {
  require placed.row_words == placed.shape.words_per_row(memory), placed.is_aligned(alignment)

  spec least = least_padding(placed.shape, alignment, memory)
  claim least <= placed.padding_words
  claim placed.shape.rows == 1 or (placed.padding_words - least) % alignment == 0
  claim gap(placed.start_word, alignment) == 0
  claim placed.shape.unpadded_words(memory) + (placed.shape.rows - 1) * least
    <= placed.end() - placed.start_word
}
