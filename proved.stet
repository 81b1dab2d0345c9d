// What the project proves of the package as a whole. Callers don't load this file, so `stet add`
// doesn't make them wait for its proofs.

// This covers every module that scratchpad.stet imports.
must only panic explicitly

import ./alignment { least_padding }
import ./scratchpad { Alignment, Array, Layout, Memory, Scratchpad, Shape }

// A scratchpad has each array that it has just allocated, and frees or reads only those that it
// has. So no array is ever accepted under another label, or equal to one that was allocated there.
pub proof fn labels_keep_arrays_apart(x: Scratchpad, a: Array, y: Scratchpad, b: Array) {
  require x.label != y.label, x.has(a)
  claim not y.has(a)
  claim if y.has(b) { a != b }
}

// What the claims call aligned is just that a caller finds every row at a multiple of the
// alignment.
pub proof fn aligned_means_every_row(placed: Layout, step: Alignment) {
  claim placed.is_aligned(step) == every row in 0..placed.shape.rows {
    placed.byte_address(row, 0) / placed.word_bytes % step == 0
  }

  spec start = placed.start_word
  spec pitch = placed.row_words + placed.padding_words
  prove every row in 0..placed.shape.rows {
    placed.byte_address(row, 0) / placed.word_bytes == start + row * pitch
  }

  // The first two rows settle it.
  prove placed.byte_address(0, 0) / placed.word_bytes == start
  prove placed.shape.rows == 1 or placed.byte_address(1, 0) / placed.word_bytes == start + pitch
}

// A request fails with `cannot_align` if the least padding isn't allowed. That padding aligns the
// rows, and no smaller one does from any start.
pub proof fn least_padding_is_least(placed: Layout, step: Alignment, memory: Memory) {
  require placed.row_words == placed.shape.words_per_row(memory)

  spec least = least_padding(placed.shape, step, memory)
  claim if placed.is_aligned(step) { placed.padding_words >= least }
  claim if placed.start_word == 0 and placed.padding_words == least { placed.is_aligned(step) }
}
