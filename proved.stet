// What the project proves of the package as a whole. Callers don't load this file, so `stet add`
// doesn't make them wait for its proofs.

// This covers every module that scratchpad.stet imports.
must only panic explicitly

import ./scratchpad { Array, Scratchpad }

// A scratchpad has each array that it has just allocated, and frees or reads only those that it
// has. So no array is ever accepted under another label, or equal to one that was allocated there.
pub proof fn labels_keep_arrays_apart(x: Scratchpad, a: Array, y: Scratchpad, b: Array) {
  require x.label != y.label, x.has(a)
  claim not y.has(a)
  claim if y.has(b) { a != b }
}
