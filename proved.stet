// What the project proves of the package as a whole. Callers don't load this file, so `stet add`
// doesn't make them wait for its proofs.

// This covers every module that scratchpad.stet imports.
must only panic explicitly

import ./scratchpad
