// How a caller describes what the processor will read together.

import ./array { Array }
import ./layout { Count }

// A distance in elements. Negative numbers go up or left.
pub data Move { down: Int = 0, right: Int = 0 }

// A block of elements that's read all at once, and moves over an array as a sweep goes on. In pass
// p, at step s, its top left corner is at (row, column) + p * each_pass + s * each_step.
pub data Read {
  array: Array? = none,  // None stands for the array that's being allocated.
  row: Size = 0,
  column: Size = 0,
  height: Count = 1,
  width: Count = 1,
  each_step: Move = Move {},
  each_pass: Move = Move {},
}

// A loop of steps inside a loop of passes. All the reads happen together at each step. The whole
// sweep is run `repeats` times, which weighs it against other sweeps.
pub data Sweep { reads: List<Read>, steps: Size, passes: Size = 1, repeats: Size = 1 }

// Reads `count` neighboring rows together, from left to right. Each pass is one row further down.
pub fn Read.along_rows(first: Size, count: Count = 1) -> Read {
  Read { row: first, height: count, each_step: Move { right: 1 }, each_pass: Move { down: 1 } }
}

// Reads `count` neighboring columns together, from the top down. Each pass is one column further
// right.
pub fn Read.down_columns(first: Size, count: Count = 1) -> Read {
  Read { column: first, width: count, each_step: Move { down: 1 }, each_pass: Move { right: 1 } }
}

// The same read, but of an array that has already been placed.
pub fn Read.in_array(self, array: Array) -> Read { Read { ..self, array } }
