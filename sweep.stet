// How a caller describes what the processor will read together.

import ./array { Array }
import ./layout { Count, Shape }

// A distance in elements. Negative numbers go up or left.
pub data Move { down: Int = 0, right: Int = 0 }

// A block of elements that's read all at once, and moves over an array as a sweep goes on. In pass
// p, at step s, its top left corner is at (row, column) + p * each_pass + s * each_step.
pub data Read {
  array: Array? = none,  // None stands for an array that's being allocated.
  position: Int = 0,     // Which of those it is, counted from 0.
  row: Size = 0,
  column: Size = 0,
  height: Count = 1,
  width: Count = 1,
  each_step: Move = Move {},
  each_pass: Move = Move {},
}

// A loop of steps inside a loop of passes. All the reads happen together at each step. The whole
// sweep is run `repeats` times, which weighs it against other sweeps.
pub data Sweep { reads: List<Read>, steps: Size, passes: Size = 1, repeats: Size = 1 }

// Reads `count` neighboring rows together, from left to right. Each pass is one row further down.
pub fn Read.along_rows(first: Size, count: Count = 1) -> Read {
  Read { row: first, height: count, each_step: Move { right: 1 }, each_pass: Move { down: 1 } }
}

// Reads `count` neighboring columns together, from the top down. Each pass is one column further
// right.
pub fn Read.down_columns(first: Size, count: Count = 1) -> Read {
  Read { column: first, width: count, each_step: Move { down: 1 }, each_pass: Move { right: 1 } }
}

// The same read, but of an array that has already been placed.
pub fn Read.in_array(self, array: Array) -> Read { Read { ..self, array, position: 0 } }

// The same read, but of the new array at this position in the request's list.
pub fn Read.in_new(self, position: Int) -> Read { Read { ..self, array: none, position } }

// The shape of the array that's read, given the new arrays'. A read at a position that isn't among
// those is refused, so its shape doesn't matter.
pub spec fn Read.target(self, shapes: [Shape]) -> Shape {
  if @array is some(array) { return array.layout.shape }
  shapes.get(@position) else Shape { rows: 1, columns: 1, element_bytes: 1 }
}

pub spec fn Read.stays_inside(self, shapes: [Shape], sweep: Sweep) -> Bool {
  target = @target(shapes)
  sweep.repeats == 0
    or (slides_within(
      @row, @height, @each_step.down, @each_pass.down, target.rows, sweep.steps, sweep.passes,
    )
      and slides_within(
        @column, @width, @each_step.right, @each_pass.right, target.columns, sweep.steps,
        sweep.passes,
      ))
}

// Whether a range is between 0 and `limit` at every step of every pass.
pub spec fn slides_within(
  first: Int,
  size: Int,
  per_step: Int,
  per_pass: Int,
  limit: Int,
  steps: Int,
  passes: Int,
) -> Bool {
  every pass in 0..passes {
    every step in 0..steps {
      0 <= first + pass * per_pass + step * per_step <= limit - size
    }
  }
}

pub spec fn Sweep.total_steps(self) -> Int { @steps * @passes * @repeats }

pub spec fn bytes_per_step(reads: [Read], shapes: [Shape]) -> Int {
  claim result >= 0

  reads.sum(access => access.height * access.width * access.target(shapes).element_bytes)
}

pub spec fn total_bytes(sweeps: [Sweep], shapes: [Shape]) -> Int {
  claim result >= 0

  sweeps.sum(sweep => bytes_per_step(sweep.reads, shapes) * sweep.total_steps())
}
