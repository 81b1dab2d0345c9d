// Makes up memories, shapes and sweeps for the tests. They're small, so that reads often meet, but
// long enough to repeat a period.

import random { Rng }
import ./array { Array }
import ./layout { Layout, Memory, Shape }
import ./sweep { Move, Read, Sweep }

fn pick(edit rng: Rng, choices: [Int]) -> Int { choices[rng.below(choices.size)] }

pub fn memory(edit rng: Rng, words: Size) -> Memory {
  banks = pick(edit rng, [1, 2, 3, 4, 4, 5, 6, 8, 8, 12, 16, 24, 32, 63, 64])
  Memory { words, banks, word_bytes: pick(edit rng, [1, 2, 3, 4, 4, 8, 12, 16, 32, 64, 128]) }
}

pub fn shape(edit rng: Rng, max_side: Int) -> Shape {
  element_bytes = pick(edit rng, [1, 1, 2, 3, 4, 8])
  Shape { rows: 1 + rng.below(max_side), columns: 1 + rng.below(max_side), element_bytes }
}

// Small enough for the model to try every arrangement of several.
pub fn tiny_shape(edit rng: Rng) -> Shape {
  Shape { rows: rng.between(1, 3), columns: rng.between(1, 3), element_bytes: rng.between(1, 4) }
}

// Lays an array out with any padding, a little after the given word.
pub fn layout(edit rng: Rng, of: Shape, word_bytes: Int, after: Int) -> Layout {
  Layout {
    shape: of,
    word_bytes,
    start_word: after + rng.below(70),
    row_words: (of.columns * of.element_bytes).ceil_div(word_bytes),
    padding_words: rng.below(70),
  }
}

// Lays out this many arrays of any shapes, far apart.
pub fn layouts(edit rng: Rng, count: Int, max_side: Int, word_bytes: Int) -> List<Layout> {
  List.filled_by(
    count,
    index => layout(edit rng, shape(edit rng, max_side), word_bytes, index << 16),
  )
}

// A sweep over a new array and some existing ones, which stays inside them.
pub fn sweep(edit rng: Rng, new_array: Shape, existing: [Array], max_count: Int) -> Sweep {
  steps = 1 + rng.below(max_count)
  passes = 1 + rng.below(max_count)
  var reads = List<Read>()
  for _ in 0..1 + rng.below(4) {
    array: Array? = if rng.below(3) == 0 { rng.choice(existing) } else { none }
    target = array?.layout.shape else new_array
    down = motion(edit rng, target.rows, steps, passes)
    right = motion(edit rng, target.columns, steps, passes)

    // Real reads often move side by side.
    for _ in 0..1 + rng.below(2) {
      (row, height) = down.place(edit rng)
      (column, width) = right.place(edit rng)
      each_step = Move { down: down.per_step, right: right.per_step }
      each_pass = Move { down: down.per_pass, right: right.per_pass }
      reads.push(Read { array, row, column, height, width, each_step, each_pass })
    }
  }

  Sweep { reads, steps, passes, repeats: pick(edit rng, [1, 1, 1, 2]) }
}

// A sweep over several new arrays and some existing ones, which stays inside them. Half the time,
// its reads go along rows where they can, as a pipeline's do.
pub fn shared_sweep(edit rng: Rng, shapes: [Shape], existing: [Array], max_count: Int) -> Sweep {
  (steps, passes) = (1 + rng.below(max_count), 1 + rng.below(max_count))
  prefers_rows = rng.below(2) == 0
  reads = List.filled_by(1 + rng.below(6), _ => {
    array: Array? = if shapes.is_empty() or rng.below(5) == 0 { rng.choice(existing) } else { none }
    position = if array is none { rng.below(shapes.size) } else { 0 }
    target = array?.layout.shape else shapes[position]
    if prefers_rows and steps <= target.columns and passes <= target.rows {
      return Read {
        ..Read.along_rows(0, rng.between(1, target.rows - passes + 1)),
        array,
        position,
      }
    }

    down = motion(edit rng, target.rows, steps, passes)
    right = motion(edit rng, target.columns, steps, passes)
    (row, height) = down.place(edit rng)
    (column, width) = right.place(edit rng)
    each_step = Move { down: down.per_step, right: right.per_step }
    each_pass = Move { down: down.per_pass, right: right.per_pass }
    Read { array, position, row, column, height, width, each_step, each_pass }
  })

  Sweep { reads, steps, passes, repeats: pick(edit rng, [1, 1, 1, 2]) }
}

// Up to two of those, of up to three steps in three passes.
pub fn short_sweeps(edit rng: Rng, shapes: [Shape], existing: [Array]) -> List<Sweep> {
  List.filled_by(rng.below(3), _ => shared_sweep(edit rng, shapes, existing, 3))
}

// Up to four new arrays that have been laid out, and sweeps over them and an existing one.
pub data Workload { memory: Memory, layouts: List<Layout>, sweeps: List<Sweep> }

pub fn workload(edit rng: Rng) -> Workload {
  drawn = memory(edit rng, 1 << 20)
  var own = layouts(edit rng, rng.between(2, 5), 14, drawn.word_bytes)
  other = own.pop() else panic("there are at least two")
  shapes = own.map(each => each.shape)
  sweeps = List.filled_by(rng.between(1, 3), _ => {
    shared_sweep(edit rng, shapes, [Array(0, 0, other, 0)], 9)
  })

  Workload { memory: drawn, layouts: own, sweeps }
}

// A memory of the kind that's charted.
pub fn power_of_two_memory(edit rng: Rng) -> Memory {
  Memory { words: 1 << 30, banks: 4 << rng.below(5), word_bytes: 1 << rng.below(7) }
}

// A sweep of two blocks, each of which moves along rows in one loop and columns in the other.
pub fn straight_pair(
  edit rng: Rng,
  new_array: Shape,
  existing: [Array],
  max_steps: Int,
  max_passes: Int,
) -> Sweep {
  steps = 1 + rng.below(max_steps)
  passes = if rng.below(4) == 0 and steps <= max_passes { steps } else { 1 + rng.below(max_passes) }
  reads = List.filled_by(2, _ => {
    array: Array? = if rng.below(5) < 2 { rng.choice(existing) } else { none }
    target = array?.layout.shape else new_array
    along_rows = rng.below(2) == 0
    down = motion(edit rng, target.rows, if along_rows { passes } else { steps }, 1)
    right = motion(edit rng, target.columns, if along_rows { steps } else { passes }, 1)
    (row, height) = down.place(edit rng)
    (column, width) = right.place(edit rng)
    moves = (Move { right: right.per_step }, Move { down: down.per_step })
    (each_step, each_pass) = if along_rows { moves } else { (moves.1, moves.0) }
    Read { array, row, column, height, width, each_step, each_pass }
  })

  Sweep { reads, steps, passes, repeats: pick(edit rng, [1, 1, 1, 3, 100_000, 1 << 22]) }
}

// A square, and a sweep of it whose reads each move in their own way. Each read comes close to an
// earlier one at some step, which may be just outside the sweep.
pub fn close_reads(edit rng: Rng, count: Int, steps: Int, passes: Int) -> (Shape, Sweep) {
  var reads = List<Read>()
  is_in_one_row = rng.below(2) == 0
  for _ in 0..count {
    each_step = small_move(edit rng, is_in_one_row)
    each_pass = small_move(edit rng, is_in_one_row)
    reads.push(Read { height: rng.between(1, 2), width: rng.between(1, 3), each_step, each_pass })
  }

  middle = (steps + passes + 10) * 6 * count
  (reads[0].row, reads[0].column) = (middle, middle)
  for index in 1..count {
    other = copy reads[rng.below(index)]
    (step, pass) = (rng.between(-2, steps + 1), rng.between(-2, passes + 1))
    edit access = reads[index]
    access.row = other.row
      + rng.between(-1, 1)
      + step * (other.each_step.down - access.each_step.down)
      + pass * (other.each_pass.down - access.each_pass.down)
    access.column = other.column
      + rng.between(-3, 3)
      + step * (other.each_step.right - access.each_step.right)
      + pass * (other.each_pass.right - access.each_pass.right)
  }

  square = Shape { rows: 2 * middle, columns: 2 * middle, element_bytes: rng.between(1, 3) }
  (square, Sweep { reads, steps, passes })
}

fn small_move(edit rng: Rng, is_level: Bool) -> Move {
  moves = [-3, -2, -1, -1, 0, 0, 0, 1, 1, 2, 3]
  Move { down: if is_level { 0 } else { pick(edit rng, moves) }, right: pick(edit rng, moves) }
}

// The same sweep with a read for each element, listed by rows, by columns or in no order.
pub fn by_elements(edit rng: Rng, whole: Sweep) -> Sweep {
  var reads = List<Read>()
  for block in whole.reads {
    for row in block.row..block.row + block.height {
      for column in block.column..block.column + block.width {
        reads.push(Read { ..block, row, column, height: 1, width: 1 })
      }
    }
  }

  match rng.below(3) {
    0 => reads.sort_by(access => access.column)
    1 => rng.shuffle(edit reads)
    else => {}
  }

  Sweep { ..whole, reads }
}

// Moves along one axis, and the `room` elements from `lowest` on in which a read may begin.
data Motion { per_step: Int, per_pass: Int, lowest: Int, room: Int }

fn motion(edit rng: Rng, length: Int, steps: Int, passes: Int) -> Motion {
  moves = [-3, -2, -1, -1, 0, 0, 1, 1, 1, 2, 3, 4]
  loop {
    per_step = pick(edit rng, moves)
    per_pass = pick(edit rng, moves)
    room = length - per_step.abs() * (steps - 1) - per_pass.abs() * (passes - 1)
    lowest = max(-per_step, 0) * (steps - 1) + max(-per_pass, 0) * (passes - 1)
    if room > 0 { return Motion { per_step, per_pass, lowest, room } }
  }
}

// Returns a read's first element and its size.
fn Motion.place(self, edit rng: Rng) -> (Int, Int) {
  size = 1 + rng.below(min(@room, pick(edit rng, [1, 1, 2, 3, 12])))
  (@lowest + rng.below(@room - size + 1), size)
}
