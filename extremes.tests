// Requests with numbers of every magnitude, up to the limits of their types.

import random { Rng }
import ./model
import ./scratchpad { Array, Memory, Move, Read, Scratchpad, Shape, Sweep }

// A number from 0 to `most`. It's as likely to have any number of bits, and favors the edges.
fn up_to(edit rng: Rng, most: Int) -> Int {
  near = min(1 << rng.below(most.bit_width() + 1), most)
  match rng.below(6) {
    0 => most
    1 => max(most - rng.below(70), 0)
    2 => near
    3 => max(near - 1, 0)
    else => rng.below(near + 1)
  }
}

fn largest_memory(edit rng: Rng) -> Memory {
  banks = if rng.below(4) == 0 { rng.between(1, 64) } else { 4 << rng.below(5) }
  word_bytes = if rng.below(4) == 0 { 1 + up_to(edit rng, 1 << 50) } else { 1 << rng.below(7) }
  Memory { words: (1 << 56) / word_bytes, banks, word_bytes }
}

fn shape_within(edit rng: Rng, words: Int, word_bytes: Int) -> Shape {
  rows = 1 + up_to(edit rng, words - 1)
  row_bytes = words / rows * word_bytes
  element_bytes = rng.between(1, min(row_bytes, 5))
  Shape { rows, columns: 1 + up_to(edit rng, row_bytes / element_bytes - 1), element_bytes }
}

// Where a read begins along one axis, and how it moves. It stays inside the given length.
data Axis { first: Int, size: Int, per_step: Int, per_pass: Int }

fn axis(edit rng: Rng, length: Int, max_size: Int, steps: Int, passes: Int) -> Axis {
  size = 1 + up_to(edit rng, min(length, max_size) - 1)
  var room = length - size, first = 0, moves = [0, 0]
  for index, turns in [steps, passes] {
    if turns == 1 { continue }
    distance = up_to(edit rng, room / (turns - 1))
    room -= distance * (turns - 1)
    moves[index] = if rng.below(2) == 0 { distance } else { -distance }
    first += max(-moves[index], 0) * (turns - 1)
  }

  Axis { first: first + up_to(edit rng, room), size, per_step: moves[0], per_pass: moves[1] }
}

// Most reads go down in one loop and right in the other, since only those are charted in pairs.
fn far_read(edit rng: Rng, of: Shape, max_side: Int, steps: Int, passes: Int) -> Read {
  (down_by, right_by) = match rng.below(5) {
    0 | 1 => ((steps, 1), (1, passes))
    2 | 3 => ((1, passes), (steps, 1))
    else => ((steps, passes), (steps, passes))
  }

  down = axis(edit rng, of.rows, max_side, down_by.0, down_by.1)
  right = axis(edit rng, of.columns, max_side, right_by.0, right_by.1)
  Read {
    row: down.first,
    column: right.first,
    height: down.size,
    width: right.size,
    each_step: Move { down: down.per_step, right: right.per_step },
    each_pass: Move { down: down.per_pass, right: right.per_pass },
  }
}

// A scratchpad of the largest size, with up to two arrays in it, and a shape that still fits.
data Scene { pad: Scratchpad, live: List<Array>, shape: Shape }

fn scene(edit rng: Rng, memory: Memory) -> Scene {
  var pad = Scratchpad(memory), live = List<Array>(), left = Int(memory.words)
  for _ in 0..rng.below(3) {
    live.push(pad.allocate(shape_within(edit rng, left / 2, memory.word_bytes)))
    left -= live[live.size - 1].layout.words()
  }

  Scene { pad, live, shape: shape_within(edit rng, left, memory.word_bytes) }
}

fn Scene.any_read(self, edit rng: Rng, max_side: Int, steps: Int, passes: Int) -> Read {
  array: Array? = if rng.below(2) == 0 { rng.choice(@live) } else { none }
  Read { ..far_read(edit rng, array?.layout.shape else @shape, max_side, steps, passes), array }
}

test "huge arrays, moves and repeats stall as stepping says" (seed: u64) {
  var rng = random.new(seed)
  for _ in 0..20 {
    memory = largest_memory(edit rng)
    var setting = scene(edit rng, memory)
    sweeps = List.filled_by(rng.between(1, 3), _ => {
      (steps, passes) = (rng.between(1, 6), rng.between(1, 6))
      reads =
        List.filled_by(rng.between(1, 5) / 2 + 1, _ => setting.any_read(edit rng, 3, steps, passes))
      most = if rng.below(4) == 0 { 1 << 48 } else { (1 << 30) / (steps * passes) }
      Sweep { reads, steps, passes, repeats: up_to(edit rng, most) }
    })

    array = setting.pad.allocate(setting.shape, sweeps, up_to(edit rng, 1 << 56))
    expect array.stalls == sweeps.sum(each => {
      each.repeats * model.stalls([Sweep { ..each, repeats: 1 }], [array.layout], memory)
    })
  }
}

// Listing a read again changes no stalls, but a sweep of three blocks isn't charted.
fn uncharted(sweep: Sweep) -> Sweep {
  Sweep { ..sweep, reads: sweep.reads + sweep.reads + sweep.reads }
}

test "counts that nearly fill 32 bits are charted as they're tallied" (seed: u64) {
  set_time_limit(120s)
  var rng = random.new(seed)
  for _ in 0..10 {
    // A tally visits up to (banks * word_bytes)^2 steps for each padding.
    bank_shift = rng.between(2, 6)
    word_bytes = 1 << rng.below(7 - bank_shift)
    memory = Memory { words: (1 << 56) / word_bytes, banks: 1 << bank_shift, word_bytes }
    setting = scene(edit rng, memory)
    sweeps = List.filled_by(rng.between(1, 5), _ => {
      total = (1 << 30) >> rng.below(7)
      steps = 1 + up_to(edit rng, total - 1)
      passes = 1 + up_to(edit rng, total / steps - 1)
      var reads = List.filled_by(2, _ => setting.any_read(edit rng, 70, steps, passes))

      // With steps this large, the words that two reads of one array share may never repeat.
      if reads[0].array == reads[1].array and passes > 100 { reads.truncate(1) }
      Sweep { reads, steps, passes, repeats: total / steps / passes }
    })

    allowed = rng.below(4)
    var charted = copy setting.pad, tallied = copy setting.pad
    expect charted.allocate(setting.shape, sweeps, allowed)
      == tallied.allocate(setting.shape, sweeps.map(uncharted), allowed)
  }
}

test "a request of exactly 2^63 - 1 bytes is counted, and one more byte is refused" {
  // Charted sweeps that read 2^62 bytes and 2^62 - 2^30, and then the rest.
  banks = each(1, 4, 12, 64)
  var pad = Scratchpad(Memory { words: 1 << 56, banks, word_bytes: 1 })
  shape = Shape { rows: 2, columns: 1 << 32, element_bytes: 1 }
  other = pad.allocate(shape)
  both = [Read { height: 2, width: 1 << 30 }, Read { width: 1 << 31 }.in_array(other)]
  sweeps = [
    Sweep { reads: both, steps: 1 << 15, passes: 1 << 15 },
    Sweep { reads: [Read { width: (1 << 32) - 1 }], steps: 1 << 30 },
    Sweep { reads: [Read {}], steps: (1 << 30) - 1 },
  ]

  expect pad.allocate(shape, sweeps + [Sweep { reads: [Read {}], steps: 1 }]) fails :too_many_reads

  // Each byte is a word, and in each step all the banks are busy, or else just one.
  expect pad.allocate(shape, sweeps, banks).stalls
    == Int.max_value() - banks * (1 << 31) - ((1 << 30) - 1)
}
