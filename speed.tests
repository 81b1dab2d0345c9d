// Long sweeps have to be answered quickly. What checks that here is the limit on a test's steps, so
// don't call set_time_limit, which lifts it.

import random
import ./samples
import ./scratchpad { Memory, Move, Read, Scratchpad, Shape, Sweep }

// The same steps in another order.
fn with_loops_swapped(sweep: Sweep) -> Sweep {
  reads = sweep.reads.map(access => {
    Read { ..access, each_step: access.each_pass, each_pass: access.each_step }
  })

  Sweep { ..sweep, reads, steps: sweep.passes, passes: sweep.steps }
}

test "a signal is read beside itself at every lag, without counting each lag" {
  size = 1 << 28
  var pad = Scratchpad(Memory { words: 2 * size, banks: 4, word_bytes: 4 })
  sample = Read { each_step: Move { right: 1 } }
  lagged = Read { ..sample, each_pass: Move { right: 1 } }
  sweep = Sweep { reads: [sample, lagged], steps: size, passes: size }

  // Every fourth lag clashes, apart from 0, which reads the same word twice.
  signal = pad.allocate(Shape { rows: 1, columns: 2 * size, element_bytes: 4 }, [sweep])
  expect signal.stalls == size * (size / 4 - 1)
}

test "millions of passes stall as they would if they were steps, however reads move" (seed: u64) {
  var rng = random.new(seed)
  memory = Memory { words: 1 << 53, banks: rng.between(1, 8), word_bytes: 8 }
  for _ in 0..10 {
    (steps, passes) = (rng.between(1, 1 << rng.below(19)), rng.between(1 << 21, 3 << 20))
    (shape, sweep) = samples.close_reads(edit rng, rng.between(2, 3), steps, passes)
    var pad = Scratchpad(memory), other_pad = Scratchpad(memory)
    expect pad.allocate(shape, [sweep]) == other_pad.allocate(shape, [with_loops_swapped(sweep)])
  }
}

test "two rows are read beside a column in wide words, without counting each pixel" {
  side = 4096
  var pad = Scratchpad(Memory { words: 1 << 20, banks: 64, word_bytes: 64 })
  shape = Shape { rows: side + 2, columns: side + 64, element_bytes: 1 }
  other = pad.allocate(shape)
  reads = [Read.along_rows(0), Read.along_rows(2), Read.down_columns(0).in_array(other)]
  image = pad.allocate(shape, [Sweep { reads, steps: side, passes: side }], max_padding_words: 63)

  // Wherever the rows are, the column is in each one's bank for one step in 64.
  expect image.stalls == 2 * side * side / 64 and image.layout.padding_words == 0
}

test "rows and columns in many wide banks stall the same with their loops swapped" (seed: u64) {
  var rng = random.new(seed)
  memory = Memory { words: 1 << 30, banks: rng.between(48, 64), word_bytes: rng.between(48, 128) }
  var pad = Scratchpad(memory)
  shape = Shape { rows: 9000, columns: 9000, element_bytes: rng.between(1, 3) }
  other = pad.allocate(shape)
  reads = List.filled_by(rng.between(3, 6), _ => {
    (first, count) = (rng.below(100), rng.between(1, 3))
    is_row = rng.below(2) == 0
    access = if is_row { Read.along_rows(first, count) } else { Read.down_columns(first, count) }
    if rng.below(2) == 0 { access.in_array(other) } else { access }
  })

  // With rows and columns of both arrays, no two turns of a period need be alike, so it's all
  // visited. README.md lists that as slow.
  ways = Set.of(reads.map(access => (access.array is none, access.each_step.down))).size
  least = if ways == 4 { 200 } else { 8000 }
  sweep = Sweep {
    reads,
    steps: least + rng.below(least / 10),
    passes: least + rng.below(least / 10),
  }

  var other_pad = copy pad
  expect pad.allocate(shape, [sweep], 1)
    == other_pad.allocate(shape, [with_loops_swapped(sweep)], 1)
}
