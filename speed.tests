// Long sweeps have to be answered quickly. What checks that here is the limit on a test's steps, so
// don't call set_time_limit, which lifts it.

import random
import ./samples
import ./scratchpad { Memory, Move, Read, Scratchpad, Shape, Sweep }

test "a signal is read beside itself at every lag, without counting each lag" {
  size = 1 << 28
  var pad = Scratchpad(Memory { words: 2 * size, banks: 4, word_bytes: 4 })
  sample = Read { each_step: Move { right: 1 } }
  lagged = Read { ..sample, each_pass: Move { right: 1 } }
  sweep = Sweep { reads: [sample, lagged], steps: size, passes: size }

  // Every fourth lag clashes, apart from 0, which reads the same word twice.
  signal = pad.allocate(Shape { rows: 1, columns: 2 * size, element_bytes: 4 }, [sweep])
  expect signal.stalls == size * (size / 4 - 1)
}

test "millions of passes stall as they would if they were steps, however reads move" (seed: u64) {
  var rng = random.new(seed)
  memory = Memory { words: 1 << 53, banks: rng.between(1, 8), word_bytes: 8 }
  for _ in 0..10 {
    (steps, passes) = (rng.between(1, 1 << rng.below(19)), rng.between(1 << 21, 3 << 20))
    (shape, sweep) = samples.close_reads(edit rng, rng.between(2, 3), steps, passes)
    reads = sweep.reads.map(access => {
      Read { ..access, each_step: access.each_pass, each_pass: access.each_step }
    })

    var pad = Scratchpad(memory), twin = Scratchpad(memory)
    expect pad.allocate(shape, [sweep])
      == twin.allocate(shape, [Sweep { reads, steps: passes, passes: steps }])
  }
}
