// Long sweeps have to be answered quickly. What checks that here is the limit on a test's steps, so
// don't call set_time_limit, which lifts it.

import ./scratchpad { Memory, Move, Read, Scratchpad, Shape, Sweep }

test "a signal is read beside itself at every lag, without counting each lag" {
  size = 1 << 28
  var pad = Scratchpad(Memory { words: 2 * size, banks: 4, word_bytes: 4 })
  sample = Read { each_step: Move { right: 1 } }
  lagged = Read { ..sample, each_pass: Move { right: 1 } }
  sweep = Sweep { reads: [sample, lagged], steps: size, passes: size }

  // Every fourth lag clashes, apart from 0, which reads the same word twice.
  signal = pad.allocate(Shape { rows: 1, columns: 2 * size, element_bytes: 4 }, [sweep])
  expect signal.stalls == size * (size / 4 - 1)
}
