// Lays out a camera's pipeline for many modes, in three memories. It prints totals that depend on
// every placement, so that two builds can be compared, and logs the times.
import random { Rng }
import ../../scratchpad { Array, Memory, Move, Read, Scratchpad, Shape, Sweep }

const max_live = 24

type Pattern = rows | window | blocks | halve | filter | turn | transpose | mirror

// A length from 2^low to 2^high, which is a power of two three times out of four.
fn side(edit rng: Rng, low: Int, high: Int) -> Int {
  if rng.below(4) > 0 { return 1 << (low + rng.below(high - low + 1)) }
  (1 << low) + rng.below((1 << high) - (1 << low) + 1)
}

// A sweep over as much of a new array, and of another, as its pattern fits.
fn sweep_of(pattern: Pattern, shape: Shape, other: Array, edit rng: Rng) -> Sweep {
  Shape { rows, columns, .. } = shape
  beside = other.layout.shape
  row = Read.along_rows(0)
  block = Read { height: 2, width: 2, each_step: Move { right: 2 }, each_pass: Move { down: 2 } }
  match pattern {
    :rows => {
      count = 3 + 2 * rng.below(3)
      Sweep { reads: [Read.along_rows(0, count)], steps: columns, passes: rows - count + 1 }
    }
    :window => {
      size = 3 + rng.below(5)
      Sweep {
        reads: List.filled_by(size * size, n => Read { ..row, row: n / size, column: n % size }),
        steps: columns - size + 1,
        passes: rows - size + 1,
      }
    }
    :blocks => Sweep {
      reads: [block, block.in_array(other)],
      steps: min(columns, beside.columns) / 2,
      passes: min(rows, beside.rows) / 2,
    }
    :halve => Sweep {
      reads: [row, block.in_array(other)],
      steps: min(columns, beside.columns / 2),
      passes: min(rows, beside.rows / 2),
    }
    :filter => {
      count = 3 + rng.below(5)
      Sweep {
        reads: [row, Read.along_rows(0, count).in_array(other)],
        steps: min(columns, beside.columns),
        passes: min(rows, beside.rows - count + 1),
      }
    }
    :turn => Sweep {
      reads: [Read.along_rows(0, count: 4), Read.down_columns(0, count: 4).in_array(other)],
      steps: min(columns, beside.rows),
      passes: min(rows, beside.columns) - 3,
    }
    :transpose => Sweep {
      reads: [row, Read.down_columns(0)],
      steps: min(rows, columns),
      passes: min(rows, columns),
    }
    :mirror => Sweep {
      reads: [row, Read { ..row, column: columns - 1, each_step: Move { right: -1 } }],
      steps: columns,
      passes: rows,
    }
  }
}

// The first array has no other to be read beside, so it gets no sweeps.
fn any_sweeps(shape: Shape, live: [Array], edit rng: Rng) -> List<Sweep> {
  if live.is_empty() { return [] }
  List.filled_by(1 + rng.below(4), _ => {
    pattern = Pattern.all[rng.below(Pattern.all.size)]
    sweep_of(pattern, shape, live[rng.below(live.size)], edit rng)
  })
}

fn lay_out(memory: Memory, allocations: Int) -> Text {
  var pad = Scratchpad(memory), live = List<Array>(), rng = random.new(u64(memory.banks))
  var stalls = 0, padding = 0, starts = 0
  for _ in 0..allocations {
    if live.size == max_live { pad.free(live.swap_remove(rng.below(live.size))) }

    rows = side(edit rng, 4, 8)
    shape = Shape { rows, columns: side(edit rng, 5, 9), element_bytes: 1 + rng.below(4) }
    array = pad.allocate(shape, any_sweeps(shape, live, edit rng), max_padding_words: memory.banks)
    stalls += array.stalls
    padding += array.layout.padding_words
    starts += array.layout.start_word
    live.push(array)
  }

  "{stalls} stalls, {padding} words of padding, starts adding up to {starts}"
}

// An argument sets the number of allocations in each memory, for a longer run to profile.
fn main() {
  allocations = Env.args().first()?.to_int() else 2000
  for (banks, word_bytes) in [(8, 4), (16, 8), (32, 16)] {
    start = Clock.monotonic()
    totals = lay_out(Memory { words: (16 << 20) / word_bytes, banks, word_bytes }, allocations)
    Log.line("{banks} banks took {Clock.monotonic() - start}")
    Console.print("{banks} banks of {word_bytes}-byte words: {totals}")
  }
}
