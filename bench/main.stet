// Times the allocator, on ordinary requests and on those that make it work hardest.
import extra/timing
import ../scratchpad { Array, Memory, Read, Scratchpad, Shape, Sweep }

type Pattern = unread | tiny | stencil | transpose | mirror | crowd

fn reads(pattern: Pattern, other: Array) -> List<Read> {
  match pattern {
    :unread => []
    :tiny => [Read.along_rows(0, count: 2)]
    :stencil => [Read.along_rows(0, count: 5), Read.along_rows(2).in_array(other)]

    // The rest have the longest periods, and no padding is free of stalls, so all are tried.
    :transpose => [Read.along_rows(0), Read.down_columns(0).in_array(other)]
    :mirror => [Read.along_rows(0, count: 4), Read.down_columns(0, count: 4)]
    :crowd => List.filled_by(32, n => {
      if n % 2 == 0 {
        Read.along_rows(n)
      } else {
        Read { ..Read.down_columns(n), row: n }.in_array(other)
      }
    })
  }
}

// Times the placing of a square of one-byte pixels beside another.
fn time_patterns(memory: Memory, side: Int) {
  var pad = Scratchpad(memory)
  other = pad.allocate(Shape { rows: side, columns: side + memory.word_bytes, element_bytes: 1 })
  shapes = timing.inputs([Shape { rows: side, columns: side, element_bytes: 1 }])
  report = timing.run(timing.Options { time_per_case: 100ms, rounds: 3 }, (edit bench) => {
    for pattern in Pattern.all {
      sweep = Sweep { reads: reads(pattern, other), steps: side - 32, passes: side - 32 }
      bench.time(pattern.name, shapes, shape => {
        array = pad.allocate(shape, [sweep], max_padding_words: memory.banks)
        pad.free(array)
        array.stalls
      })
    }
  })

  Console.print("{side} x {side} pixels, in {memory.banks} banks of {memory.word_bytes}-byte words")
  Console.print(report.text())
}

// Fills a memory with one-word arrays, frees every other one, and fills the holes again.
fn time_fragmentation(words: Size) {
  var pad = Scratchpad(Memory { words, banks: 16, word_bytes: 4 })
  word = Shape { rows: 1, columns: 1, element_bytes: 4 }
  start = Clock.monotonic()
  arrays = List.filled_by(words, _ => pad.allocate(word))
  for index in 0..words by 2 { pad.free(arrays[index]) }
  for _ in 0..words by 2 { _ = pad.allocate(word) }
  Console.print("{2 * words} calls, with up to {words / 2} holes: {Clock.monotonic() - start}")
}

fn main() {
  time_patterns(Memory { words: 1 << 16, banks: 8, word_bytes: 4 }, 256)
  time_patterns(Memory { words: 1 << 24, banks: 8, word_bytes: 4 }, 4096)
  time_patterns(Memory { words: 1 << 24, banks: 64, word_bytes: 16 }, 4096)
  time_patterns(Memory { words: 1 << 24, banks: 12, word_bytes: 3 }, 4096)
  time_fragmentation(1 << 16)
}
