import random
import ./array { Array }
import ./layout { Shape }
import ./model
import ./samples
import ./sweep { Move, Read, Sweep }
import ./walk { check }

// Counts a sweep's words in a square of one-byte pixels, with four of them in a word.
fn count_in_square(side: Int, sweep: Sweep) -> Int {
  count(check([sweep], [Shape { rows: side, columns: side, element_bytes: 1 }], _ => true)[0], 4)
}

test "neighboring pixels share a word, until they straddle two" {
  pair = Read { width: 2, each_step: Move { right: 1 } }
  expect count_in_square(12, Sweep { reads: [pair], steps: 11 }) == 11 + 2
}

test "a row and a column share a word only where they cross" {
  side = 1 << 28
  sweep = Sweep { reads: [Read.along_rows(1000), Read.down_columns(1001)], steps: side }
  expect count_in_square(side, sweep) == 2 * side - 1
}

test "the count is the one from stepping through the sweep" (seed: u64) {
  var rng = random.new(seed)
  memory = samples.memory(edit rng, 1 << 20)
  own = samples.layout(edit rng, samples.shape(edit rng, 24), memory.word_bytes, 0)
  other = samples.layout(edit rng, samples.shape(edit rng, 24), memory.word_bytes, 10_000)
  sweep = samples.sweep(edit rng, own.shape, [Array(0, 0, other, 0)], 12)

  expected = model.words_by_step(sweep, [own], memory).sum(step => step.size)
  expect count(check([sweep], [own.shape], _ => true)[0], memory.word_bytes) == expected
}

test "different new arrays share no words" (seed: u64) {
  var rng = random.new(seed)
  memory = samples.memory(edit rng, 1 << 20)
  own = samples.layouts(edit rng, 4, 8, memory.word_bytes)
  shapes = own.map(each => each.shape)
  sweep = samples.shared_sweep(edit rng, shapes, [], 6)

  expected = model.words_by_step(sweep, own, memory).sum(step => step.size)
  expect count(check([sweep], shapes, _ => true)[0], memory.word_bytes) == expected
}
