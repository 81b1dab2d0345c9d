import random
import ./array { Array }
import ./layout { Layout, Shape }
import ./model
import ./samples
import ./sweep { Move, Read, Sweep }
import ./walk { check }

fn tally_of(sweep: Sweep, own: Layout, memory: Memory, max_merged: Size = 0) -> Tally {
  pitch: Bank = own.pitch_words() % memory.banks
  count(check([sweep], [own.shape], _ => true), [pitch; max_arrays], moved: 0, memory, max_merged)
}

test "the tally is the one from stepping through the sweep" (seed: u64) {
  var rng = random.new(seed)
  memory = samples.memory(edit rng, 1 << 20)
  own = samples.layout(edit rng, samples.shape(edit rng, 40), memory.word_bytes, 0)
  other = samples.layout(edit rng, samples.shape(edit rng, 40), memory.word_bytes, 100_000)
  sweep = samples.sweep(edit rng, own.shape, [Array(0, 0, other, 0)], 20)

  steps = model.words_by_step(sweep, [own], memory)
  expected = steps.sum(words => Set.of(words.map(word => word % memory.banks)).size)
  tally = tally_of(sweep, own, memory, max_merged: each(0, 2, 1000))
  expect tally.starting_in(own.start_word % memory.banks) == expected
}

test "a loop with more different turns than fit a batch is tallied as stepping says" {
  var rng = random.new(1)
  memory = Memory { words: 1 << 20, banks: 64, word_bytes: 128 }
  own = samples.layout(edit rng, Shape { rows: 1, columns: 1 << 16, element_bytes: 1 }, 128, 0)
  (steps, passes) = each((9000, 2), (2, 9000))
  moving = Read { width: 3, each_step: Move { right: 1 }, each_pass: Move { right: 3 } }
  sweep = Sweep { reads: [Read { column: 700 }, moving], steps, passes }

  by_step = model.words_by_step(sweep, [own], memory)
  expected = by_step.sum(words => Set.of(words.map(word => word % memory.banks)).size)
  expect tally_of(sweep, own, memory).starting_in(0) == expected
}
