import random
import ./array { Array }
import ./model
import ./samples
import ./walk { check }

test "the tally is the one from stepping through the sweep" (seed: u64) {
  var rng = random.new(seed)
  memory = samples.memory(edit rng, 1 << 20)
  own = samples.layout(edit rng, samples.shape(edit rng, 40), memory.word_bytes, 0)
  other = samples.layout(edit rng, samples.shape(edit rng, 40), memory.word_bytes, 100_000)
  sweep = samples.sweep(edit rng, own.shape, [Array(0, other, 0)], 20)

  steps = model.words_by_step(sweep, own, memory)
  expected = steps.sum(words => Set.of(words.map(word => word % memory.banks)).size)
  tally = count(check([sweep], own.shape, _ => true), own.pitch_words(), memory)
  expect tally.starting_in(own.start_word % memory.banks) == expected
}
