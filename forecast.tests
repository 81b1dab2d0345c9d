import random { Rng }
import ./array { Array }
import ./model
import ./samples
import ./sweep { Sweep }
import ./walk { check }

// A sweep of one read or two, which is the kind that's charted.
fn short_sweep(edit rng: Rng, long: Sweep) -> Sweep {
  Sweep { ..long, reads: rng.sample(long.reads, min(long.reads.size, 1 + Int(rng.below(6) > 0))) }
}

test "the forecast is the count from stepping through the sweeps" (seed: u64) {
  var rng = random.new(seed)
  for _ in 0..8 {
    memory = samples.memory(edit rng, 1 << 20)
    own = samples.layout(edit rng, samples.shape(edit rng, 40), memory.word_bytes, 0)
    other = samples.layout(edit rng, samples.shape(edit rng, 40), memory.word_bytes, 100_000)
    sweeps = List.filled_by(1 + rng.below(2), _ => {
      long = samples.sweep(edit rng, own.shape, [Array(0, other, 0)], 20)
      short_sweep(edit rng, long)
    })

    padding = own.padding_words % memory.banks
    forecast = Forecast(check(sweeps, own.shape, _ => true), own.row_words, memory)
    stalls = forecast.by_start(padding)
    expect stalls[own.start_word % memory.banks] == model.stalls(sweeps, own, memory)
    expect stalls[..memory.banks].all(count => count >= forecast.at_least(padding))
  }
}
