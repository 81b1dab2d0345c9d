import random
import ./model
import ./samples
import ./walk { check }

test "each pass is in one stretch, and reads as many words as the pass a period before" (
  seed: u64,
) {
  var rng = random.new(seed)
  for (reads, passes) in [(2, 60), (3, 150), (4, 300)] {
    memory = samples.memory(edit rng, 1 << 40)
    steps = rng.between(1, 1 << rng.below(7))
    (shape, sweep) = samples.close_reads(edit rng, reads, steps, passes)
    own = samples.layout(edit rng, shape, memory.word_bytes, 0)
    by_step = model.words_by_step(sweep, [own], memory).map(step => step.size)
    by_pass = by_step.chunks(steps).map(pass => pass.sum())

    tracks = check([sweep], [shape], _ => true)[0].tracks
    var done = 0
    for stretch in of_passes(tracks, steps, passes, memory.word_bytes) {
      expect stretch.start == done
      for pass in stretch.start + stretch.period..stretch.end {
        expect by_pass[pass] == by_pass[pass - stretch.period]
      }

      done = stretch.end
    }

    expect done == passes
  }
}
