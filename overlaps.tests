import random
import ./layout { Shape }
import ./model
import ./samples { Workload }
import ./sweep { Read, Sweep }
import ./walk { check }

test "no arrangement beats the bound, whichever of its pitches are given" (seed: u64) {
  var rng = random.new(seed)
  Workload { memory, layouts: own, sweeps } = samples.workload(edit rng)
  shapes = own.map(each => each.shape)

  // Each array has the widest spacing that its layout allows.
  var spacings: Spacings = [1; max_arrays]
  for at, each in own {
    spacings[at] = each.start_word.gcd(each.pitch_words()).gcd(memory.banks)
  }

  var overlaps = Overlaps(check(sweeps, shapes, _ => true), spacings, memory)
  for at, each in own { _ = overlaps.allow(at, each.pitch_words() % memory.banks) }

  stalls = model.stalls(sweeps, own, memory)
  for given in 0..1 << own.size {
    var pitches: Pitches = [none; max_arrays]
    for at, each in own {
      if ((given >> at) & 1) == 1 { pitches[at] = each.pitch_words() % memory.banks }
    }

    expect overlaps.fewest_stalls(pitches) <= stalls
  }
}

test "the bound is the fewest stalls of two transposes that share no array" {
  shapes = List.filled(4, Shape { rows: 1080, columns: 1080, element_bytes: 1 })
  sweeps = [0, 2].map(at => {
    reads = [Read.along_rows(0).in_new(at), Read.down_columns(0).in_new(at + 1)]
    Sweep { reads, steps: 1080, passes: 1080 }
  })

  memory = Memory { words: 1 << 20, banks: 32, word_bytes: 16 }
  var overlaps = Overlaps(check(sweeps, shapes, _ => true), [1; max_arrays], memory)
  expect overlaps.fewest_stalls([8, 8, 8, 8]) == 72_704
}
