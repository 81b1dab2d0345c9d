import random
import ./group
import ./layout { Shape }
import ./model
import ./samples
import ./sweep { Read, Sweep }
import ./walk { check }

test "a walk's phases stall as its steps do" (seed: u64) {
  var rng = random.new(seed)
  memory = Memory { words: 1 << 20, banks: rng.between(1, 12), word_bytes: rng.between(1, 8) }
  layouts = samples.layouts(edit rng, rng.between(1, 3), 30, memory.word_bytes)
  shapes = layouts.map(each => each.shape)
  var sweep = samples.shared_sweep(edit rng, shapes, [], 14)
  sweep.passes = min(sweep.passes, rng.between(1, 3))

  found = check([sweep], shapes, _ => true).flat_map(whole => of(whole, memory))
  expect found.sum(phase => group.count_stalls([phase.walk], 1, layouts, memory)[0])
    == model.stalls([sweep], layouts, memory)
}

test "a window's steps are divided by whether it spills, if that crowds the banks" {
  window = Read { ..Read.along_rows(0, count: 3), width: 3 }
  sweep = Sweep { reads: [window], steps: 160, passes: 5 }
  whole = check([sweep], [Shape { rows: 7, columns: 162, element_bytes: 1 }], _ => true)[0]
  memory = Memory { words: 100, banks: 4, word_bytes: 16 }
  expect of(whole, memory).map(phase => (phase.words, phase.walk.total_steps()))
    == [(3, 700), (6, 100)]
  expect of(whole, Memory { ..memory, banks: 6 }).size == 1
}
