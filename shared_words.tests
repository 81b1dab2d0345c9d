import random
import ./layout { Memory, Shape }
import ./model
import ./samples
import ./sweep { Move, Read, Sweep }
import ./walk { check }

test "the shared words are those found by stepping through the sweep" (seed: u64) {
  var rng = random.new(seed)
  memory = samples.power_of_two_memory(edit rng)
  grid = Grid.of(memory) else panic("the sample has powers of two")
  shape = Shape { rows: 300, columns: 300, element_bytes: rng.between(1, 5) }
  own = samples.layout(edit rng, shape, memory.word_bytes, 0)
  for delay in -1..=1 {
    var reads = List.filled_by(2, _ => Read {
      row: rng.between(150, 155),
      column: rng.between(150, 155),
      height: rng.between(1, 4),
      width: rng.between(1, 4),
      each_step: Move { down: rng.between(-2, 2), right: rng.between(-2, 2) },
      each_pass: Move { down: rng.between(-2, 2), right: rng.between(-2, 2) },
    })

    if reads[0].each_step == reads[1].each_step { reads[0].each_step.right += 1 }
    (a, b) = (reads[0], reads[1])
    reads[1].each_pass = Move {
      down: a.each_pass.down + delay * (a.each_step.down - b.each_step.down),
      right: a.each_pass.right + delay * (a.each_step.right - b.each_step.right),
    }

    both = Sweep { reads, steps: rng.between(2, 12), passes: rng.between(1, 12), repeats: 2 }
    counts = [reads[..1], reads[1..], reads[..]].map(part => {
      model.words_by_step(Sweep { ..both, reads: part }, [own], memory).sum(step => step.size)
    })

    walk = check([both], [shape], _ => true)[0]
    expect count(walk.tracks[0], walk.tracks[1], walk, grid) == counts[0] + counts[1] - counts[2]
  }
}

test "tracks that take huge steps may first meet after many passes" {
  (leap, passes) = (1 << 55, 1000)
  ahead = Read { column: passes - 1, each_step: Move { right: leap } }
  behind = Read { each_step: Move { right: leap + 1 }, each_pass: Move { right: 1 } }
  shape = Shape { rows: 1, columns: 1 << 56, element_bytes: 1 }
  walk = check([Sweep { reads: [ahead, behind], steps: 2, passes }], [shape], _ => true)[0]
  grid = Grid.of(Memory { words: 1 << 56, banks: 4, word_bytes: 1 })
    else panic("those are powers of two")
  expect count(walk.tracks[0], walk.tracks[1], walk, grid) == 2
}
