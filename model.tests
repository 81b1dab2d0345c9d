// The spec, done the slow and plain way. It reads the package's records, and calls none of its
// code.

import ./layout { Layout, Memory }
import ./sweep { Sweep }

// Steps through a sweep byte by byte, and returns the different words that each step reads.
pub fn words_by_step(sweep: Sweep, new_array: Layout, memory: Memory) -> List<List<Int>> {
  var steps = List<List<Int>>()
  for _ in 0..sweep.repeats {
    for pass in 0..sweep.passes {
      for step in 0..sweep.steps { steps.push(words_at(sweep, pass, step, new_array, memory)) }
    }
  }

  steps
}

fn words_at(sweep: Sweep, pass: Int, step: Int, new_array: Layout, memory: Memory) -> List<Int> {
  var words = List<Int>()
  for access in sweep.reads {
    target = access.array?.layout else new_array
    element_bytes = target.shape.element_bytes
    top = access.row + pass * access.each_pass.down + step * access.each_step.down
    left = access.column + pass * access.each_pass.right + step * access.each_step.right
    for row in top..top + access.height {
      row_start = target.start_word + row * (target.row_words + target.padding_words)
      for byte in left * element_bytes..(left + access.width) * element_bytes {
        words.push_unique(row_start + byte / memory.word_bytes)
      }
    }
  }

  words
}
