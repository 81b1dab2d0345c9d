// The stalls that stepping through the reads counts, for claims. None of this is ever built.

import ./array { Array }
import ./layout { Count, Layout, Memory, Shape }
import ./sweep { Sweep }

// Where an array's rows would begin, whether or not it would fit there.
pub spec data Site { shape: Shape, start_word: Int, pitch_words: Int }

pub spec fn site_of(placed: Layout) -> Site {
  Site {
    shape: placed.shape,
    start_word: placed.start_word,
    pitch_words: placed.row_words + placed.padding_words,
  }
}

// A word of an array, or of the new one if that's none. Rows begin on word boundaries and arrays
// don't overlap, so these are different words of the memory just when they differ.
spec data Word { array: Array?, row: Int, index: Int }

pub spec fn stalls(sweeps: [Sweep], placed: Site, memory: Memory) -> Int {
  sweeps.sum(sweep => sweep.repeats * in_sweep(sweep, placed, memory))
}

spec fn in_sweep(sweep: Sweep, placed: Site, memory: Memory) -> Int {
  range_list(0, sweep.passes).sum(pass => in_pass(sweep, pass, placed, memory))
}

spec fn in_pass(sweep: Sweep, pass: Int, placed: Site, memory: Memory) -> Int {
  range_list(0, sweep.steps).sum(step => {
    in_step(words_at(sweep, pass, step, placed.shape, memory.word_bytes), placed, memory)
  })
}

spec fn in_step(words: [Word], placed: Site, memory: Memory) -> Int {
  range_list(0, words.size).count(at => is_stall(words, at, placed, memory))
}

// A word stalls if it's new to its step, and an earlier one is in the same bank.
spec fn is_stall(words: [Word], at: Int, placed: Site, memory: Memory) -> Bool {
  0 <= at < words.size and not words[..at].has(words[at]) and any earlier in 0..at {
    words[earlier].bank(placed, memory) == words[at].bank(placed, memory)
  }
}

spec fn Word.bank(self, placed: Site, memory: Memory) -> Int {
  site = if @array is some(array) { site_of(array.layout) } else { placed }
  (site.start_word + @row * site.pitch_words + @index).floor_mod(memory.banks)
}

spec fn words_at(sweep: Sweep, pass: Int, step: Int, shape: Shape, word_bytes: Count) -> [Word] {
  opaque

  sweep.reads.flat_map(access => {
    element_bytes = (access.array?.layout.shape else shape).element_bytes
    top = access.row + pass * access.each_pass.down + step * access.each_step.down
    left = access.column + pass * access.each_pass.right + step * access.each_step.right
    first = (left * element_bytes).floor_div(word_bytes)
    last = ((left + access.width) * element_bytes - 1).floor_div(word_bytes)
    range_list(top, top + access.height).flat_map(row => {
      range_list(first, last + 1).map(index => Word { array: access.array, row, index })
    })
  })
}

// The banks that stalls are counted in are the ones that a caller reaches by `byte_address`.
pub proof fn addresses_are_in_counted_banks(
  placed: Layout,
  memory: Memory,
  row: Size,
  column: Size,
  byte: Size,
) {
  require placed.word_bytes == memory.word_bytes
  require row < placed.shape.rows, column < placed.shape.columns, byte < placed.shape.element_bytes

  spec word = (placed.byte_address(row, column) + byte) / memory.word_bytes
  spec index = (column * placed.shape.element_bytes + byte) / memory.word_bytes

  claim word % memory.banks == Word { array: none, row, index }.bank(site_of(placed), memory)

  prove word == placed.start_word + row * site_of(placed).pitch_words + index
}

// Moving the start or the pitch by whole rotations of the banks changes no stalls.
pub proof fn rotation_keeps_stalls(
  sweeps: [Sweep],
  a: Site,
  b: Site,
  memory: Memory,
  of_start: Int,
  of_pitch: Int,
) {
  require a.shape == b.shape
  require a.start_word == b.start_word + of_start * memory.banks
  require a.pitch_words == b.pitch_words + of_pitch * memory.banks
  claim stalls(sweeps, a, memory) == stalls(sweeps, b, memory)

  prove every sweep in sweeps { in_sweep(sweep, a, memory) == in_sweep(sweep, b, memory) } by {
    prove every pass in 0..sweep.passes {
      in_pass(sweep, pass, a, memory) == in_pass(sweep, pass, b, memory)
    } by {
      prove every step in 0..sweep.steps {
        spec words = words_at(sweep, pass, step, a.shape, memory.word_bytes)
        in_step(words, a, memory) == in_step(words, b, memory)
      } by {
        rotation_keeps_step(
          words_at(sweep, pass, step, a.shape, memory.word_bytes),
          a,
          b,
          memory,
          of_start,
          of_pitch,
        )
      }
    }
  }
}

proof fn rotation_keeps_step(
  words: [Word],
  a: Site,
  b: Site,
  memory: Memory,
  of_start: Int,
  of_pitch: Int,
) {
  require a.start_word == b.start_word + of_start * memory.banks
  require a.pitch_words == b.pitch_words + of_pitch * memory.banks
  claim in_step(words, a, memory) == in_step(words, b, memory)

  // Each word moves by whole rotations, and so stays in its bank.
  prove every word in words { word.bank(a, memory) == word.bank(b, memory) }
}
