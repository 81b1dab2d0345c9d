// The stalls that stepping through the reads counts, for claims. None of this is ever built.

import ./array { Array }
import ./layout { BankCount, Count, Layout, Shape }
import ./sweep { Sweep }

// A word of an array, or of the new one if that's none. Rows begin on word boundaries and arrays
// don't overlap, so these are different words of the memory just when they differ.
pub spec data Word { array: Array?, row: Int, index: Int }

pub spec fn stalls(sweeps: [Sweep], placed: Layout, banks: BankCount) -> Int {
  sweeps.sum(sweep => sweep.repeats * in_sweep(sweep, placed, banks))
}

spec fn in_sweep(sweep: Sweep, placed: Layout, banks: BankCount) -> Int {
  range_list(0, sweep.passes).sum(pass => in_pass(sweep, pass, placed, banks))
}

spec fn in_pass(sweep: Sweep, pass: Int, placed: Layout, banks: BankCount) -> Int {
  range_list(0, sweep.steps).sum(step => {
    in_step(words_at(sweep, pass, step, placed.shape, placed.word_bytes), placed, banks)
  })
}

spec fn in_step(words: [Word], placed: Layout, banks: BankCount) -> Int {
  range_list(0, words.size).count(at => is_stall(words, at, placed, banks))
}

// A word stalls if it's new to its step, and an earlier one is in the same bank.
spec fn is_stall(words: [Word], at: Int, placed: Layout, banks: BankCount) -> Bool {
  0 <= at < words.size and not words[..at].has(words[at]) and any earlier in 0..at {
    words[earlier].bank(placed, banks) == words[at].bank(placed, banks)
  }
}

spec fn Word.bank(self, placed: Layout, banks: BankCount) -> Int {
  target = @array?.layout else placed
  (target.start_word + @row * (target.row_words + target.padding_words) + @index).floor_mod(banks)
}

spec fn words_at(sweep: Sweep, pass: Int, step: Int, shape: Shape, word_bytes: Count) -> [Word] {
  opaque

  sweep.reads.flat_map(access => {
    element_bytes = (access.array?.layout.shape else shape).element_bytes
    top = access.row + pass * access.each_pass.down + step * access.each_step.down
    left = access.column + pass * access.each_pass.right + step * access.each_step.right
    first = (left * element_bytes).floor_div(word_bytes)
    last = ((left + access.width) * element_bytes - 1).floor_div(word_bytes)
    range_list(top, top + access.height).flat_map(row => {
      range_list(first, last + 1).map(index => Word { array: access.array, row, index })
    })
  })
}

// Moving the start or the padding by whole rotations of the banks changes no stalls.
pub proof fn rotation_keeps_stalls(sweeps: [Sweep], a: Layout, b: Layout, banks: BankCount) {
  require a.shape == b.shape, a.word_bytes == b.word_bytes, a.row_words == b.row_words
  require b.start_word == a.start_word % banks, b.padding_words == a.padding_words % banks
  claim stalls(sweeps, a, banks) == stalls(sweeps, b, banks)

  prove every sweep in sweeps { in_sweep(sweep, a, banks) == in_sweep(sweep, b, banks) } by {
    prove every pass in 0..sweep.passes {
      in_pass(sweep, pass, a, banks) == in_pass(sweep, pass, b, banks)
    } by {
      prove every step in 0..sweep.steps {
        spec words = words_at(sweep, pass, step, a.shape, a.word_bytes)
        in_step(words, a, banks) == in_step(words, b, banks)
      } by {
        rotation_keeps_step(words_at(sweep, pass, step, a.shape, a.word_bytes), a, b, banks)
      }
    }
  }
}

proof fn rotation_keeps_step(words: [Word], a: Layout, b: Layout, banks: BankCount) {
  require a.row_words == b.row_words
  require b.start_word == a.start_word % banks, b.padding_words == a.padding_words % banks
  claim in_step(words, a, banks) == in_step(words, b, banks)

  prove every word in words { word.bank(a, banks) == word.bank(b, banks) } by {
    spec address = b.start_word + word.row * (b.row_words + b.padding_words) + word.index
    spec rotations = a.start_word / banks + word.row * (a.padding_words / banks)
    prove a.start_word + word.row * (a.row_words + a.padding_words) + word.index
      == address + rotations * banks
    prove (address + rotations * banks).floor_mod(banks) == address.floor_mod(banks)
  }

  prove every at in 0..words.size {
    is_stall(words, at, a, banks) == is_stall(words, at, b, banks)
  }
}
