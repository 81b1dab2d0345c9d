// What one track reads in a step, and how it clashes with itself.

import ./bank_set { Bank, BankSet, rotated }
import ./layout { BankCount, Memory }
import ./period { quotient, remainder }
import ./walk { Track, Walk }

// Each row of a block has `words` words. But if it begins more than `slack` bytes into a word, it
// spills into one more.
pub data Block { rows: Int, words: Int, slack: Int }

pub inline fn Block.new(track: Track, memory: Memory) -> Block {
  words = quotient(track.bytes.size - 1, memory.word_bytes) + 1
  Block { rows: track.rows.size, words, slack: words * memory.word_bytes - track.bytes.size }
}

// The banks that a block reads from a corner in bank 0 if it doesn't spill, for each of n pitches.
pub inline fn Block.banks<n>(self, pitches: [Bank; n], banks: BankCount) -> [BankSet; n] {
  row = bank_set.of_first_words(@words, banks)
  var sets = [row; n]

  // After as many rows as there are banks, they repeat.
  for _ in 1..min(@rows, banks) {
    for k in 0..n { sets[k] = row | rotated(sets[k], pitches[k], banks) }
  }

  sets
}

// The banks of a block that spills, given those that it reads otherwise.
pub inline fn spilled(set: BankSet, banks: BankCount) -> BankSet {
  (set | (set <<% 1) | (set >> (banks - 1))) & bank_set.of_first_words(banks, banks)
}

// Adds the stalls that a track would have if it were read alone, for each of n pitches.
pub simd fn add_own_stalls<n>(
  edit stalls: [Int; n],
  track: Track,
  walk: Walk,
  pitches: [Bank; n],
  memory: Memory,
) {
  block = Block(track, memory)
  if block.rows == 1 and block.words < memory.banks { return }

  sets = block.banks(pitches, memory.banks)
  spills = count_spills(track, block.slack, walk, memory.word_bytes) * walk.repeats
  others = walk.steps * walk.passes * walk.repeats - spills
  words = block.rows * block.words
  for k in 0..n { stalls[k] += others * (words - sets[k].count_ones()) }
  if spills == 0 { return }

  for k in 0..n {
    stalls[k] += spills * (words + block.rows - spilled(sets[k], memory.banks).count_ones())
  }
}

// In how many of the steps of all the passes a track spills.
simd fn count_spills(track: Track, slack: Int, walk: Walk, word_bytes: Int) -> Int {
  step_period = period.of_stride(track.bytes.per_step, word_bytes)
  pass_period = period.of_stride(track.bytes.per_pass, word_bytes)

  // Its moves are all multiples of `grain`, which limits how far into a word it can begin.
  grain = quotient(word_bytes, period.of_both(step_period, pass_period))
  if word_bytes - grain + remainder(track.bytes.first, grain) <= slack { return 0 }

  period.sum(walk.passes, pass_period, pass => {
    period.sum(walk.steps, step_period, step => {
      Int(remainder(track.bytes.start_at(pass, step), word_bytes) > slack)
    })
  })
}
