// What one track reads, and the banks that it keeps busy by itself.

import ./bank_set { Bank }
import ./grid { Grid, grain, period_of, periodic_sum }
import ./layout { max_banks }
import ./walk { Track, Walk }

// This is 1 where a block spills, and otherwise 0.
pub type Spill = Int where 0 <= it <= 1

// Each row of a block has `words` words. But if it begins more than `slack` bytes into a word, it
// spills into one more.
pub data Block {
  rows: Size,
  words: Size,
  slack: Size,
  max_spill: Spill,
  pitch: Bank,  // Modulo the banks. For the new array, it's the pitch with no padding.
}

pub inline fn Block.new(track: Track, new_row_words: Size, grid: Grid) -> Block {
  // Its moves are all multiples of one unit, which limits where in a word it can begin.
  unit = grain(track.bytes.per_step | track.bytes.per_pass, grid.word_bytes)
  (earliest, latest) = (track.bytes.first & (unit - 1), grid.into_word(track.bytes.first | -unit))
  words = grid.word_of(earliest + track.bytes.size - 1) + 1
  slack = words * grid.word_bytes - track.bytes.size
  pitch = grid.bank_of(track.array?.pitch_words else new_row_words)
  Block { rows: track.rows.size, words, slack, max_spill: Int(latest > slack), pitch }
}

pub fn Block.most_words(self) -> Int { @rows * (@words + @max_spill) }

pub fn Block.spill_at(self, byte: Int, grid: Grid) -> Spill { Int(grid.into_word(byte) > @slack) }

// In how many of the steps of all the passes its track spills.
pub inline fn Block.count_spills(self, track: Track, walk: Walk, grid: Grid) -> Int {
  if @max_spill == 0 { return 0 }

  first = grid.into_word(track.bytes.first)
  per_step = grid.into_word(track.bytes.per_step)
  per_pass = grid.into_word(track.bytes.per_pass)
  step_period = period_of(per_step, grid.word_bytes)
  periodic_sum(walk.passes, period_of(per_pass, grid.word_bytes), pass => {
    periodic_sum(walk.steps, step_period, step => {
      @spill_at(first + pass * per_pass + step * per_step, grid)
    })
  })
}

// A set of banks that's repeated to fill 64 bits, so that it's rotated by rotating those.
pub type Wheel = u64

// How many of the memory's n banks are in a wheel.
pub fn count_banks<n>(wheel: Wheel) -> Int { wheel.count_ones() / (max_banks / n) }

// The banks of the block's first row, if that begins in bank 0.
fn Block.first_row(self, spill: Spill, grid: Grid) -> Wheel {
  bank_set.of_first_words(@words + spill, grid.banks) * bank_zero[grid.banks.trailing_zeros()]
}

// The wheel that has just bank 0, for 1 bank, 2 banks, 4 banks and so on.
const bank_zero: List<Wheel> = List.filled_by(7, power => {
  u64.max_value() / bank_set.of_first_words(1 << power, max_banks)
})

// The banks of the whole block, if its corner is in bank 0.
pub fn Block.banks(self, spill: Spill, grid: Grid) -> Wheel {
  first_row = @first_row(spill, grid)
  var all = first_row

  // After as many rows as there are banks, they repeat.
  for _ in 1..min(@rows, grid.banks) { all = first_row | all.rotate_left(@pitch) }
  all
}

// The same for each padding in n banks.
pub inline fn Block.banks_by_padding<n>(self, spill: Spill, grid: Grid) -> [Wheel; n] {
  first_row = @first_row(spill, grid)
  var all = [first_row; n]
  for _ in 1..min(@rows, n) {
    for k in 0..n {
      all[k] = first_row | all[k].rotate_left((@pitch + k) & (n - 1))
    }
  }

  all
}

// Adds `times` the number of banks that the block keeps busy, for each padding in n banks.
pub simd fn Block.add_busy<n>(self, edit totals: [Int; n], spill: Spill, times: u32) {
  width = i16(min(@words + spill, n))
  first = i16(@pitch)
  var at = [i16(0); n], before = [width; n], after = [width; n], busy = [width; n]

  // Each row adds the banks that are left between the nearest earlier rows on either side of it.
  for _ in 1..min(@rows, n) {
    for k in 0..n {
      at[k] = (at[k] + first + i16(k)) & i16(n - 1)
      before[k] = min(before[k], at[k])
      after[k] = min(after[k], i16(n) - at[k])
      busy[k] += max(before[k] + after[k] - width, 0)
    }
  }

  var added = [0; n]
  for k in 0..n { added[k] = Int(times) * Int(busy[k]) }
  for k in 0..n { totals[k] += added[k] }
}
