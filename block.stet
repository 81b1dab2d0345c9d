// What one track reads, and the banks that it keeps busy by itself.

part proofs/block

import ./bank_set { Bank }
import ./grid { Grid, WordBytes, grain, period_of, periodic_sum }
import ./layout { BankCount, Count, max_banks }
import ./totals
import ./walk { Track, Walk }

// This is 1 where a block spills, and otherwise 0.
pub type Spill = Int where 0 <= it <= 1

// Each row of a block has `words` words. But if it begins more than `slack` bytes into a word, it
// spills into one more.
pub data Block {
  rows: Count,
  words: Count,
  slack: Size,
  max_spill: Spill,
  pitch: Bank,  // Modulo the banks. For the new array, it's the pitch with no padding.
}

pub inline fn Block.new(track: Track, new_row_words: Size, grid: Grid) -> Block {
  claim if grid.into_word(track.bytes.per_step | track.bytes.per_pass) == 0 {
    result.max_spill == 0
  }

  // Its moves are all multiples of one unit, which limits where in a word it can begin.
  unit = grain(track.bytes.per_step | track.bytes.per_pass, grid.word_bytes)
  (earliest, latest) = (track.bytes.first & (unit - 1), grid.into_word(track.bytes.first | -unit))
  proof whole_moves_keep_place(
    track.bytes.first,
    track.bytes.per_step | track.bytes.per_pass,
    grid.word_bytes,
  )
  words = grid.word_of(earliest + track.bytes.size - 1) + 1
  prove earliest <= words * grid.word_bytes - track.bytes.size < earliest + grid.word_bytes
    and words <= 1 << 56
  slack = words * grid.word_bytes - track.bytes.size
  pitch = grid.bank_of(track.array?.pitch_words else new_row_words)
  Block { rows: track.rows.size, words, slack, max_spill: Int(latest > slack), pitch }
}

// The block is never in more of n banks than this.
pub fn Block.most_banks(self, n: BankCount) -> BankCount {
  min(min(@rows, n) * min(@words + @max_spill, n), n)
}

pub fn Block.spill_at(self, byte: Int, grid: Grid) -> Spill { Int(grid.into_word(byte) > @slack) }

// In how many of the steps of all the passes its track spills.
pub inline fn Block.count_spills(self, track: Track, walk: Walk, grid: Grid) -> Int {
  claim 0 <= result <= walk.steps * walk.passes

  if @max_spill == 0 { return 0 }

  first = grid.into_word(track.bytes.first)
  per_step = grid.into_word(track.bytes.per_step)
  per_pass = grid.into_word(track.bytes.per_pass)
  step_period = period_of(per_step, grid.word_bytes)
  periodic_sum(walk.passes, period_of(per_pass, grid.word_bytes), pass => {
    periodic_sum(walk.steps, step_period, step => {
      @spill_at(first + pass * per_pass + step * per_step, grid)
    })
  })
}

// A set of banks that's repeated to fill 64 bits, so that it's rotated by rotating those.
pub type Wheel = u64

// Whether a wheel has at most so many of n banks, however it's turned.
pub spec fn has_at_most(wheel: Wheel, n: BankCount, most: Int) -> Bool {
  opaque

  claim if result { bank_set.count(wheel, n) <= most }

  every by in 0..64 { bank_set.count(wheel.rotate_left(by), n) <= most }
}

// The banks of the block's first row, if that begins in bank 0.
fn Block.first_row(self, spill: Spill, grid: Grid) -> Wheel {
  claim has_at_most(result, grid.banks, min(@words + spill, grid.banks))

  proof row_has_its_width(min(@words + spill, grid.banks), grid.banks)
  bank_set.of_first_words(@words + spill, grid.banks) * bank_zero[grid.banks.trailing_zeros()]
}

// The wheel that has just bank 0, for 1 bank, 2 banks, 4 banks and so on.
const bank_zero: List<Wheel> = List.filled_by(7, power => {
  u64.max_value() / bank_set.of_first_words(1 << power, max_banks)
})

// The banks of the whole block, if its corner is in bank 0.
pub fn Block.banks(self, spill: Spill, grid: Grid) -> Wheel {
  proved require spill <= @max_spill
  claim has_at_most(result, grid.banks, @most_banks(grid.banks))

  first_row = @first_row(spill, grid)
  spec width = min(@words + spill, grid.banks)
  var all = first_row

  // After as many rows as there are banks, they repeat.
  for _row in 1..min(@rows, grid.banks) {
    proof row_adds_its_width(first_row, all, @pitch, grid.banks, width, _row * width)
    all = first_row | all.rotate_left(@pitch)
  }

  all
}

// The same for each padding in n banks.
pub inline fn Block.banks_by_padding<n>(self, spill: Spill, grid: Grid) -> [Wheel; n] {
  proved require grid.banks == n, spill <= @max_spill
  claim every wheel in result { has_at_most(wheel, n, @most_banks(n)) }

  first_row = @first_row(spill, grid)
  spec width = min(@words + spill, n)
  var all = [first_row; n]
  for _row in 1..min(@rows, n) {
    for k in 0..n {
      invariant every j in 0..n {
        has_at_most(all[j], n, _row * width + if j < k { width } else { 0 })
      }

      proof row_adds_its_width(first_row, all[k], (@pitch + k) & (n - 1), n, width, _row * width)
      all[k] = first_row | all[k].rotate_left((@pitch + k) & (n - 1))
    }
  }

  prove every wheel in all { has_at_most(wheel, n, @most_banks(n)) } by {
    is_within_most_banks(self, spill, wheel, n)
  }

  all
}

// Adds `times` the number of banks that the block keeps busy, for each padding in n banks.
pub simd fn Block.add_busy<n>(self, edit saved: [Int; n], spill: Spill, times: u32) {
  width = i16(min(@words + spill, n))
  first = i16(@pitch)
  var at = [i16(0); n], before = [width; n], after = [width; n], busy = [width; n]

  // Each row adds the banks that are left between the nearest earlier rows on either side of it.
  for _ in 1..min(@rows, n) {
    for k in 0..n {
      at[k] = (at[k] + first + i16(k)) & i16(n - 1)
      before[k] = min(before[k], at[k])
      after[k] = min(after[k], i16(n) - at[k])
      busy[k] += max(before[k] + after[k] - width, 0)
    }
  }

  var added = [0; n]
  for k in 0..n { added[k] = Int(times) * Int(busy[k]) }
  for k in 0..n { totals.add(edit saved[k], added[k]) }
}
