// Counts how often two blocks are in the same bank, for every padding and start at once.
//
// A bank of the new array's block meets a bank of the other block at just one start, which is the
// distance between them. That's the steps' gap, plus the passes' gap, plus where the two banks are
// in their blocks. So the counts begin with one leg's gaps, and are spread by each of the other
// three parts in turn. The parts that depend on the pitch come last.

import ./bank_set
import ./block { Spill, Wheel }
import ./grid { Grid, max_word_bytes }
import ./layout { BankCount }
import ./leg { Leg }
import ./ring { Ring, load, store, sum }
import ./series

// Adds the meetings of a block of the new array with a block of an existing one. `table` has a row
// of n counts for each padding, with one for each bank that the new array could start in. For two
// blocks that no placement moves apart, one row is enough, and their meetings are its first count.
pub simd fn add_by_start<n>(edit table: [u32], level: Leg, other: Leg, repeats: u32, grid: Grid) {
  proved require grid.banks == n, level.from.block == other.from.block

  rounds = level.rounds(grid)
  var totals = [Ring<n>.empty(); series.lengths]
  for extra in 0..series.lengths {
    totals[extra].set(series.of_multiples<n>(rounds.count + extra, rounds.words, repeats))
  }

  // The level leg's gaps are counted apart for each way that the two blocks can spill.
  var gaps = [[[u32(0); n]; 2]; 2]
  for index in 0..rounds.length {
    turn = level.turn(index, rounds, grid)
    edit counts = gaps[turn.from_spill][turn.to_spill]
    counts = sum(counts, totals[Int(turn.is_left_over)].rotated(turn.words))
  }

  var corners = Ring<n>.empty()
  for from_spill in 0..=level.from.block.max_spill {
    // There's a second pattern only if it's the other leg that says when the second block spills.
    var patterns = [Ring<n>.empty(); 2]
    for to_spill in 0..=level.to.block.max_spill {
      corners.set(gaps[level.from.seen(from_spill)][level.to.seen(to_spill)])
      edit pattern = patterns[other.to.seen(to_spill)]
      pattern.set(corners.spread(level.to.block.banks(to_spill, grid), pattern.get()))
    }

    if patterns.all(pattern => pattern.is_flat()) {
      add_flat(edit table, patterns, other, from_spill, grid)
    } else {
      add_spread(edit table, patterns, other, from_spill, level.first_rows(grid), grid)
    }
  }
}

// The meetings of two blocks of the new array, for each of the first paddings. Each leg must have
// one block's main term. The two meet when the legs' gaps, each measured from its own block's bank,
// are the same.
pub simd fn by_padding<n>(steps: Leg, passes: Leg, paddings: BankCount, grid: Grid) -> [u32; n] {
  proved require grid.banks == n

  legs = [steps.from_main(), passes.from_main()]

  // A square that's read by rows and by columns has the same leg twice.
  last = Int(legs[0] != legs[1])
  var tables = [[u32(0); n * n]; 2]
  for index in 0..=last {
    for spill in 0..=legs[index].from.block.max_spill {
      add_spread(
        edit tables[index][..paddings * n],
        [Ring<n>.one(); 2],
        legs[index],
        spill,
        0,
        grid,
      )
    }
  }

  var counts = [u32(0); n]
  for padding in 0..paddings {
    counts[padding] = ring.dot(load<n>(tables[0], padding * n), load<n>(tables[last], padding * n))
  }

  counts
}

// For each padding, spreads a pattern by a leg's gaps, with `more_rows` added to them, and then by
// its first block. It leaves out the turns in which that block's spill isn't the given one.
simd fn add_spread<n>(
  edit table: [u32],
  patterns: [Ring<n>; 2],
  leg: Leg,
  from_spill: Spill,
  more_rows: Int,
  grid: Grid,
) {
  proved require grid.banks == n, from_spill <= leg.from.block.max_spill

  rounds = leg.rounds(grid)
  kinds = series.kinds_of_pitch<n>(rounds)

  // A round of one turn needs one series. A longer round may need four, of at most n / 4 kinds.
  var totals = [Ring<n>.empty(); n]
  for to_spill in 0..=leg.to.seen(leg.to.block.max_spill) {
    series.of_pattern(edit totals[to_spill * series.lengths * kinds..], patterns[to_spill], rounds)
  }

  var taps = Taps {}
  for index in 0..rounds.length {
    turn = leg.turn(index, rounds, grid)
    if turn.from_spill != leg.from.seen(from_spill) { continue }
    taps.add(Tap {
      rows: u8(grid.bank_of(turn.rows + more_rows)),
      words: u8(turn.words),
      first_total: u8((turn.to_spill * series.lengths + Int(turn.is_left_over)) * kinds),
    })
  }

  block = leg.from.block
  banks = block.banks_by_padding<n>(from_spill, grid)
  paddings = table.size / n

  // With just one tap, it's cheaper to rotate the block than the counts.
  if rounds.length == 1 {
    for padding in 0..paddings {
      pitch = block.pitch + padding
      moved = banks[padding].rotate_left(taps.list[0].gap(pitch) & (n - 1))
      add_to_row(edit table, padding, totals[pitch & (kinds - 1)], moved)
    }

    return
  }

  // Padding by half the banks more moves odd rows half way round, and leaves even ones where they
  // are. So each sum serves two paddings.
  var near = Ring<n>.empty(), far = Ring<n>.empty()
  for padding in 0..min(paddings, n / 2) {
    pitch = block.pitch + padding
    of_kind = totals[pitch & (kinds - 1)..]
    even = gather(of_kind, taps.list[..taps.even_end], pitch)
    odd = gather(of_kind, taps.list[taps.odd_start..], pitch)
    near.set(sum(even, odd))
    far.set(sum(even, ring.half_turned(odd)))
    add_to_row(edit table, padding, near, banks[padding])
    if padding + n / 2 < paddings {
      add_to_row(edit table, padding + n / 2, far, banks[padding + n / 2])
    }
  }
}

// The same as add_spread, for patterns that no gap can change. They're common, since blocks that
// move at different speeds often go round each other a whole number of times.
inline fn add_flat<n>(
  edit table: [u32],
  patterns: [Ring<n>; 2],
  leg: Leg,
  from_spill: Spill,
  grid: Grid,
) {
  proved require grid.banks == n, from_spill <= leg.from.block.max_spill

  rounds = leg.rounds(grid)
  var per_bank = 0
  for index in 0..rounds.length {
    turn = leg.turn(index, rounds, grid)
    times =
      (rounds.count + Int(turn.is_left_over)) * Int(turn.from_spill == leg.from.seen(from_spill))
    per_bank += times * patterns[turn.to_spill].first()
  }

  banks = leg.from.block.banks_by_padding<n>(from_spill, grid)
  for padding in 0..table.size / n {
    added = u32(per_bank * bank_set.count(banks[padding], n))
    store(edit table, padding * n, sum(load<n>(table, padding * n), [added; n]))
  }
}

inline fn add_to_row<n>(edit table: [u32], padding: Size, corners: Ring<n>, banks: Wheel) {
  store(edit table, padding * n, corners.spread(banks, load<n>(table, padding * n)))
}

// One turn of a round: its gap, and where its totals over all the rounds begin.
data Tap { rows: u8 = 0, words: u8 = 0, first_total: u8 = 0 }

fn Tap.gap(self, pitch: Int) -> Int { @words + @rows * pitch }

// Those with even rows are listed from the front, and those with odd rows from the back.
data Taps {
  list: [Tap; max_word_bytes] = [Tap {}; max_word_bytes],
  even_end: Int = 0,
  odd_start: Int = max_word_bytes,
}

// This writes at both ends, so that it needs no branch, and so that a lone tap is always first.
inline fn Taps.add(edit self, tap: Tap) {
  @list[@even_end] = tap
  @list[@odd_start - 1] = tap
  @even_end += 1 - tap.rows % 2
  @odd_start -= tap.rows % 2
}

inline fn gather<n>(totals: [Ring<n>], taps: [Tap], pitch: Int) -> [u32; n] {
  var counts = [u32(0); n]
  for tap in taps {
    counts = sum(counts, totals[tap.first_total].rotated(tap.gap(pitch)))
  }

  counts
}
