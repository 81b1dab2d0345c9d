// Counts how often two blocks are in the same bank, for every padding and start at once.
//
// A bank of the new array's block meets a bank of the other block at just one start, which is the
// distance between them. That's the steps' gap, plus the passes' gap, plus where the two banks are
// in their blocks. So the counts begin with one leg's gaps, and are spread by each of the other
// three parts in turn. The parts that depend on the pitch come last.

part proofs/meetings

import ./bank_set { Bank }
import ./block { Spill, Wheel, has_at_most }
import ./grid { Grid, max_word_bytes }
import ./layout { BankCount }
import ./leg { Leg, Rounds, are_a_pair }
import ./ring { Ring, is_ring_size, load, peak, store, sum }
import ./series

// A walk with more steps than this in all isn't charted. Meetings are counted in 32 bits, and some
// counts on the way are up to three times the steps.
pub const max_steps = 1 << 30

// Two blocks never meet in more banks at once than this.
pub fn most_at_once(leg: Leg, n: BankCount) -> BankCount {
  min(leg.from.block.most_banks(n), leg.to.block.most_banks(n))
}

// Adds the meetings of a block of the new array with a block of an existing one. `table` has a row
// of n counts for each padding, with one for each bank that the new array could start in. For two
// blocks that no placement moves apart, one row is enough, and their meetings are its first count.
pub simd fn add_by_start<n>(edit table: [u32], level: Leg, other: Leg, repeats: u32, grid: Grid) {
  spec total_steps = level.turns * other.turns * repeats
  spec most = total_steps * most_at_once(level, n)

  proved require is_table(table.size, n, grid), are_a_pair(level, other, grid)
  proved require 1 <= total_steps <= max_steps, peak(table) + most <= u32.max_value()
  claim peak(table) <= peak(old table) + most

  prove 1 <= repeats and level.turns * repeats <= total_steps
  gaps = count_gaps<n>(level, repeats, grid)
  spec var met = 0
  for from_spill in 0..level.from.block.max_spill + 1 {
    invariant met == steps_before(from_spill, gaps, level, other, grid)
    invariant peak(table) <= peak(old table) + met * most_at_once(level, n)

    by_spill = gaps[level.from.seen(from_spill)]
    patterns = spread_by_second_block(by_spill, level, other, grid)
    spec weight = by_spill[0].sum() + by_spill[1].sum()
    spec turns = turns_with(other, from_spill, grid)
    proof spills_share_steps(gaps, level, other, repeats, grid)
    prove met + weight * turns == steps_before(from_spill + 1, gaps, level, other, grid)

    prove 0 <= weight <= level.turns * repeats and limit_of(patterns).peak <= weight
    proof gain_is_limited(limit_of(patterns), weight, turns, met, total_steps, level, n)
    proof product_grows(other.turns, limit_of(patterns).peak, level.turns * repeats)
    if patterns[0].is_flat() and patterns[1].is_flat() {
      add_flat(edit table, patterns, other, from_spill, grid)
    } else {
      add_spread(edit table, patterns, other, from_spill, level.first_rows(grid), grid)
    }

    spec met += weight * turns
  }

  prove met * most_at_once(level, n) <= most
}

// Counts a level leg's gaps, apart for each way that the two blocks can spill.
inline fn count_gaps<n>(level: Leg, repeats: u32, grid: Grid) -> [[[u32; n]; 2]; 2] {
  proved require is_ring_size(n), 1 <= level.turns * repeats <= max_steps
  claim mass_of(result) <= level.turns * repeats

  rounds = level.rounds(grid)
  prove rounds.count <= level.turns
    and 1 <= repeats <= max_steps
    and rounds.count * repeats <= max_steps
  var totals = [Ring<n>.empty(); series.lengths]
  for extra in 0..series.lengths {
    invariant every done in 0..extra { totals[done].mass() <= (rounds.count + done) * repeats }

    totals[extra].set(series.of_multiples<n>(rounds.count + extra, rounds.words, repeats))
  }

  var gaps = [[[u32(0); n]; 2]; 2]
  for index in 0..rounds.length {
    invariant mass_of(gaps) <= turns_before(rounds, index) * repeats

    turn = level.turn(index, rounds, grid)
    total = totals[Int(turn.is_left_over)].rotated(turn.words)
    prove mass_of(gaps) + total.sum() <= turns_before(rounds, index + 1) * repeats
    prove turns_before(rounds, index + 1) * repeats <= level.turns * repeats

    edit counts = gaps[turn.from_spill][turn.to_spill]
    prove peak(counts) + peak(total) <= max_steps
    counts = sum(counts, total)
  }

  gaps
}

// There's a second pattern only if it's the other leg that says when the second block spills.
inline fn spread_by_second_block<n>(
  gaps: [[u32; n]; 2],
  level: Leg,
  other: Leg,
  grid: Grid,
) -> [Ring<n>; 2] {
  spec weight = gaps[0].sum() + gaps[1].sum()
  spec banks = level.to.block.most_banks(n)

  proved require is_ring_size(n),
    grid.banks == n,
    level.to.is_main != other.to.is_main,
    weight <= max_steps
  claim every pattern in result {
    pattern.peak() <= weight and pattern.mass() <= weight * banks
  }

  var corners = Ring<n>.empty(), patterns = [Ring<n>.empty(); 2]
  spec var weights = [0, 0]
  for to_spill in 0..level.to.block.max_spill + 1 {
    invariant every at in 0..2 {
      0 <= weights[at] <= weight
        and patterns[at].peak() <= weights[at]
        and patterns[at].mass() <= weights[at] * banks
    }

    invariant to_spill == 2 or weights[1] == 0 and weights[0] == to_spill * gaps[0].sum()

    corners.set(gaps[level.to.seen(to_spill)])
    block = level.to.block.banks(to_spill, grid)
    prove bank_set.count(block, n) * corners.mass() <= banks * corners.mass()
    spec weights[other.to.seen(to_spill)] += corners.mass()
    edit pattern = patterns[other.to.seen(to_spill)]
    pattern.set(corners.spread(block, pattern.get()))
  }

  patterns
}

// The meetings of two blocks of the new array, for each of the first paddings. Each leg must have
// one block's main term. The two meet when the legs' gaps, each measured from its own block's bank,
// are the same.
pub simd fn by_padding<n>(steps: Leg, passes: Leg, paddings: BankCount, grid: Grid) -> [Int; n] {
  proved require is_ring_size(n),
    paddings <= grid.banks == n,
    steps.turns * passes.turns <= max_steps
  proved require are_a_pair(steps, passes, grid), steps.from.is_main != steps.to.is_main

  legs = [steps.from_main(), passes.from_main()]
  prove every leg in legs {
    leg.from.is_main and leg.is_sound(grid) and leg.turns <= max_steps
  }

  // A square that's read by rows and by columns has the same leg twice.
  last = Int(legs[0] != legs[1])
  var tables = [[u32(0); n * n]; 2]
  for index in 0..last + 1 {
    invariant every at in 0..2 {
      every count in tables[at] {
        count <= if at < index { legs[at].turns } else { 0 }
      }
    }

    add_leg<n>(edit tables[index][..paddings * n], legs[index], grid)
  }

  var counts = [0; n]
  for padding in 0..paddings {
    (a, b) = (load<n>(tables[0], padding * n), load<n>(tables[last], padding * n))
    prove peak(a) * peak(b) <= steps.turns * passes.turns
    counts[padding] = ring.dot(a, b)
  }

  counts
}

// Counts in an empty table how often a leg's gap, from each bank of its first block, is each size.
inline fn add_leg<n>(edit table: [u32], leg: Leg, grid: Grid) {
  proved require is_table(table.size, n, grid), every count in table { count == 0 }
  proved require leg.from.is_main, leg.is_sound(grid), leg.turns <= max_steps
  claim every count in table { count <= leg.turns }

  proof spills_share_turns(leg, grid)
  for spill in 0..leg.from.block.max_spill + 1 {
    invariant peak(table)
      <= (if spill > 0 { turns_with(leg, 0, grid) } else { 0 })
        + if spill > 1 { turns_with(leg, 1, grid) } else { 0 }

    patterns = [Ring<n>.one(); 2]
    prove limit_of(patterns).peak == 1 and limit_of(patterns).gain(leg, n) == 1
    add_spread(edit table, patterns, leg, spill, 0, grid)
  }
}

// For each padding, spreads a pattern by a leg's gaps, with `more_rows` added to them, and then by
// its first block. It leaves out the turns in which that block's spill isn't the given one.
simd fn add_spread<n>(
  edit table: [u32],
  patterns: [Ring<n>; 2],
  leg: Leg,
  from_spill: Spill,
  more_rows: Bank,
  grid: Grid,
) {
  spec limit = limit_of(patterns)
  spec turns = turns_with(leg, from_spill, grid)
  spec most = peak(old table) + turns * limit.gain(leg, n)

  proved require is_table(table.size, n, grid),
    leg.is_sound(grid),
    from_spill <= leg.from.block.max_spill
  proved require leg.turns * limit.peak <= max_steps,
    peak(table) + turns * limit.gain(leg, n) <= u32.max_value()
  claim peak(table) <= most

  rounds = leg.rounds(grid)
  kinds = series.kinds_of_pitch<n>(rounds)
  totals = add_up_rounds(patterns, leg, rounds, grid)
  taps = list_taps(leg, rounds, kinds, from_spill, more_rows, grid)
  block = leg.from.block
  banks = block.banks_by_padding<n>(from_spill, grid)
  paddings = table.size / n
  spec before = peak(table)
  proof spills_share_turns(leg, grid)
  prove turns * limit.peak <= leg.turns * limit.peak and turns * limit.gain(leg, n) >= 0

  // With just one tap, it's cheaper to rotate the block than the counts.
  if rounds.length == 1 {
    prove turns == rounds.count
    for padding in 0..paddings {
      invariant every at in 0..table.size {
        table[at] <= if at < padding * n { most } else { before }
      }

      pitch = block.pitch + padding
      moved = banks[padding].rotate_left(taps.list[0].gap(pitch) & (n - 1))
      proof turning_keeps_count(
        banks[padding],
        taps.list[0].gap(pitch) & (n - 1),
        n,
        block.most_banks(n),
      )
      proof limits_gain(totals[pitch & (kinds - 1)], moved, limit, turns, leg)
      add_to_row(edit table, padding, totals[pitch & (kinds - 1)], moved, proof_only(before))
    }

    return
  }

  // Padding by half the banks more moves odd rows half way round, and leaves even ones where they
  // are. So each sum serves two paddings.
  var near = Ring<n>.empty(), far = Ring<n>.empty()
  for padding in 0..min(paddings, n / 2) {
    invariant every at in 0..table.size {
      table[at]
        <= if at < padding * n or n / 2 * n <= at < (padding + n / 2) * n { most } else { before }
    }

    pitch = block.pitch + padding
    of_kind = totals[pitch & (kinds - 1)..]
    proof taps_find_totals(taps.even(), totals, pitch & (kinds - 1), rounds, limit)
    proof taps_find_totals(taps.odd(), totals, pitch & (kinds - 1), rounds, limit)
    proof limits_add(limit, turns_of(taps.even()), turns_of(taps.odd()), turns)
    even = gather(of_kind, taps.list[..taps.even_end], pitch, proof_only(limit))
    odd = gather(of_kind, taps.list[taps.odd_start..], pitch, proof_only(limit))
    near.set(sum(even, odd))
    far.set(sum(even, ring.half_turned(odd)))
    proof limits_gain(near, banks[padding], limit, turns, leg)
    proof limits_gain(far, banks[padding + n / 2], limit, turns, leg)
    add_to_row(edit table, padding, near, banks[padding], proof_only(before))
    if padding + n / 2 < paddings {
      add_to_row(edit table, padding + n / 2, far, banks[padding + n / 2], proof_only(before))
    }
  }
}

// A round of one turn needs one series. A longer round may need four, of at most n / 4 kinds.
inline fn add_up_rounds<n>(
  patterns: [Ring<n>; 2],
  leg: Leg,
  rounds: Rounds,
  grid: Grid,
) -> [Ring<n>; n] {
  spec limit = limit_of(patterns)

  proved require rounds == leg.rounds(grid), leg.is_sound(grid), leg.turns * limit.peak <= max_steps
  claim are_totals(result, rounds, limit)

  kinds = series.kinds_of_pitch<n>(rounds)
  proof kinds_have_room<n>(rounds)
  prove rounds.count <= leg.turns
    and limit.peak <= max_steps
    and rounds.count * limit.peak <= max_steps
  var totals = [Ring<n>.empty(); n]
  for to_spill in 0..leg.to.seen(leg.to.block.max_spill) + 1 {
    invariant are_totals(totals, rounds, limit)
    invariant every at in to_spill * series.lengths * kinds..n { totals[at].mass() == 0 }

    proof limit_covers(patterns, to_spill, rounds.count)
    proof limit_covers(patterns, to_spill, rounds.count + 1)
    series.of_pattern(edit totals[to_spill * series.lengths * kinds..], patterns[to_spill], rounds)
  }

  totals
}

inline fn list_taps(
  leg: Leg,
  rounds: Rounds,
  kinds: BankCount,
  from_spill: Spill,
  more_rows: Bank,
  grid: Grid,
) -> Taps {
  proved require rounds == leg.rounds(grid)
  claim result.even_end <= result.odd_start
  claim are_taps(result.even(), rounds, kinds) and are_taps(result.odd(), rounds, kinds)
  claim turns_of(result.even()) + turns_of(result.odd())
    == turns_seen(leg, leg.from.seen(from_spill), rounds, rounds.length, grid)

  var taps = Taps {}
  for index in 0..rounds.length {
    invariant taps.even_end + max_word_bytes - taps.odd_start <= index
    invariant turns_of(taps.even()) + turns_of(taps.odd())
      == turns_seen(leg, leg.from.seen(from_spill), rounds, index, grid)

    turn = leg.turn(index, rounds, grid)
    if turn.from_spill != leg.from.seen(from_spill) { continue }
    taps.add(Tap {
      rows: u8(grid.bank_of(turn.rows + more_rows)),
      words: u8(turn.words),
      first_total: u8((turn.to_spill * series.lengths + Int(turn.is_left_over)) * kinds),
      turns: proof_only(rounds.count + Int(turn.is_left_over)),
    })
  }

  taps
}

// The same as add_spread, for patterns that no gap can change. They're common, since blocks that
// move at different speeds often go round each other a whole number of times.
inline fn add_flat<n>(
  edit table: [u32],
  patterns: [Ring<n>; 2],
  leg: Leg,
  from_spill: Spill,
  grid: Grid,
) {
  spec limit = limit_of(patterns)
  spec turns = turns_with(leg, from_spill, grid)
  spec most = peak(old table) + turns * limit.gain(leg, n)

  proved require is_table(table.size, n, grid), from_spill <= leg.from.block.max_spill
  proved require patterns[0].is_flat(), patterns[1].is_flat()
  proved require leg.turns * limit.peak <= max_steps,
    peak(table) + turns * limit.gain(leg, n) <= u32.max_value()
  claim peak(table) <= most

  per_bank = count_per_bank(patterns, leg, from_spill, grid)
  banks = leg.from.block.banks_by_padding<n>(from_spill, grid)
  spec before = peak(table)
  for padding in 0..table.size / n {
    invariant every at in 0..table.size {
      table[at] <= if at < padding * n { most } else { before }
    }

    proof flat_gain_is_limited(per_bank, bank_set.count(banks[padding], n), limit, turns, leg, n)
    added = u32(per_bank * bank_set.count(banks[padding], n))
    store(edit table, padding * n, sum(load<n>(table, padding * n), [added; n]))
  }
}

inline fn count_per_bank<n>(
  patterns: [Ring<n>; 2],
  leg: Leg,
  from_spill: Spill,
  grid: Grid,
) -> Int {
  spec limit = limit_of(patterns)
  spec turns = turns_with(leg, from_spill, grid)

  proved require patterns[0].is_flat(), patterns[1].is_flat(), leg.turns * limit.peak <= max_steps
  claim 0 <= result <= turns * limit.peak and result * n <= turns * limit.mass

  rounds = leg.rounds(grid)
  spill = leg.from.seen(from_spill)
  var per_bank = 0
  for index in 0..rounds.length {
    invariant 0 <= per_bank <= turns_seen(leg, spill, rounds, index, grid) * limit.peak
    invariant per_bank * n <= turns_seen(leg, spill, rounds, index, grid) * limit.mass

    turn = leg.turn(index, rounds, grid)
    times = (rounds.count + Int(turn.is_left_over)) * Int(turn.from_spill == spill)
    count = patterns[turn.to_spill].first()
    spec seen = turns_seen(leg, spill, rounds, index + 1, grid)
    prove seen == turns_seen(leg, spill, rounds, index, grid) + times and seen <= leg.turns
    prove count <= limit.peak and count * n <= limit.mass
    prove per_bank + times * count <= seen * limit.peak <= leg.turns * limit.peak
    per_bank += times * count
  }

  proof limits_add(limit, turns_seen(leg, spill, rounds, rounds.length, grid), 0, turns)
  per_bank
}

// No count in the row is more than `before`.
inline fn add_to_row<n>(
  edit table: [u32],
  padding: Bank,
  corners: Ring<n>,
  banks: Wheel,
  before: ProofOnly<Int>,
) {
  spec most = before + min(bank_set.count(banks, n) * corners.peak(), corners.mass())

  proved require (padding + 1) * n <= table.size, most <= u32.max_value()
  proved require every at in padding * n..(padding + 1) * n { table[at] <= before }
  claim every at in 0..table.size {
    if padding * n <= at < (padding + 1) * n {
      table[at] <= most
    } else {
      table[at] == (old table)[at]
    }
  }

  row = load<n>(table, padding * n)
  store(edit table, padding * n, corners.spread(banks, row))
}

// One turn of a round: its gap, and where its totals over all the rounds begin.
data Tap {
  rows: u8 = 0,
  words: u8 = 0,
  first_total: u8 = 0,
  turns: ProofOnly<Int> = proof_only(0),  // How many of the leg's turns it stands for.
}

// A block's pitch plus a padding.
type Pitch = Int where 0 <= it < 128

fn Tap.gap(self, pitch: Pitch) -> Size { @words + @rows * pitch }

type TapCount = Int where 0 <= it <= max_word_bytes

// Those with even rows are listed from the front, and those with odd rows from the back.
data Taps {
  list: [Tap; max_word_bytes] = [Tap {}; max_word_bytes],
  even_end: TapCount = 0,
  odd_start: TapCount = max_word_bytes,
}

// This writes at both ends, so that it needs no branch, and so that a lone tap is always first.
inline fn Taps.add(edit self, tap: Tap) {
  proved require @even_end < @odd_start
  claim if tap.rows % 2 == 0 {
    identical(@even(), (old self).even() + [tap]) and identical(@odd(), (old self).odd())
  } else {
    identical(@even(), (old self).even()) and identical(@odd(), [tap] + (old self).odd())
  }

  @list[@even_end] = tap
  @list[@odd_start - 1] = tap
  @even_end += 1 - tap.rows % 2
  @odd_start -= tap.rows % 2
}

inline fn gather<n>(
  totals: [Ring<n>],
  taps: [Tap],
  pitch: Pitch,
  limit: ProofOnly<Limit>,
) -> [u32; n] {
  proved require every tap in taps {
    tap.turns >= 0
      and tap.first_total < totals.size
      and limit.covers(totals[tap.first_total], tap.turns)
  }

  proved require limit.peak >= 0, turns_of(taps) * limit.peak <= max_steps
  claim peak(result) <= turns_of(taps) * limit.peak and result.sum() <= turns_of(taps) * limit.mass

  var counts = [u32(0); n]
  for _at, tap in taps {
    invariant peak(counts) <= turns_of(taps[.._at]) * limit.peak
    invariant counts.sum() <= turns_of(taps[.._at]) * limit.mass

    proof tap_adds_turns(taps, _at, limit)
    counts = sum(counts, totals[tap.first_total].rotated(tap.gap(pitch)))
  }

  counts
}
