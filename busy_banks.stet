// Lists the banks that a walk's steps keep busy, and tallies them for every start of one new array.
//
// `for_steps` evaluates only one period of steps, in one period of passes, and says how often each
// step comes round. Moving an array's start just rotates its banks, so one listing serves all the
// starts. `count` adds the steps up for one array that moves, and patterns.stet for several.

import ./bank_set { Bank, BankSet, distance, is_of, rotated, trimmed }
import ./layout { BankCount, Memory, max_banks }
import ./offset { Offset }
import ./totals
import ./turns { Motion }
import ./walk { Position, Track, Walk, max_arrays }

// The banks that one step keeps busy, in the arrays that are fixed and in each of n that may move.
// A moved array's are as if it started in bank 0, and then all of them may have been rotated alike.
pub data Step<n> { fixed: BankSet, moved: [BankSet; n] }

// For each new array, the words from the start of one row to the next, modulo the banks.
pub type Pitches = [Bank?; max_arrays]

// Visits a period of a walk's steps, and says how often each happens. A new array that isn't among
// the `moved` is fixed in bank 0, and one that has no pitch is left out.
pub fn for_steps<n>(
  walk: Walk,
  pitches: Pitches,
  moved: [Position?; n],
  memory: Memory,
  visit: fn(Step<n>, Int),
) {
  var lanes = List<Lane>()
  lanes.reserve(walk.tracks.size)
  for track in walk.tracks {
    pitch = track.array?.pitch_words else pitches[track.position] else continue
    moved_index = if track.array is none { moved.find(track.position) } else { none }
    lanes.push(Lane(track, pitch, moved_index, memory))
  }

  if lanes.is_empty() { return }
  (by_step, by_pass) = (lanes.map(lane => lane.by_step), lanes.map(lane => lane.by_pass))
  turns.in_pairs(by_pass, walk.passes, by_step, walk.steps, memory, (pass, step, times) => {
    visit(step_at<n>(lanes, pass, step, memory), totals.product(times, walk.repeats))
  })
}

fn step_at<n>(lanes: [Lane], pass: [Offset], step: [Offset], memory: Memory) -> Step<n> {
  proved require turns.is_turn(pass, lanes.size, memory), turns.is_turn(step, lanes.size, memory)
  proved require every lane in lanes { lane.is_among(n) }

  var found = Step { fixed: 0, moved: [0; n] }
  for index, lane in lanes {
    busy = lane.busy(pass[index].plus(step[index], memory), memory.banks)
    if lane.moved_index is some(at) { found.moved[at] |= busy } else { found.fixed |= busy }
  }

  found
}

// Busy banks, added up over steps.
pub type Tally {
  // The moved array's busy banks plus the fixed arrays'.
  pub readonly apart: Int = 0,

  // For each start bank, how many banks `apart` has counted twice.
  in_both: [Int; max_banks] = [0; max_banks],
}

pub fn Tally.starting_in(self, bank: Bank) -> Int { totals.difference(@apart, @in_both[bank]) }

pub fn Tally.new() -> Tally { Tally {} }

pub fn Tally.add(edit self, other: Tally, banks: BankCount) {
  totals.add(edit @apart, other.apart)
  for bank in 0..banks { totals.add(edit @in_both[bank], other.in_both[bank]) }
}

// The fewest banks that are counted twice, for a start bank that's a multiple of `spacing`.
pub fn Tally.least_in_both(self, spacing: BankCount, banks: BankCount) -> Int {
  var least = @in_both[0]
  for bank in spacing..banks by spacing { least = min(least, @in_both[bank]) }
  least
}

// Tallies the walks for each start of the array that's `moved`.
//
// A crowded step, which has many pairs of banks, is quicker to look up than to tally again. So a
// caller that expects those to recur can have up to `max_merged` different ones merged first.
pub fn count(
  walks: [Walk],
  pitches: Pitches,
  moved: Position?,
  memory: Memory,
  max_merged: Size = 0,
) -> Tally {
  var tally = Tally {}, merged = Map<Step<1>, Int>()
  for walk in walks {
    for_steps(walk, pitches, [moved], memory, (step, times) => {
      if merged.size < max_merged and is_crowded(step) {
        totals.add(edit merged.get_or_insert(step, 0), times)
      } else {
        tally.add_step(step, times, memory.banks)
      }
    })
  }

  for step, times in merged { tally.add_step(step, times, memory.banks) }
  tally
}

fn is_crowded(step: Step<1>) -> Bool { step.moved[0].count_ones() * step.fixed.count_ones() > 16 }

fn Tally.add_step(edit self, step: Step<1>, times: Int, banks: BankCount) {
  (moved, fixed) = (trimmed(step.moved[0], banks), step.fixed)
  totals.add(edit @apart, moved.count_ones() + fixed.count_ones(), times)

  // Each pair of banks meets at exactly one start, so go by pairs or by starts, whichever is fewer.
  if moved.count_ones() * fixed.count_ones() <= banks {
    bank_set.for_each(moved, from => {
      bank_set.for_each(fixed, to => {
        totals.add(edit @in_both[distance(from, to, banks)], times)
      })
    })
  } else {
    for start in 0..banks {
      totals.add(edit @in_both[start], (rotated(moved, start, banks) & fixed).count_ones(), times)
    }
  }
}

// A track as the banks see it.
data Lane {
  moved_index: Size?,  // Its array's place among those that move, or none if that's fixed.
  by_step: Motion,
  by_pass: Motion,

  // The banks that it reads from a corner in bank 0. If the corner is more than `slack` bytes into
  // its word, each row spills into one more word.
  aligned: BankSet,
  spilled: BankSet,
  slack: Size,
}

spec fn Lane.is_among(self, moved: Int) -> Bool {
  if @moved_index is some(at) { at < moved } else { true }
}

fn Lane.new(track: Track, pitch_words: Int, moved_index: Size?, memory: Memory) -> Lane {
  require pitch_words >= 0
  claim result.by_step.is_reduced(memory) and result.by_pass.is_reduced(memory)

  start = track.array?.start_word else 0
  pitch: Bank = pitch_words % memory.banks
  words = track.bytes.size.ceil_div(memory.word_bytes)
  slack = words * memory.word_bytes - track.bytes.size
  (by_step, by_pass) = turns.split(
    Offset(start + track.rows.first * pitch, track.bytes.first, memory),
    Offset(track.rows.per_step * pitch, track.bytes.per_step, memory),
    Offset(track.rows.per_pass * pitch, track.bytes.per_pass, memory),
    slack,
  )

  Lane {
    moved_index,
    by_step,
    by_pass,
    aligned: banks_of_block(track.rows.size, words, pitch, memory.banks),
    spilled: banks_of_block(track.rows.size, words + 1, pitch, memory.banks),
    slack,
  }
}

fn Lane.busy(self, corner: Offset, banks: BankCount) -> BankSet {
  proved require corner.bank < banks
  claim is_of(result, banks)

  rotated(if corner.byte > @slack { @spilled } else { @aligned }, corner.bank, banks)
}

fn banks_of_block(rows: Int, words: Int, pitch: Bank, banks: BankCount) -> BankSet {
  require words >= 1, pitch < banks

  var row = bank_set.of_first_words(words, banks), all: BankSet = 0

  // After as many rows as there are banks, they repeat.
  for _ in 0..min(rows, banks) {
    all |= row
    row = rotated(row, pitch, banks)
  }

  all
}
