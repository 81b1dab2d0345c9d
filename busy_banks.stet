// Counts the banks that a walk keeps busy, for every bank that the new array could start in.
//
// Only one period of steps, in one period of passes, is evaluated, and each step is weighed by how
// often it comes round. Moving the array's start just rotates its banks, so one evaluation serves
// all the starts.

import ./bank_set { Bank, BankSet, distance, is_of, rotated, trimmed }
import ./layout { BankCount, Memory, max_banks }
import ./offset { Offset }
import ./totals
import ./turns { Motion }
import ./walk { Position, Track, Walk, max_arrays }

// Busy banks, added up over steps.
pub type Tally {
  // The new array's busy banks plus the existing arrays'.
  pub readonly apart: Int = 0,

  // For each start bank, how many banks `apart` has counted twice.
  in_both: [Int; max_banks] = [0; max_banks],
}

pub fn Tally.starting_in(self, bank: Bank) -> Int { totals.difference(@apart, @in_both[bank]) }

pub fn Tally.new() -> Tally { Tally {} }

pub fn Tally.add(edit self, other: Tally, banks: BankCount) {
  totals.add(edit @apart, other.apart)
  for bank in 0..banks { totals.add(edit @in_both[bank], other.in_both[bank]) }
}

// The fewest banks that are counted twice, for a start bank that's a multiple of `stride`.
pub fn Tally.least_in_both(self, stride: BankCount, banks: BankCount) -> Int {
  var least = @in_both[0]
  for bank in stride..banks by stride { least = min(least, @in_both[bank]) }
  least
}

// Tallies the walks for a new array whose rows start `pitch` words apart.
pub fn count(walks: [Walk], pitch: Int, memory: Memory) -> Tally {
  require pitch >= 0

  var tally = Tally {}
  for each in walks { tally.add_walk(each, pitch, memory) }
  tally
}

fn Tally.add_walk(edit self, each: Walk, pitch: Int, memory: Memory) {
  require pitch >= 0

  lanes = each.tracks.map(track => Lane(track, pitch, memory))
  (by_step, by_pass) = (lanes.map(lane => lane.by_step), lanes.map(lane => lane.by_pass))
  turns.in_pairs(by_pass, each.passes, by_step, each.steps, memory, (pass, step, times) => {
    (new, existing) = busy_at(lanes, pass, step, memory)
    @add_step(new, existing, totals.product(times, each.repeats), memory.banks)
  })
}

// Returns the busy banks of the new array and of the existing ones.
fn busy_at(lanes: [Lane], pass: [Offset], step: [Offset], memory: Memory) -> (BankSet, BankSet) {
  proved require turns.is_turn(pass, lanes.size, memory), turns.is_turn(step, lanes.size, memory)
  claim is_of(result.0, memory.banks)

  var new: BankSet = 0, existing: BankSet = 0
  for index, lane in lanes {
    invariant is_of(new, memory.banks)

    busy = lane.busy(pass[index].plus(step[index], memory), memory.banks)
    if lane.is_new { new |= busy } else { existing |= busy }
  }

  (new, existing)
}

// Adds a step that happens `times` times. `new` is the new array's banks if it starts in bank 0.
fn Tally.add_step(edit self, new: BankSet, existing: BankSet, times: Int, banks: BankCount) {
  proved require is_of(new, banks)

  totals.add(edit @apart, new.count_ones() + existing.count_ones(), times)

  // Each pair of banks meets at exactly one start, so go by pairs or by starts, whichever is fewer.
  if new.count_ones() * existing.count_ones() <= banks {
    bank_set.for_each(new, from => {
      bank_set.for_each(existing, to => {
        totals.add(edit @in_both[distance(from, to, banks)], times)
      })
    })
  } else {
    for start in 0..banks {
      totals.add(edit @in_both[start], (rotated(new, start, banks) & existing).count_ones(), times)
    }
  }
}

// The banks that one step keeps busy. Each new array's are as if it started in bank 0, and then all
// of them may have been rotated alike.
pub data Step { existing: BankSet = 0, new: [BankSet; max_arrays] = [0; max_arrays] }

// For each new array, the words from the start of one row to the next, modulo the banks.
pub type Pitches = [Bank?; max_arrays]

// Visits a period of a walk's steps, and says how often each happens. It leaves out the reads of
// any new array that has no pitch.
pub fn for_steps(walk: Walk, pitches: Pitches, memory: Memory, visit: fn(Step, Int)) {
  lanes = walk.tracks.filter_map(track => {
    pitch = if track.array is none { try pitches[track.position] } else { 0 }
    Lane(track, pitch, memory)
  })

  if lanes.is_empty() { return }
  (by_step, by_pass) = (lanes.map(lane => lane.by_step), lanes.map(lane => lane.by_pass))
  turns.in_pairs(by_pass, walk.passes, by_step, walk.steps, memory, (pass, step, times) => {
    visit(step_at(lanes, pass, step, memory), totals.product(times, walk.repeats))
  })
}

// Tallies a walk for each start of the array that's `moved`. The other new arrays start in bank 0,
// and count as existing ones.
pub fn count_moving(walk: Walk, pitches: Pitches, moved: Position?, memory: Memory) -> Tally {
  banks = memory.banks
  var tally = Tally {}, crowded = Map<(BankSet, BankSet), Int>()
  for_steps(walk, pitches, memory, (step, times) => {
    var own: BankSet = 0, others = step.existing
    for position, set in step.new {
      if position == moved { own = set } else { others |= set }
    }

    // A step with many pairs of banks is quicker to look up than to tally again.
    if own.count_ones() * others.count_ones() > 16 and crowded.size < max_crowded {
      totals.add(edit crowded.get_or_insert((own, others), 0), times)
    } else {
      tally.add_step(trimmed(own, banks), others, times, banks)
    }
  })

  for (own, others), times in crowded { tally.add_step(trimmed(own, banks), others, times, banks) }
  tally
}

// This limits the memory that those take.
const max_crowded = 4096

fn step_at(lanes: [Lane], pass: [Offset], step: [Offset], memory: Memory) -> Step {
  var found = Step {}
  for index, lane in lanes {
    corner = offset_at(pass, index, memory).plus(offset_at(step, index, memory), memory)
    busy = lane.busy(corner, memory.banks)
    if lane.is_new { found.new[lane.position] |= busy } else { found.existing |= busy }
  }

  found
}

// turns.stet proves that every turn passes these tests, but the prover can't carry that through the
// closure that `for_steps` is given.
inline fn offset_at(turn: [Offset], index: Size, memory: Memory) -> Offset {
  claim result.is_reduced(memory)

  at = turn.get(index) else totals.miscounted()
  if at.bank < memory.banks and at.byte < memory.word_bytes { at } else { totals.miscounted() }
}

// A track as the banks see it.
data Lane {
  is_new: Bool,
  position: Position,
  by_step: Motion,
  by_pass: Motion,

  // The banks that it reads from a corner in bank 0. If the corner is more than `slack` bytes into
  // its word, each row spills into one more word.
  aligned: BankSet,
  spilled: BankSet,
  slack: Size,
}

fn Lane.new(track: Track, new_pitch: Int, memory: Memory) -> Lane {
  require new_pitch >= 0
  claim result.by_step.is_reduced(memory) and result.by_pass.is_reduced(memory)

  start = track.array?.start_word else 0
  pitch: Bank = (track.array?.pitch_words else new_pitch) % memory.banks
  words = track.bytes.size.ceil_div(memory.word_bytes)
  slack = words * memory.word_bytes - track.bytes.size
  (by_step, by_pass) = turns.split(
    Offset(start + track.rows.first * pitch, track.bytes.first, memory),
    Offset(track.rows.per_step * pitch, track.bytes.per_step, memory),
    Offset(track.rows.per_pass * pitch, track.bytes.per_pass, memory),
    slack,
  )

  Lane {
    is_new: track.array is none,
    position: track.position,
    by_step,
    by_pass,
    aligned: banks_of_block(track.rows.size, words, pitch, memory.banks),
    spilled: banks_of_block(track.rows.size, words + 1, pitch, memory.banks),
    slack,
  }
}

fn Lane.busy(self, corner: Offset, banks: BankCount) -> BankSet {
  proved require corner.bank < banks
  claim is_of(result, banks)

  rotated(if corner.byte > @slack { @spilled } else { @aligned }, corner.bank, banks)
}

fn banks_of_block(rows: Int, words: Int, pitch: Bank, banks: BankCount) -> BankSet {
  require words >= 1, pitch < banks

  var row = bank_set.of_first_words(words, banks), all: BankSet = 0

  // After as many rows as there are banks, they repeat.
  for _ in 0..min(rows, banks) {
    all |= row
    row = rotated(row, pitch, banks)
  }

  all
}
