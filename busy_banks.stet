// Counts the banks that a walk keeps busy, for every bank that the new array could start in.
//
// Only one period of steps, in one period of passes, is evaluated, and each step is weighed by how
// often it comes round. Moving the array's start just rotates its banks, so one evaluation serves
// all the starts.

import ./bank_set { Bank, BankSet, is_of, rotated }
import ./layout { BankCount, Memory, max_banks }
import ./period { Period }
import ./totals
import ./walk { Distance, Track, Walk }

// Busy banks, added up over steps.
pub type Tally {
  // The new array's busy banks plus the existing arrays'.
  apart: Int = 0,

  // For each start bank, how many banks `apart` has counted twice.
  in_both: [Int; max_banks] = [0; max_banks],
}

pub fn Tally.starting_in(self, bank: Bank) -> Int { totals.difference(@apart, @in_both[bank]) }

// Tallies the walks for a new array whose rows start `pitch` words apart.
pub fn count(walks: [Walk], pitch: Int, memory: Memory) -> Tally {
  require pitch >= 0

  var tally = Tally {}
  for each in walks { tally.add_walk(each, pitch, memory) }
  tally
}

fn Tally.add_walk(edit self, each: Walk, pitch: Int, memory: Memory) {
  require pitch >= 0

  var lanes = each.tracks.map(track => Lane(track, pitch, memory))
  step_period = common_period(lanes, memory, lane => lane.per_step)
  pass_period = common_period(lanes, memory, lane => lane.per_pass)

  period.for_first(each.passes, pass_period, (_, passes) => {
    invariant are_reduced(lanes, memory)

    begin_pass(edit lanes, memory)
    period.for_first(each.steps, step_period, (_, steps) => {
      (new, existing) = take_step(edit lanes, memory)
      times = totals.product(totals.product(steps, passes), each.repeats)
      @add_step(new, existing, times, memory.banks)
    })
  })
}

fn begin_pass(edit lanes: [Lane], memory: Memory) {
  proved require are_reduced(lanes, memory)
  claim are_reduced(lanes, memory)

  for edit lane in lanes {
    lane.at = lane.next_pass
    lane.next_pass = lane.at.plus(lane.per_pass, memory)
  }
}

// Returns the busy banks of the new array and of the existing ones, and moves the lanes on.
fn take_step(edit lanes: [Lane], memory: Memory) -> (BankSet, BankSet) {
  proved require are_reduced(lanes, memory)
  claim are_reduced(lanes, memory) and is_of(result.0, memory.banks)

  var new: BankSet = 0, existing: BankSet = 0
  for edit lane in lanes {
    invariant is_of(new, memory.banks)

    busy = lane.busy(memory.banks)
    if lane.is_new { new |= busy } else { existing |= busy }
    lane.at = lane.at.plus(lane.per_step, memory)
  }

  (new, existing)
}

// Adds a step that happens `times` times. `new` is the new array's banks if it starts in bank 0.
fn Tally.add_step(edit self, new: BankSet, existing: BankSet, times: Int, banks: BankCount) {
  proved require is_of(new, banks)

  totals.add(edit @apart, new.count_ones() + existing.count_ones(), times)

  // Each pair of banks meets at exactly one start, so go by pairs or by starts, whichever is fewer.
  if new.count_ones() * existing.count_ones() <= banks {
    bank_set.for_each(new, from => {
      bank_set.for_each(existing, to => {
        totals.add(edit @in_both[distance(from, to, banks)], times)
      })
    })
  } else {
    for start in 0..banks {
      totals.add(edit @in_both[start], (rotated(new, start, banks) & existing).count_ones(), times)
    }
  }
}

// How far it is from one bank on to another.
fn distance(from: Bank, to: Bank, banks: BankCount) -> Bank {
  proved require from < banks

  if to >= from { to - from } else { to - from + banks }
}

// An address or a distance, modulo one rotation through all the banks.
data Offset { bank: Bank, byte: Size }

spec fn Offset.is_reduced(self, memory: Memory) -> Bool {
  @bank < memory.banks and @byte < memory.word_bytes
}

// The offset of so many words and bytes, either of which may be negative.
fn Offset.new(words: Int, bytes: Distance, memory: Memory) -> Offset {
  proved require -(1 << 62) <= words <= 1 << 62
  claim result.is_reduced(memory)

  Offset {
    bank: (words + bytes.floor_div(memory.word_bytes)).floor_mod(memory.banks),
    byte: bytes.floor_mod(memory.word_bytes),
  }
}

// This is in the innermost loop, so it doesn't divide.
fn Offset.plus(self, other: Offset, memory: Memory) -> Offset {
  proved require @is_reduced(memory), other.is_reduced(memory)
  claim result.is_reduced(memory)

  byte = @byte + other.byte
  carries = byte >= memory.word_bytes
  bank = @bank + other.bank + Int(carries)
  Offset {
    bank: if bank >= memory.banks { bank - memory.banks } else { bank },
    byte: if carries { byte - memory.word_bytes } else { byte },
  }
}

// A track as the banks see it.
data Lane {
  is_new: Bool,
  at: Offset,
  next_pass: Offset,
  per_step: Offset,
  per_pass: Offset,

  // The banks that it reads from a corner in bank 0. If the corner is more than `slack` bytes into
  // its word, each row spills into one more word.
  aligned: BankSet,
  spilled: BankSet,
  slack: Int,
}

spec fn Lane.is_reduced(self, memory: Memory) -> Bool {
  @at.is_reduced(memory)
    and @next_pass.is_reduced(memory)
    and @per_step.is_reduced(memory)
    and @per_pass.is_reduced(memory)
}

spec fn are_reduced(lanes: [Lane], memory: Memory) -> Bool {
  every lane in lanes { lane.is_reduced(memory) }
}

fn Lane.new(track: Track, new_pitch: Int, memory: Memory) -> Lane {
  require new_pitch >= 0
  claim result.is_reduced(memory)

  start = track.array?.start_word else 0
  pitch: Bank = (track.array?.pitch_words else new_pitch) % memory.banks
  at = Offset(start + track.rows.first * pitch, track.bytes.first, memory)
  words = track.bytes.size.ceil_div(memory.word_bytes)
  Lane {
    is_new: track.array is none,
    at,
    next_pass: at,
    per_step: Offset(track.rows.per_step * pitch, track.bytes.per_step, memory),
    per_pass: Offset(track.rows.per_pass * pitch, track.bytes.per_pass, memory),
    aligned: banks_of_block(track.rows.size, words, pitch, memory.banks),
    spilled: banks_of_block(track.rows.size, words + 1, pitch, memory.banks),
    slack: words * memory.word_bytes - track.bytes.size,
  }
}

fn Lane.busy(self, banks: BankCount) -> BankSet {
  proved require @at.bank < banks
  claim is_of(result, banks)

  rotated(if @at.byte > @slack { @spilled } else { @aligned }, @at.bank, banks)
}

fn banks_of_block(rows: Int, words: Int, pitch: Bank, banks: BankCount) -> BankSet {
  require words >= 1, pitch < banks

  var row = bank_set.of_first_words(words, banks), all: BankSet = 0

  // After as many rows as there are banks, they repeat.
  for _ in 0..min(rows, banks) {
    all |= row
    row = rotated(row, pitch, banks)
  }

  all
}

// Returns how many moves it takes until all the lanes have gone round the banks by the same whole
// number of words. Their banks are then only rotated, so just as many are busy.
fn common_period(lanes: [Lane], memory: Memory, move_of: fn(Lane) -> Offset) -> Period {
  proved require lanes.size > 0

  lead = move_of(lanes[0])

  // The lead has moved by whole words when this has moved by whole rotations.
  var stride = lead.byte * memory.banks
  for lane in lanes {
    move = move_of(lane)
    stride = stride.gcd((move.bank - lead.bank) * memory.word_bytes + move.byte - lead.byte)
  }

  period.of_stride(stride, memory.banks * memory.word_bytes)
}
