// Lists the turns of one of a walk's two loops, and merges those that the banks can't tell apart.
//
// A track that moves along a wide word stays in the same banks for many turns. So a loop has far
// fewer different turns than its period does, and only those are paired with the other loop's.

import ./bank_set { distance }
import ./layout { Memory }
import ./offset { Offset }
import ./period { Period }
import ./totals

// What one loop adds to the address of a track's corner.
pub data Motion {
  first: Offset,
  per_turn: Offset,

  // If the other loop adds only whole words, all that matters of the corner's place in its word is
  // whether it's past this, where the track spills into another. Otherwise this is none.
  slack: Size?,
}

pub spec fn Motion.is_reduced(self, memory: Memory) -> Bool {
  @first.is_reduced(memory) and @per_turn.is_reduced(memory)
}

// Returns a track's motion by steps and by passes. Its start goes with a loop that moves it within
// its word, if there is one.
pub fn split(start: Offset, per_step: Offset, per_pass: Offset, slack: Size) -> (Motion, Motion) {
  zero = Offset { bank: 0, byte: 0 }
  (of_steps, of_passes) = if per_pass.byte == 0 { (start, zero) } else { (zero, start) }
  shared: Size? = if per_step.byte == 0 or per_pass.byte == 0 { slack } else { none }
  (
    Motion { first: of_steps, per_turn: per_step, slack: shared },
    Motion { first: of_passes, per_turn: per_pass, slack: shared },
  )
}

// Visits each different pass with each different step, and says how often the two come together.
//
// These are plain loops, since the prover loses track of the turns' ranges in nested closures, and
// `visit` relies on those.
pub inline fn in_pairs(
  by_pass: [Motion],
  passes: Size,
  by_step: [Motion],
  steps: Size,
  memory: Memory,
  visit: fn([Offset], [Offset], Int),
) {
  proved require is_loop(by_pass, memory), is_loop(by_step, memory)

  // A loop has no more batches than turns. Saying so lets `stet add` see that these end.
  var pass_loop = Loop(by_pass, passes, memory)
  for _ in 0..passes {
    of_passes = pass_loop.next_batch() else break
    var step_loop = Loop(by_step, steps, memory)
    for _ in 0..steps {
      of_steps = step_loop.next_batch() else break
      for pass, like_pass in of_passes {
        for step, like_step in of_steps { visit(pass, step, totals.product(like_pass, like_step)) }
      }
    }
  }
}

spec fn is_loop(motions: [Motion], memory: Memory) -> Bool {
  motions.size > 0 and every motion in motions { motion.is_reduced(memory) }
}

// Different turns, and how many are like each. A turn is an offset for each track.
type Batch = Map<List<Offset>, Int>

pub spec fn is_turn(turn: [Offset], tracks: Int, memory: Memory) -> Bool {
  turn.size == tracks and every offset in turn { offset.is_reduced(memory) }
}

// This limits the memory that a very long period takes. Most loops make just one batch.
const max_batch = 4096

// Hands out the first period of a loop's turns, a batch at a time.
type Loop {
  motions: [Motion],
  memory: Memory,
  at: List<Offset>,  // Where the tracks are in the next turn.
  left: Size,        // How many turns haven't been handed out.

  // Each turn comes round once in every whole period, and all but the last few once more.
  whole_periods: Size,
  last_few: Size,
}
  claim is_loop(@motions, @memory) and is_turn(@at, @motions.size, @memory)

fn Loop.new(motions: [Motion], count: Size, memory: Memory) -> Loop {
  proved require is_loop(motions, memory)
  claim result.motions.size == motions.size and result.memory == memory

  at = motions.map(motion => motion.first)

  // A caller's release doesn't find this by itself.
  prove every index in 0..at.size { at[index] == motions[index].first }

  repeat = common_period(motions, memory)
  left = min(repeat, count)
  Loop { motions, memory, at, left, whole_periods: count / repeat, last_few: left - count % repeat }
}

fn Loop.next_batch(edit self) -> Batch? {
  claim @motions.size == old @motions.size and @memory == old @memory
  claim if result is some(batch) {
    every turn, _ in batch { is_turn(turn, @motions.size, @memory) }
  }

  if @left == 0 { return none }

  var turn = copy @at, batch = Map<List<Offset>, Int>()
  while @left > 0 and batch.size < max_batch {
    invariant is_turn(@at, @motions.size, @memory) and is_turn(turn, @motions.size, @memory)
    invariant every listed, _ in batch { is_turn(listed, @motions.size, @memory) }

    take_turn(@motions, edit @at, edit turn, @memory)
    totals.add(edit batch.get_or_insert(turn, 0), @whole_periods + Int(@left > @last_few))
    @left -= 1
  }

  batch
}

// Leaves what the banks see of `at` in `turn`, and moves `at` on. Banks are counted from the first
// track's, since rotating them all alike leaves just as many busy.
fn take_turn(motions: [Motion], edit at: [Offset], edit turn: [Offset], memory: Memory) {
  proved require is_loop(motions, memory)
  proved require is_turn(at, motions.size, memory), is_turn(turn, motions.size, memory)
  claim is_turn(at, motions.size, memory) and is_turn(turn, motions.size, memory)

  lead = at[0].bank
  for index, motion in motions {
    here = at[index]
    byte = match motion.slack {
      some(slack) => if here.byte > slack { slack + 1 } else { 0 }
      none => here.byte
    }

    turn[index] = Offset { bank: distance(lead, here.bank, memory.banks), byte }
    at[index] = here.plus(motion.per_turn, memory)
  }
}

// Returns how many turns it takes until all the tracks have gone round the banks by the same whole
// number of words.
fn common_period(motions: [Motion], memory: Memory) -> Period {
  proved require motions.size > 0

  lead = motions[0].per_turn

  // The lead has moved by whole words when this has moved by whole rotations.
  var stride = lead.byte * memory.banks
  for motion in motions {
    move = motion.per_turn
    stride = stride.gcd((move.bank - lead.bank) * memory.word_bytes + move.byte - lead.byte)
  }

  period.of_stride(stride, memory.banks * memory.word_bytes)
}
