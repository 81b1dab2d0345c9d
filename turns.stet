// Lists the turns of one of a walk's two loops, and merges those that the banks can't tell apart.
//
// A track that moves along a wide word stays in the same banks for many turns. So a loop has far
// fewer different turns than its period does, and only those are paired with the other loop's.

import ./bank_set { distance }
import ./layout { Memory }
import ./offset { Offset }
import ./period { Period }
import ./totals

// What one loop adds to the address of a track's corner.
pub data Motion {
  first: Offset,
  per_turn: Offset,

  // If the other loop adds only whole words, all that matters of the corner's place in its word is
  // whether it's past this, where the track spills into another. Otherwise this is none.
  slack: Size?,
}

pub spec fn Motion.is_reduced(self, memory: Memory) -> Bool {
  @first.is_reduced(memory) and @per_turn.is_reduced(memory)
}

// Returns a track's motion by steps and by passes. Its start goes with a loop that moves it within
// its word, if there is one.
pub fn split(start: Offset, per_step: Offset, per_pass: Offset, slack: Size) -> (Motion, Motion) {
  zero = Offset { bank: 0, byte: 0 }
  (of_steps, of_passes) = if per_pass.byte == 0 { (start, zero) } else { (zero, start) }
  shared: Size? = if per_step.byte == 0 or per_pass.byte == 0 { slack } else { none }
  (
    Motion { first: of_steps, per_turn: per_step, slack: shared },
    Motion { first: of_passes, per_turn: per_pass, slack: shared },
  )
}

// Visits each different pass with each different step, and says how often the two come together.
pub inline fn in_pairs(
  by_pass: [Motion],
  passes: Size,
  by_step: [Motion],
  steps: Size,
  memory: Memory,
  visit: fn([Offset], [Offset], Int),
) {
  proved require is_loop(by_pass, memory), is_loop(by_step, memory)

  in_batches(by_pass, passes, memory, of_passes => {
    in_batches(by_step, steps, memory, of_steps => {
      for pass, like_pass in of_passes {
        for step, like_step in of_steps { visit(pass, step, totals.product(like_pass, like_step)) }
      }
    })
  })
}

spec fn is_loop(motions: [Motion], memory: Memory) -> Bool {
  motions.size > 0 and every motion in motions { motion.is_reduced(memory) }
}

// Different turns, and how many are like each. A turn is an offset for each track.
type Batch = Map<List<Offset>, Int>

pub spec fn is_turn(turn: [Offset], tracks: Int, memory: Memory) -> Bool {
  turn.size == tracks and every offset in turn { offset.is_reduced(memory) }
}

// This limits the memory that a very long period takes. Most loops make just one batch.
const max_batch = 4096

// Visits all of a loop's turns. Banks are counted from the first track's, since rotating them all
// alike leaves just as many busy.
inline fn in_batches(motions: [Motion], count: Size, memory: Memory, visit: fn(Batch)) {
  proved require is_loop(motions, memory)

  var at = motions.map(motion => motion.first), turn = copy at, batch = Map<List<Offset>, Int>()

  // A caller's release doesn't find these facts by itself.
  prove every index in 0..at.size { at[index] == motions[index].first }
  prove is_turn(at, motions.size, memory) and is_turn(turn, motions.size, memory)

  period.for_first(count, common_period(motions, memory), (_, times) => {
    invariant is_turn(at, motions.size, memory) and is_turn(turn, motions.size, memory)
    invariant every listed, _ in batch { is_turn(listed, motions.size, memory) }

    if batch.size == max_batch {
      visit(batch)
      batch.clear()
    }

    take_turn(motions, edit at, edit turn, memory)
    totals.add(edit batch.get_or_insert(turn, 0), times)
  })

  visit(batch)
}

// Leaves what the banks see of `at` in `turn`, and moves `at` on.
fn take_turn(motions: [Motion], edit at: [Offset], edit turn: [Offset], memory: Memory) {
  proved require is_loop(motions, memory)
  proved require is_turn(at, motions.size, memory), is_turn(turn, motions.size, memory)
  claim is_turn(at, motions.size, memory) and is_turn(turn, motions.size, memory)

  lead = at[0].bank
  for index, motion in motions {
    here = at[index]
    byte = match motion.slack {
      some(slack) => if here.byte > slack { slack + 1 } else { 0 }
      none => here.byte
    }

    turn[index] = Offset { bank: distance(lead, here.bank, memory.banks), byte }
    at[index] = here.plus(motion.per_turn, memory)
  }
}

// Returns how many turns it takes until all the tracks have gone round the banks by the same whole
// number of words.
fn common_period(motions: [Motion], memory: Memory) -> Period {
  proved require motions.size > 0

  lead = motions[0].per_turn

  // The lead has moved by whole words when this has moved by whole rotations.
  var stride = lead.byte * memory.banks
  for motion in motions {
    move = motion.per_turn
    stride = stride.gcd((move.bank - lead.bank) * memory.word_bytes + move.byte - lead.byte)
  }

  period.of_stride(stride, memory.banks * memory.word_bytes)
}
