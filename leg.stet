// Splits the motion of two tracks into what the steps do and what the passes do.
//
// If just one of a walk's two loops changes where in a word a track begins, then its bank is a term
// for the step plus a term for the pass. So is the gap between two such tracks, and each loop can
// be counted alone, which takes steps + passes turns in place of steps * passes.

import ./bank_set { Bank }
import ./block { Block, Spill }
import ./grid { Grid, Place, WordBytes, period_of }
import ./layout { Count }
import ./walk { Distance, Track, Walk }

// What one loop adds to the address of a block's corner, as rows of the new array, whose pitch
// isn't known yet, and bytes. One of a track's two terms is its main one, which begins where the
// track does and says when it spills. The other begins at 0 and moves by whole words.
pub data Term {
  block: Block,
  is_main: Bool,
  row: Size,
  byte: ByteOffset,
  rows_per_turn: Distance,
  bytes_per_turn: ByteOffset,
}

// A distance within a row, plus less than one rotation through the banks.
pub type ByteOffset = Int where -(1 << 56) <= it <= (1 << 56) + 4096

// A main term that spills only at times has to move within its word.
pub spec fn Term.is_sound(self, grid: Grid) -> Bool {
  not @is_main or @block.max_spill == 0 or grid.into_word(@bytes_per_turn) != 0
}

// One of a walk's loops, for two tracks.
pub data Leg { turns: Count, from: Term, to: Term }

pub spec fn Leg.is_sound(self, grid: Grid) -> Bool { @from.is_sound(grid) and @to.is_sound(grid) }

// Whether two legs are the two loops of the same two blocks.
pub spec fn are_a_pair(a: Leg, b: Leg, grid: Grid) -> Bool {
  a.from.block == b.from.block
    and a.to.block == b.to.block
    and a.from.is_main != b.from.is_main
    and a.to.is_main != b.to.is_main
    and a.is_sound(grid)
    and b.is_sound(grid)
}

// What one turn of a leg adds to the gap from the first block's last word to the second's first.
pub data Turn { rows: Bank, words: Bank, from_spill: Spill, to_spill: Spill, is_left_over: Bool }

// Returns the steps and the passes, or none if both move one of the tracks within its word.
pub inline fn split(
  from: Track,
  to: Track,
  walk: Walk,
  row_words: Size,
  grid: Grid,
) -> (Leg, Leg)? {
  claim if result is some((steps, passes)) {
    are_a_pair(steps, passes, grid) and steps.turns == walk.steps and passes.turns == walk.passes
  }

  (from_by_step, from_by_pass) = moves_within_word(from, grid)
  (to_by_step, to_by_pass) = moves_within_word(to, grid)
  if (from_by_step & from_by_pass) | (to_by_step & to_by_pass) { return none }

  // Where there's a choice, the two main terms go in different loops.
  from_in_steps = from_by_step | (not (from_by_pass | to_by_step))
  to_in_steps = to_by_step | (not (to_by_pass | from_in_steps))
  proof moves_combine(from.bytes.per_step, from.bytes.per_pass, grid)
  (from_step, from_pass) = terms(from, Block(from, row_words, grid), from_in_steps, grid)
  (to_step, to_pass) = terms(to, Block(to, row_words, grid), to_in_steps, grid)
  (
    Leg { turns: walk.steps, from: from_step, to: to_step },
    Leg { turns: walk.passes, from: from_pass, to: to_pass },
  )
}

proof fn moves_combine(a: Int, b: Int, grid: Grid) {
  require Int.min_value() <= a <= Int.max_value(), Int.min_value() <= b <= Int.max_value()
  claim (grid.into_word(a | b) == 0) == (grid.into_word(a) == 0 and grid.into_word(b) == 0)
}

inline fn moves_within_word(track: Track, grid: Grid) -> (Bool, Bool) {
  (grid.into_word(track.bytes.per_step) != 0, grid.into_word(track.bytes.per_pass) != 0)
}

inline fn terms(track: Track, block: Block, steps_are_main: Bool, grid: Grid) -> (Term, Term) {
  (
    Term(track, block, track.rows.per_step, track.bytes.per_step, steps_are_main, grid),
    Term(track, block, track.rows.per_pass, track.bytes.per_pass, not steps_are_main, grid),
  )
}

inline fn Term.new(
  track: Track,
  block: Block,
  down: Distance,
  right: Distance,
  is_main: Bool,
  grid: Grid,
) -> Term {
  claim result.block == block and result.is_main == is_main
  claim grid.into_word(result.bytes_per_turn) == grid.into_word(right)

  main = Int(is_main)
  var term = Term {
    block,
    is_main,
    row: main * track.rows.first,
    byte: main * track.bytes.first,
    rows_per_turn: down,
    bytes_per_turn: right,
  }

  if track.array is some(array) {
    term.byte += grid.bank_of(main * array.start_word + term.row * block.pitch) * grid.word_bytes
    term.bytes_per_turn += grid.bank_of(down * block.pitch) * grid.word_bytes
    (term.row, term.rows_per_turn) = (0, 0)
  }

  term
}

// The spill that this term's turns show when its block has the given one.
pub fn Term.seen(self, spill: Spill) -> Spill { spill & Int(@is_main) }

// Whether the gap's rows stay the same, so that the new array's pitch only rotates the gaps.
pub inline fn Leg.is_level(self) -> Bool { @from.rows_per_turn == @to.rows_per_turn }

// The same leg, with its gaps measured from a track whose main term it has.
pub fn Leg.from_main(self) -> Leg {
  if @from.is_main { self } else { Leg { ..self, from: @to, to: @from } }
}

// The rows of the first turn's gap.
pub inline fn Leg.first_rows(self, grid: Grid) -> Bank {
  grid.bank_of(@to.row - @from.row - Int(@from.is_main) * (@from.block.rows - 1))
}

// A round is the turns after which both blocks have moved by whole words. Each round has the same
// gaps as the one before, but `rows` and `words` larger. The turns that are left over begin
// another.
pub data Rounds { count: Size, length: WordBytes, left_over: Size, rows: Bank, words: Bank }

pub inline fn Leg.rounds(self, grid: Grid) -> Rounds {
  claim result.count * result.length + result.left_over == @turns
    and result.left_over < result.length
  claim if result.length > 1 {
    result.rows % 4 == 0
  } else {
    grid.into_word(@from.bytes_per_turn) == 0 and grid.into_word(@to.bytes_per_turn) == 0
  }

  proof moves_combine(@from.bytes_per_turn, @to.bytes_per_turn, grid)
  shortest = period_of(@from.bytes_per_turn | @to.bytes_per_turn, grid.word_bytes)
  length = if shortest == 2 { 4 } else { shortest }  // meetings.stet counts on this for room.
  prove length.is_power_of_two() and (length == 1 or length % 4 == 0)
  prove (@turns >> length.trailing_zeros()) * length + (@turns & (length - 1)) == @turns by {
    cases length.trailing_zeros()
  }

  gain = (@to.bytes_per_turn - @from.bytes_per_turn) & (grid.banks * grid.word_bytes - 1)
  Rounds {
    count: @turns >> length.trailing_zeros(),
    length,
    left_over: @turns & (length - 1),
    rows: grid.bank_of(length * grid.bank_of(@to.rows_per_turn - @from.rows_per_turn)),
    words: grid.bank_of(grid.word_of(length * gain)),
  }
}

// One of the turns of the first round.
pub inline fn Leg.turn(self, index: Place, rounds: Rounds, grid: Grid) -> Turn {
  (mirrored, byte) = (@mirrored_at(index, grid), @to.byte + index * @to.bytes_per_turn)
  rows_per_turn = grid.bank_of(@to.rows_per_turn - @from.rows_per_turn)
  Turn {
    rows: grid.bank_of(@first_rows(grid) + index * rows_per_turn),
    words: grid.bank_of(grid.bank_of(grid.word_of(mirrored)) + grid.word_of(byte)),
    from_spill: @from.block.spill_at(mirrored, grid),
    to_spill: @to.block.spill_at(byte, grid),
    is_left_over: index < rounds.left_over,
  }
}

// The first block is seen in a mirror, where its last word comes first and has a negative number.
pub inline fn Leg.mirrored_at(self, index: Place, grid: Grid) -> Int {
  overhang = grid.bank_of(@from.block.words - 1) * grid.word_bytes - @from.block.slack
  -@from.byte - Int(@from.is_main) * overhang - index * @from.bytes_per_turn
}
