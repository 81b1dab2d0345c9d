// Splits the motion of two tracks into what the steps do and what the passes do.
//
// If just one of a walk's two loops changes where in a word a track begins, then its bank is a term
// for the step plus a term for the pass. So is the gap between two such tracks, and each loop can
// be counted alone, which takes steps + passes turns in place of steps * passes.

import ./bank_set { Bank }
import ./block { Block, Spill }
import ./grid { Grid, WordBytes, period_of }
import ./walk { Track, Walk }

// What one loop adds to the address of a block's corner, as rows of the new array, whose pitch
// isn't known yet, and bytes. One of a track's two terms is its main one, which begins where the
// track does and says when it spills. The other begins at 0 and moves by whole words.
pub data Term {
  block: Block,
  is_main: Bool,
  row: Int,
  byte: Int,
  rows_per_turn: Int,
  bytes_per_turn: Int,
}

// One of a walk's loops, for two tracks.
pub data Leg { turns: Size, from: Term, to: Term }

// What one turn of a leg adds to the gap from the first block's last word to the second's first.
pub data Turn { rows: Bank, words: Bank, from_spill: Spill, to_spill: Spill, is_left_over: Bool }

// Returns the steps and the passes, or none if both move one of the tracks within its word.
pub inline fn split(
  from: Track,
  to: Track,
  walk: Walk,
  row_words: Size,
  grid: Grid,
) -> (Leg, Leg)? {
  (from_by_step, from_by_pass) = moves_within_word(from, grid)
  (to_by_step, to_by_pass) = moves_within_word(to, grid)
  if (from_by_step & from_by_pass) | (to_by_step & to_by_pass) { return none }

  // Where there's a choice, the two main terms go in different loops.
  from_in_steps = from_by_step | (not (from_by_pass | to_by_step))
  to_in_steps = to_by_step | (not (to_by_pass | from_in_steps))
  (from_step, from_pass) = terms(from, Block(from, row_words, grid), from_in_steps, grid)
  (to_step, to_pass) = terms(to, Block(to, row_words, grid), to_in_steps, grid)
  (
    Leg { turns: walk.steps, from: from_step, to: to_step },
    Leg { turns: walk.passes, from: from_pass, to: to_pass },
  )
}

inline fn moves_within_word(track: Track, grid: Grid) -> (Bool, Bool) {
  (grid.into_word(track.bytes.per_step) != 0, grid.into_word(track.bytes.per_pass) != 0)
}

inline fn terms(track: Track, block: Block, steps_are_main: Bool, grid: Grid) -> (Term, Term) {
  (
    Term(track, block, track.rows.per_step, track.bytes.per_step, steps_are_main, grid),
    Term(track, block, track.rows.per_pass, track.bytes.per_pass, not steps_are_main, grid),
  )
}

inline fn Term.new(
  track: Track,
  block: Block,
  down: Int,
  right: Int,
  is_main: Bool,
  grid: Grid,
) -> Term {
  main = Int(is_main)
  var term = Term {
    block,
    is_main,
    row: main * track.rows.first,
    byte: main * track.bytes.first,
    rows_per_turn: down,
    bytes_per_turn: right,
  }

  if track.array is some(array) {
    pitch = array.pitch_words
    term.byte += (main * array.start_word + term.row * pitch) * grid.word_bytes
    term.bytes_per_turn += down * pitch * grid.word_bytes
    (term.row, term.rows_per_turn) = (0, 0)
  }

  term
}

// The spill that this term's turns show when its block has the given one.
pub fn Term.seen(self, spill: Spill) -> Spill { spill & Int(@is_main) }

// Whether the gap's rows stay the same, so that the new array's pitch only rotates the gaps.
pub inline fn Leg.is_level(self) -> Bool { @from.rows_per_turn == @to.rows_per_turn }

// The same leg, with its gaps measured from a track whose main term it has.
pub fn Leg.from_main(self) -> Leg {
  if @from.is_main { self } else { Leg { ..self, from: @to, to: @from } }
}

// The rows of the first turn's gap.
pub inline fn Leg.first_rows(self) -> Int {
  @to.row - @from.row - Int(@from.is_main) * (@from.block.rows - 1)
}

// A round is the turns after which both blocks have moved by whole words. Each round has the same
// gaps as the one before, but `rows` and `words` larger. The turns that are left over begin
// another.
pub data Rounds { count: Size, length: WordBytes, left_over: Size, rows: Bank, words: Bank }

pub inline fn Leg.rounds(self, grid: Grid) -> Rounds {
  shortest = period_of(@from.bytes_per_turn | @to.bytes_per_turn, grid.word_bytes)
  length = if shortest == 2 { 4 } else { shortest }  // meetings.stet counts on this for room.
  gain = (@to.bytes_per_turn - @from.bytes_per_turn) & (grid.banks * grid.word_bytes - 1)
  Rounds {
    count: @turns >> length.trailing_zeros(),
    length,
    left_over: @turns & (length - 1),
    rows: grid.bank_of(length * grid.bank_of(@to.rows_per_turn - @from.rows_per_turn)),
    words: grid.bank_of(grid.word_of(length * gain)),
  }
}

// Visits the turns of the first round.
pub inline fn Leg.for_each_turn(self, rounds: Rounds, grid: Grid, visit: fn(Turn)) {
  // The first block is seen in a mirror, where its last word comes first and has a negative number.
  overhang = (@from.block.words - 1) * grid.word_bytes - @from.block.slack
  var mirrored = -@from.byte - Int(@from.is_main) * overhang, byte = @to.byte
  var rows = @first_rows()
  rows_per_turn = @to.rows_per_turn - @from.rows_per_turn
  for turn in 0..rounds.length {
    visit(Turn {
      rows: grid.bank_of(rows),
      words: grid.bank_of(grid.word_of(mirrored) + grid.word_of(byte)),
      from_spill: @from.block.spill_at(mirrored, grid),
      to_spill: @to.block.spill_at(byte, grid),
      is_left_over: turn < rounds.left_over,
    })

    mirrored -= @from.bytes_per_turn
    byte += @to.bytes_per_turn
    rows += rows_per_turn
  }
}
