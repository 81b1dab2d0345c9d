// Chooses the starts and paddings of several new arrays together.
//
// It settles the paddings one array at a time, and then the start banks likewise. After each choice
// it works out a bound, which is an arrangement that nothing from there on can beat, and it goes on
// only if that beats the best so far.

import ./alignment { Choices, Padding }
import ./bank_set { Bank }
import ./busy_banks { Pitches }
import ./holes { Hole, any_holds, are_in_order }
import ./layout { BankCount, Count, Memory }
import ./overlaps { Overlaps }
import ./packing { Piece, Starts }
import ./patterns { Rows }
import ./slots { Slots, Strides }
import ./totals
import ./walk { Position, Walk, max_arrays }

// A new array, and the starts and paddings that it may have.
pub data Outline { rows: Count, row_words: Count, choices: Choices }
  where rows * row_words <= 1 << 56

pub spec fn Outline.words(self, padding: Int) -> Int { @rows * @row_words + (@rows - 1) * padding }

// The array with this padding, or none if that's too large for any memory.
fn Outline.piece(self, padding: Padding) -> Piece? {
  claim (result is none) == (@words(padding) > 1 << 56)
  claim if result is some(piece) { @is_piece(piece, padding) and piece.bank is none }

  Piece {
    words: try layout.padded_words(@rows, @row_words, padding),
    alignment: @choices.alignment,
  }
}

spec fn Outline.is_piece(self, piece: Piece, padding: Int) -> Bool {
  piece.words == @words(padding) and piece.alignment == @choices.alignment
}

pub type Paddings = [Padding; max_arrays]

pub fn least_paddings(outlines: [Outline]) -> Paddings {
  require outlines.size <= max_arrays
  claim every at in 0..outlines.size { result[at] == outlines[at].choices.least_padding }

  var paddings: Paddings = [0; max_arrays]
  for at, outline in outlines { paddings[at] = outline.choices.least_padding }
  paddings
}

// The fields are in the order in which they decide between arrangements, and the lesser one wins.
// The stalls leave out any walks that read only existing arrays.
pub data Arrangement { stalls: Int, words: Int, starts: Starts, paddings: Paddings }

Arrangement is Ordered

// Whether each array's start and padding are allowed, each lies in a hole, and no two share a word.
pub spec fn fits(outlines: [Outline], starts: Starts, paddings: Paddings, holes: [Hole]) -> Bool {
  outlines.size <= max_arrays and every a in 0..outlines.size {
    spec end = starts[a] + outlines[a].words(paddings[a])
    outlines[a].choices.has_padding(paddings[a])
      and starts[a] % outlines[a].choices.alignment == 0
      and any_holds(holes, starts[a], end)
      and every b in 0..outlines.size {
        a == b or end <= starts[b] or starts[b] + outlines[b].words(paddings[b]) <= starts[a]
      }
  }
}

// Returns the best arrangement, or none if there's none that fits.
pub fn best(outlines: [Outline], walks: [Walk], holes: [Hole], memory: Memory) -> Arrangement? {
  require outlines.size <= max_arrays
  claim if result is some(found) { fits(outlines, found.starts, found.paddings, holes) }
  claim if result is none and are_in_order(holes) {
    every rival: Starts { not fits(outlines, rival, least_paddings(outlines), holes) }
  }

  // Whatever fits with more padding also fits with the least.
  paddings = least_paddings(outlines)
  var smallest = List<Piece>()
  for at, outline in outlines { smallest.push(try outline.piece(paddings[at])) }

  starts = try packing.lowest(smallest, holes, memory.banks)
  first = Arrangement { stalls: 0, words: total_words(smallest), starts, paddings }

  relevant = walks.filter(walk => walk.tracks.any(track => track.array is none))
  if relevant.is_empty() or outlines.is_empty() { return first }

  var overlaps = Overlaps(relevant, strides_of(outlines, memory.banks), memory)
  search = Search(outlines, relevant, holes, memory, edit overlaps)
  var found = Arrangement { ..first, stalls: Int.max_value() }  // It hasn't been counted.
  trial = search.first_trial(smallest, paddings, overlaps.already_busy())
  search.choose_padding(edit found, edit overlaps, trial, position: 0)
  found
}

fn total_words(pieces: [Piece]) -> Int {
  require pieces.size <= max_arrays

  pieces.sum(piece => piece.words)
}

fn strides_of(outlines: [Outline], banks: BankCount) -> Strides {
  require outlines.size <= max_arrays

  var strides: Strides = [1; max_arrays]
  for at, outline in outlines { strides[at] = outline.choices.alignment.gcd(banks) }
  strides
}

// What stays the same throughout a search.
type Search {
  memory: Memory,
  outlines: [Outline],
  walks: [Walk],
  holes: List<Hole>,
  options: List<List<Option>>,  // For each array, with the most promising first.
  words_read: Int,

  // An array that's never read beside another stalls the same in every bank, so it's given none.
  is_alone: [Bool; max_arrays],

  // If no walk reads both new and existing arrays, rotating all the new ones alike changes no
  // stalls. Then their banks are counted from this one's, and packing tries each rotation.
  anchor: Position?,

  // An aligned array can start only in some banks, whether they're counted from 0 or the anchor.
  strides: Strides,
}
  claim @options.size == @outlines.size <= max_arrays
  claim every at in 0..@options.size { are_for(@options[at], @outlines[at]) }

// Whether the pieces are the arrays with these paddings, and those are allowed.
spec fn Search.are_pieces(self, pieces: [Piece], paddings: Paddings) -> Bool {
  pieces.size == @outlines.size and every at in 0..pieces.size {
    @outlines[at].choices.has_padding(paddings[at])
      and @outlines[at].is_piece(pieces[at], paddings[at])
  }
}

spec fn Search.allows(self, found: Arrangement) -> Bool {
  fits(@outlines, found.starts, found.paddings, @holes)
}

// A padding for one array. With it, the array makes at most `fills` more slots busy.
data Option { padding: Padding, pitch: Bank, piece: Piece, fills: Int }

spec fn are_for(options: [Option], outline: Outline) -> Bool {
  every option in options {
    outline.choices.has_padding(option.padding) and outline.is_piece(option.piece, option.padding)
  }
}

fn Search.new(
  outlines: [Outline],
  walks: [Walk],
  holes: [Hole],
  memory: Memory,
  edit overlaps: Overlaps,
) -> Search {
  require outlines.size <= max_arrays
  claim result.outlines == outlines and every hole in result.holes { holes.has(hole) }

  var is_alone = [true; max_arrays], reads_existing = false
  for walk in walks {
    if walk.tracks.all(track => track.source() == walk.tracks[0].source()) { continue }
    for track in walk.tracks {
      if track.array is none { is_alone[track.position] = false } else { reads_existing = true }
    }
  }

  // The array with the fewest banks to start in makes the anchor that rules out the most.
  var strides = strides_of(outlines, memory.banks), anchor: Position? = none, widest = 0
  for at in 0..outlines.size {
    if not (reads_existing or is_alone[at]) and strides[at] > widest {
      (anchor, widest) = (at, strides[at])
    }
  }

  if anchor is not none {
    for edit stride in strides { stride = stride.gcd(widest) }
  }

  options = List.filled_by(outlines.size, position => {
    list_options(outlines[position], position, is_alone[position], edit overlaps, memory)
  })

  pieces = options.flat_map(list => list.map(option => option.piece))
  Search {
    memory,
    outlines,
    walks,
    holes: packing.useful_holes(holes, pieces, memory.banks),
    options,
    words_read: overlaps.words_read(),
    is_alone,
    anchor,
    strides,
  }
}

fn list_options(
  outline: Outline,
  position: Position,
  is_alone: Bool,
  edit overlaps: Overlaps,
  memory: Memory,
) -> List<Option> {
  claim are_for(result, outline)

  var options = List<Option>()
  Choices { alignment, least_padding, most_padding } = outline.choices
  for padding in least_padding..=most_padding by alignment {
    piece = outline.piece(padding) else break
    if piece.words > memory.words { break }

    pitch = (outline.row_words + padding) % memory.banks
    fills = overlaps.allow(position, pitch)

    // More padding is of no use to an array that's alone, unless it spreads its own reads better.
    if is_alone and options.last() is some(smaller) and smaller.fills >= fills { continue }
    options.push(Option { padding, pitch, piece, fills })
  }

  options.sort_with((a, b) => a.fills > b.fills)
  options
}

// The paddings of the first few arrays. The others have no pitch, so their reads aren't counted
// exactly, and their least padding, so they fit wherever they could with more.
data Trial {
  paddings: Paddings,
  pitches: Pitches,
  pieces: List<Piece>,
  fills: Int,        // The most slots that those with a pitch could make busy,
  later_fills: Int,  // and the most that the others could.
  fewest: Int,       // The stalls can't be fewer than this.
}

fn Search.first_trial(self, pieces: [Piece], paddings: Paddings, busy: Int) -> Trial {
  claim result.pieces == pieces and result.paddings == paddings

  var later_fills = 0
  for list in @options { totals.add(edit later_fills, most_fills(list)) }
  Trial { paddings, pitches: [none; max_arrays], pieces, fills: busy, later_fills, fewest: 0 }
}

fn most_fills(options: [Option]) -> Int { options.first()?.fills else 0 }

// Tries each padding for the array at this position, and so on for those after it.
fn Search.choose_padding(
  self,
  edit best: Arrangement,
  edit overlaps: Overlaps,
  earlier: Trial,
  position: Position,
) {
  require position < @options.size == earlier.pieces.size
  proved require @are_pieces(earlier.pieces, earlier.paddings)
  claim best == old best or @allows(best)
  decreases max_arrays - position

  var trial = copy earlier
  trial.later_fills = totals.difference(earlier.later_fills, most_fills(@options[position]))
  for option in @options[position] {
    trial.paddings[position] = option.padding
    trial.pitches[position] = option.pitch
    trial.pieces[position] = option.piece
    trial.fills = totals.sum(earlier.fills, option.fills)
    trial.fewest = max(earlier.fewest, @stalls_with(trial, trial.fills))
    if @bound(trial, trial.pieces, trial.fewest, best) is none { continue }

    trial.fewest = max(trial.fewest, overlaps.fewest_stalls(trial.pitches))
    if @bound(trial, trial.pieces, trial.fewest, best) is none { continue }

    slots = Slots(Rows(@walks, trial.pitches, @anchor, @memory))
    trial.fewest = max(trial.fewest, @stalls_with(trial, slots.most_busy))

    // Until all the arrays have paddings, the best banks only give a bound.
    var found = best
    @choose_bank(edit found, trial, slots, trial.pieces, 0, position, slots.idle, slots.busy)
    if position + 1 == @options.size {
      best = found
    } else if found < best {
      trial.fewest = found.stalls
      @choose_padding(edit best, edit overlaps, trial, position + 1)
    }
  }
}

// Tries each start bank for the array at this position, and so on up to the one at `last`.
fn Search.choose_bank(
  self,
  edit best: Arrangement,
  trial: Trial,
  slots: Slots,
  earlier: [Piece],
  position: Position,
  last: Position,
  idle: [Int],
  busy: Int,
) {
  require position <= last < earlier.size <= max_arrays
  proved require @are_pieces(earlier, trial.paddings)
  proved require slots.banks == @memory.banks, slots.are_rows(position, idle)
  claim best == old best or @allows(best)
  decreases max_arrays - position

  outlook = slots.outlook(position, idle)
  later = slots.most_filled(position + 1, outlook.passed_on, @strides)
  var pieces = copy earlier
  has_choice = not @is_alone[position] and @anchor != position
  for bank in 0..if has_choice { @memory.banks } else { 1 } by @strides[position] {
    now_busy = totals.sum(busy, outlook.filled[bank])
    if not @is_alone[position] { pieces[position].bank = bank }
    stalls = max(trial.fewest, @stalls_with(trial, totals.sum(now_busy, later)))
    bound = @bound(trial, pieces, stalls, best) else continue
    if position == last {
      best = bound
    } else {
      left = slots.left_idle(position, idle, outlook, bank)
      @choose_bank(edit best, trial, slots, pieces, position + 1, last, left, now_busy)
    }
  }
}

// The fewest stalls there could be, if the arrays that a trial counts keep this many slots busy.
fn Search.stalls_with(self, trial: Trial, busy: Int) -> Int {
  totals.difference(@words_read, totals.sum(busy, trial.later_fills))
}

// Packs a trial's pieces, and returns that arrangement if it would beat the best with these stalls.
inline fn Search.bound(
  self,
  trial: Trial,
  pieces: [Piece],
  stalls: Int,
  best: Arrangement,
) -> Arrangement? {
  require pieces.size <= max_arrays
  proved require @are_pieces(pieces, trial.paddings)
  claim if result is some(found) { @allows(found) }

  if stalls > best.stalls { return none }
  words = total_words(pieces)
  if stalls == best.stalls and words > best.words { return none }

  starts = try packing.lowest(pieces, @holes, @memory.banks, may_rotate: @anchor is not none)
  bound = Arrangement { stalls, words, starts, paddings: trial.paddings }
  if bound < best { bound } else { none }
}
