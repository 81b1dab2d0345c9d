// Chooses the starts and paddings of several new arrays together.
//
// It settles the paddings one array at a time, and then the start banks likewise. After each choice
// it works out a bound that nothing from there on can beat, and it goes on only if that beats the
// best so far.

part choose_banks, choose_paddings

import ./alignment { Choices, Padding, cycle }
import ./bank_set { Bank }
import ./busy_banks { Pitches }
import ./holes { Hole, any_holds, are_in_order }
import ./layout { BankCount, Count, Memory }
import ./overlaps { Overlaps }
import ./packing { Piece, Starts }
import ./patterns { Histograms }
import ./slots { Slots, Spacings }
import ./totals
import ./walk { Position, Span, Walk, max_arrays }

// A new array, and the starts and paddings that it may have.
pub data Outline { rows: Count, row_words: Count, choices: Choices }
  where rows * row_words <= 1 << 56

pub spec fn Outline.words(self, padding: Int) -> Int { @rows * @row_words + (@rows - 1) * padding }

// The array with this padding, or none if that's too large for any memory.
fn Outline.piece(self, padding: Padding) -> Piece? {
  claim (result is none) == (@words(padding) > 1 << 56)
  claim if result is some(piece) { @is_piece(piece, padding) and piece.bank is none }

  Piece {
    words: try layout.padded_words(@rows, @row_words, padding),
    alignment: @choices.alignment,
  }
}

fn Outline.pitch(self, padding: Padding, banks: BankCount) -> Bank {
  (@row_words + padding) % banks
}

spec fn Outline.is_piece(self, piece: Piece, padding: Int) -> Bool {
  piece.words == @words(padding) and piece.alignment == @choices.alignment
}

pub type Paddings = [Padding; max_arrays]

pub fn least_paddings(outlines: [Outline]) -> Paddings {
  require outlines.size <= max_arrays
  claim every at in 0..outlines.size { result[at] == outlines[at].choices.least_padding }

  var paddings: Paddings = [0; max_arrays]
  for at, outline in outlines { paddings[at] = outline.choices.least_padding }
  paddings
}

// Of two that cost the same, the one with the lower starts wins, and then the one with less
// padding.
pub data Arrangement { starts: Starts, paddings: Paddings }

Arrangement is Ordered

// The fewest stalls wins, and then the fewest words. The stalls leave out any walks that read only
// existing arrays.
data Cost { stalls: Int, words: Int }

Cost is Ordered

fn Cost.at_least(self, stalls: Int) -> Cost { Cost { ..self, stalls: max(@stalls, stalls) } }

// The most that's worth paying, and the best arrangement at that cost, once one has been found.
data Best { cost: Cost, found: Arrangement? = none }

fn Best.is_in_reach(self, bound: Cost) -> Bool { bound <= @cost }

// Whether any arrangement at this cost would be better, with no tie to break.
fn Best.loses_on_cost(self, cost: Cost) -> Bool {
  if @found is none { cost <= @cost } else { cost < @cost }
}

fn Best.loses_to(self, cost: Cost, rival: Arrangement) -> Bool {
  @loses_on_cost(cost) or (cost == @cost and @found is some(found) and rival < found)
}

fn Best.offer(edit self, cost: Cost, rival: Arrangement) {
  if @loses_to(cost, rival) { (@cost, @found) = (cost, rival) }
}

// Whether each array's start and padding are allowed, each lies in a hole, and no two share a word.
pub spec fn fits(outlines: [Outline], starts: Starts, paddings: Paddings, holes: [Hole]) -> Bool {
  outlines.size <= max_arrays and every a in 0..outlines.size {
    spec end = starts[a] + outlines[a].words(paddings[a])
    outlines[a].choices.has_padding(paddings[a])
      and starts[a] % outlines[a].choices.alignment == 0
      and any_holds(holes, starts[a], end)
      and every b in 0..outlines.size {
        a == b or end <= starts[b] or starts[b] + outlines[b].words(paddings[b]) <= starts[a]
      }
  }
}

// Returns the best arrangement, or none if there's none that fits.
pub fn best(outlines: [Outline], walks: [Walk], holes: [Hole], memory: Memory) -> Arrangement? {
  require outlines.size <= max_arrays
  claim if result is some(found) { fits(outlines, found.starts, found.paddings, holes) }
  claim if result is none and are_in_order(holes) {
    every rival: Starts { not fits(outlines, rival, least_paddings(outlines), holes) }
  }

  // Whatever fits with more padding also fits with the least.
  paddings = least_paddings(outlines)
  smallest = try pieces_of(outlines, paddings)
  starts = try packing.lowest(smallest, holes, memory.banks)
  tightest = Arrangement { starts, paddings }

  relevant = walks.filter(walk => walk.tracks.any(track => track.array is none))
  if relevant.is_empty() or outlines.is_empty() { return tightest }

  var overlaps = Overlaps(relevant, spacings_of(outlines, memory.banks), memory)
  search = Search(outlines, relevant, holes, memory, edit overlaps)

  // The search should always find one, but only the tightest is proved to exist.
  search.choose_paddings(paddings, total_words(smallest), edit overlaps).found else tightest
}

// The arrays with these paddings, or none if one is too large for any memory.
fn pieces_of(outlines: [Outline], paddings: Paddings) -> List<Piece>? {
  require outlines.size <= max_arrays
  claim (result is none)
    == any at in 0..outlines.size { outlines[at].words(paddings[at]) > 1 << 56 }
  claim if result is some(pieces) {
    pieces.size == outlines.size and every at in 0..pieces.size {
      outlines[at].is_piece(pieces[at], paddings[at]) and pieces[at].bank is none
    }
  }

  var pieces = List<Piece>()
  for at, outline in outlines { pieces.push(try outline.piece(paddings[at])) }
  pieces
}

fn total_words(pieces: [Piece]) -> Int {
  require pieces.size <= max_arrays

  pieces.sum(piece => piece.words)
}

fn spacings_of(outlines: [Outline], banks: BankCount) -> Spacings {
  require outlines.size <= max_arrays

  var spacings: Spacings = [1; max_arrays]
  for at, outline in outlines { spacings[at] = outline.choices.alignment.gcd(banks) }
  spacings
}

// What stays the same throughout a search.
type Search {
  memory: Memory,
  outlines: [Outline],
  walks: [Walk],
  holes: List<Hole>,
  options: List<List<Option>>,  // For each array, with the most promising first.
  words_read: Int,
  roomy_words: Int,  // Arrays that total no more than this fit, whichever banks they start in.

  // An array that's never read beside another stalls the same in every bank, so it's given none.
  is_alone: [Bool; max_arrays],

  // For each array, its twins that are later in the list. Twins have the same outline and are read
  // alike, so they can swap layouts with no effect on the stalls or the words.
  twins: List<List<Position>>,

  order: List<Position>,  // In which the paddings are chosen.
  reads_existing: Bool,   // Whether a walk reads both new and existing arrays.
  spacings: Spacings,
}
  claim @options.size == @outlines.size <= max_arrays and @order.size == @outlines.size
  claim @twins.size == @outlines.size and every at in 0..@twins.size {
    every twin in @twins[at] { twin < @outlines.size and @outlines[twin] == @outlines[at] }
  }
  claim every position in @order { position < @outlines.size }
  claim every at in 0..@options.size { are_for(@options[at], @outlines[at]) }

// Whether the pieces are the arrays with these paddings, and those are allowed.
spec fn Search.are_pieces(self, pieces: [Piece], paddings: Paddings) -> Bool {
  pieces.size == @outlines.size and every at in 0..pieces.size {
    @outlines[at].choices.has_padding(paddings[at])
      and @outlines[at].is_piece(pieces[at], paddings[at])
  }
}

spec fn Search.has_paddings(self, paddings: Paddings) -> Bool {
  every at in 0..@outlines.size { @outlines[at].choices.has_padding(paddings[at]) }
}

spec fn Search.allows(self, found: Arrangement?) -> Bool {
  if found is some(each) { fits(@outlines, each.starts, each.paddings, @holes) } else { true }
}

// A padding for one array. With it, the array makes at most `fills` more slots busy.
data Option { padding: Padding, piece: Piece, fills: Int }

spec fn are_for(options: [Option], outline: Outline) -> Bool {
  every option in options {
    outline.choices.has_padding(option.padding) and outline.is_piece(option.piece, option.padding)
  }
}

fn Search.new(
  outlines: [Outline],
  walks: [Walk],
  holes: [Hole],
  memory: Memory,
  edit overlaps: Overlaps,
) -> Search {
  require outlines.size <= max_arrays
  claim result.outlines == outlines and every hole in result.holes { holes.has(hole) }

  is_alone = lone_arrays(walks)
  options = List.filled_by(outlines.size, position => {
    list_options(outlines[position], position, is_alone[position], edit overlaps, memory)
  })

  pieces = options.flat_map(list => list.map(option => option.piece))
  Search {
    memory,
    outlines,
    walks,
    holes: packing.useful_holes(holes, pieces, memory.banks),
    options,
    words_read: overlaps.words_read(),
    roomy_words: roomy_words(outlines, holes, memory.banks),
    is_alone,
    twins: List.filled_by(outlines.size, at => later_twins(at, outlines, walks)),
    order: order_of_choice(options, is_alone),
    reads_existing: walks.any(walk => walk.tracks.any(track => track.array is not none)),
    spacings: spacings_of(outlines, memory.banks),
  }
}

fn lone_arrays(walks: [Walk]) -> [Bool; max_arrays] {
  var is_alone = [true; max_arrays]
  for walk in walks {
    if walk.tracks.all(track => track.source() == walk.tracks[0].source()) { continue }
    for track in walk.tracks {
      if track.array is none { is_alone[track.position] = false }
    }
  }

  is_alone
}

// Each array skips less than a cycle of words to reach any bank that it can start in.
fn roomy_words(outlines: [Outline], holes: [Hole], banks: BankCount) -> Int {
  require outlines.size <= max_arrays

  largest_hole = holes.map(hole => Size(hole.end - hole.start)).max() else 0
  largest_hole - outlines.sum(outline => cycle(outline.choices.alignment, banks))
}

// Arrays with no choice of padding go first. After that, those that are read beside others go
// before those that are alone, and those that fill more slots go sooner, since they tell more about
// the stalls.
fn order_of_choice(options: [List<Option>], is_alone: [Bool; max_arrays]) -> List<Position> {
  require options.size <= max_arrays
  claim result.size == options.size and every position in result { position < options.size }

  var order = List.filled_by(options.size, at => Position(at))
  order.sort_with((a, b) => most_fills(options[a]) > most_fills(options[b]))
  order.sort_by(at => (options[at].size > 1, is_alone[at]))
  order
}

fn later_twins(position: Position, outlines: [Outline], walks: [Walk]) -> List<Position> {
  require position < outlines.size <= max_arrays
  claim every twin in result {
    twin < outlines.size and outlines[twin] == outlines[position]
  }

  var twins = List<Position>()
  for other in position + 1..outlines.size {
    is_twin = outlines[other] == outlines[position]
      and walks.all(walk => spans_of(walk, other) == spans_of(walk, position))
    if is_twin { twins.push(other) }
  }

  twins
}

fn spans_of(walk: Walk, position: Position) -> List<(Span, Span)> {
  walk.tracks.filter_map(track => {
    if track.source() == (none, position) { (track.rows, track.bytes) } else { none }
  })
}

fn list_options(
  outline: Outline,
  position: Position,
  is_alone: Bool,
  edit overlaps: Overlaps,
  memory: Memory,
) -> List<Option> {
  claim are_for(result, outline)

  var options = List<Option>()
  Choices { alignment, least_padding, most_padding } = outline.choices
  for padding in least_padding..=most_padding by alignment {
    piece = outline.piece(padding) else break
    if piece.words > memory.words { break }

    fills = overlaps.allow(position, outline.pitch(padding, memory.banks))

    // More padding is of no use to an array that's alone, unless it spreads its own reads better.
    if is_alone and options.last() is some(smaller) and smaller.fills >= fills { continue }
    options.push(Option { padding, piece, fills })
  }

  options.sort_with((a, b) => a.fills > b.fills)
  options
}

fn most_fills(options: [Option]) -> Int { options.first()?.fills else 0 }
