// Chooses the starts and paddings of several new arrays together.
//
// It settles the paddings one array at a time, and then the start banks likewise. After each choice
// it works out a bound that nothing from there on can beat, and it goes on only if that beats the
// best so far. Of the paddings, it always goes on with those that have the best bound, so that it
// never spends long under a poor early choice.

import ./alignment { Choices, Padding, cycle }
import ./bank_set { Bank }
import ./busy_banks { Pitches }
import ./holes { Hole, any_holds, are_in_order }
import ./layout { BankCount, Count, Memory }
import ./overlaps { Overlaps }
import ./packing { Piece, Starts }
import ./patterns { Rows }
import ./slots { Slots, Strides }
import ./totals
import ./walk { Position, Walk, max_arrays }

// A new array, and the starts and paddings that it may have.
pub data Outline { rows: Count, row_words: Count, choices: Choices }
  where rows * row_words <= 1 << 56

pub spec fn Outline.words(self, padding: Int) -> Int { @rows * @row_words + (@rows - 1) * padding }

// The array with this padding, or none if that's too large for any memory.
fn Outline.piece(self, padding: Padding) -> Piece? {
  claim (result is none) == (@words(padding) > 1 << 56)
  claim if result is some(piece) { @is_piece(piece, padding) and piece.bank is none }

  Piece {
    words: try layout.padded_words(@rows, @row_words, padding),
    alignment: @choices.alignment,
  }
}

spec fn Outline.is_piece(self, piece: Piece, padding: Int) -> Bool {
  piece.words == @words(padding) and piece.alignment == @choices.alignment
}

pub type Paddings = [Padding; max_arrays]

pub fn least_paddings(outlines: [Outline]) -> Paddings {
  require outlines.size <= max_arrays
  claim every at in 0..outlines.size { result[at] == outlines[at].choices.least_padding }

  var paddings: Paddings = [0; max_arrays]
  for at, outline in outlines { paddings[at] = outline.choices.least_padding }
  paddings
}

// The fields are in the order in which they decide between arrangements, and the lesser one wins.
// The stalls leave out any walks that read only existing arrays.
pub data Arrangement { stalls: Int, words: Int, starts: Starts, paddings: Paddings }

Arrangement is Ordered

// Whether each array's start and padding are allowed, each lies in a hole, and no two share a word.
pub spec fn fits(outlines: [Outline], starts: Starts, paddings: Paddings, holes: [Hole]) -> Bool {
  outlines.size <= max_arrays and every a in 0..outlines.size {
    spec end = starts[a] + outlines[a].words(paddings[a])
    outlines[a].choices.has_padding(paddings[a])
      and starts[a] % outlines[a].choices.alignment == 0
      and any_holds(holes, starts[a], end)
      and every b in 0..outlines.size {
        a == b or end <= starts[b] or starts[b] + outlines[b].words(paddings[b]) <= starts[a]
      }
  }
}

// Returns the best arrangement, or none if there's none that fits.
pub fn best(outlines: [Outline], walks: [Walk], holes: [Hole], memory: Memory) -> Arrangement? {
  require outlines.size <= max_arrays
  claim if result is some(found) { fits(outlines, found.starts, found.paddings, holes) }
  claim if result is none and are_in_order(holes) {
    every rival: Starts { not fits(outlines, rival, least_paddings(outlines), holes) }
  }

  // Whatever fits with more padding also fits with the least.
  paddings = least_paddings(outlines)
  smallest = try pieces_of(outlines, paddings)
  starts = try packing.lowest(smallest, holes, memory.banks)
  first = Arrangement { stalls: 0, words: total_words(smallest), starts, paddings }

  relevant = walks.filter(walk => walk.tracks.any(track => track.array is none))
  if relevant.is_empty() or outlines.is_empty() { return first }

  var overlaps = Overlaps(relevant, strides_of(outlines, memory.banks), memory)
  search = Search(outlines, relevant, holes, memory, edit overlaps)
  var found = Arrangement { ..first, stalls: Int.max_value() }  // It hasn't been counted.
  search.choose_paddings(edit found, edit overlaps)
  found
}

// The arrays with these paddings, or none if one is too large for any memory.
fn pieces_of(outlines: [Outline], paddings: Paddings) -> List<Piece>? {
  require outlines.size <= max_arrays
  claim (result is none)
    == any at in 0..outlines.size { outlines[at].words(paddings[at]) > 1 << 56 }
  claim if result is some(pieces) {
    pieces.size == outlines.size and every at in 0..pieces.size {
      outlines[at].is_piece(pieces[at], paddings[at]) and pieces[at].bank is none
    }
  }

  var pieces = List<Piece>()
  for at, outline in outlines { pieces.push(try outline.piece(paddings[at])) }
  pieces
}

fn total_words(pieces: [Piece]) -> Int {
  require pieces.size <= max_arrays

  pieces.sum(piece => piece.words)
}

fn strides_of(outlines: [Outline], banks: BankCount) -> Strides {
  require outlines.size <= max_arrays

  var strides: Strides = [1; max_arrays]
  for at, outline in outlines { strides[at] = outline.choices.alignment.gcd(banks) }
  strides
}

// What stays the same throughout a search.
type Search {
  memory: Memory,
  outlines: [Outline],
  walks: [Walk],
  holes: List<Hole>,
  options: List<List<Option>>,  // For each array, with the most promising first.
  words_read: Int,

  // An array that's never read beside another stalls the same in every bank, so it's given none.
  is_alone: [Bool; max_arrays],

  order: List<Position>,  // In which the paddings are chosen.
  reads_existing: Bool,   // Whether a walk reads both new and existing arrays.
  strides: Strides,
}
  claim @options.size == @outlines.size <= max_arrays and @order.size == @outlines.size
  claim every position in @order { position < @outlines.size }
  claim every at in 0..@options.size { are_for(@options[at], @outlines[at]) }

// Whether the pieces are the arrays with these paddings, and those are allowed.
spec fn Search.are_pieces(self, pieces: [Piece], paddings: Paddings) -> Bool {
  pieces.size == @outlines.size and every at in 0..pieces.size {
    @outlines[at].choices.has_padding(paddings[at])
      and @outlines[at].is_piece(pieces[at], paddings[at])
  }
}

spec fn Search.has_paddings(self, paddings: Paddings) -> Bool {
  every at in 0..@outlines.size { @outlines[at].choices.has_padding(paddings[at]) }
}

spec fn Search.allows(self, found: Arrangement) -> Bool {
  fits(@outlines, found.starts, found.paddings, @holes)
}

// A padding for one array. With it, the array makes at most `fills` more slots busy.
data Option { padding: Padding, pitch: Bank, piece: Piece, fills: Int }

spec fn are_for(options: [Option], outline: Outline) -> Bool {
  every option in options {
    outline.choices.has_padding(option.padding) and outline.is_piece(option.piece, option.padding)
  }
}

fn Search.new(
  outlines: [Outline],
  walks: [Walk],
  holes: [Hole],
  memory: Memory,
  edit overlaps: Overlaps,
) -> Search {
  require outlines.size <= max_arrays
  claim result.outlines == outlines and every hole in result.holes { holes.has(hole) }

  var is_alone = [true; max_arrays], reads_existing = false
  for walk in walks {
    if walk.tracks.all(track => track.source() == walk.tracks[0].source()) { continue }
    for track in walk.tracks {
      if track.array is none { is_alone[track.position] = false } else { reads_existing = true }
    }
  }

  options = List.filled_by(outlines.size, position => {
    list_options(outlines[position], position, is_alone[position], edit overlaps, memory)
  })

  // Those with no choice go first, and then those that read most, which tell most about the stalls.
  order = List.filled_by(outlines.size, at => Position(at)).sorted_by(at => {
    (options[at].size > 1, is_alone[at], ~most_fills(options[at]))
  })

  pieces = options.flat_map(list => list.map(option => option.piece))
  Search {
    memory,
    outlines,
    walks,
    holes: packing.useful_holes(holes, pieces, memory.banks),
    options,
    words_read: overlaps.words_read(),
    is_alone,
    order,
    reads_existing,
    strides: strides_of(outlines, memory.banks),
  }
}

fn list_options(
  outline: Outline,
  position: Position,
  is_alone: Bool,
  edit overlaps: Overlaps,
  memory: Memory,
) -> List<Option> {
  claim are_for(result, outline)

  var options = List<Option>()
  Choices { alignment, least_padding, most_padding } = outline.choices
  for padding in least_padding..=most_padding by alignment {
    piece = outline.piece(padding) else break
    if piece.words > memory.words { break }

    pitch = (outline.row_words + padding) % memory.banks
    fills = overlaps.allow(position, pitch)

    // More padding is of no use to an array that's alone, unless it spreads its own reads better.
    if is_alone and options.last() is some(smaller) and smaller.fills >= fills { continue }
    options.push(Option { padding, pitch, piece, fills })
  }

  options.sort_with((a, b) => a.fills > b.fills)
  options
}

fn most_fills(options: [Option]) -> Int { options.first()?.fills else 0 }

// The paddings of the first few arrays in the search's order. The others have no pitch, so their
// reads aren't counted exactly, and their least padding, so they fit wherever they could with more.
data Trial {
  paddings: Paddings,
  chosen: Chosen,
  stage: Stage = :fresh,
  busy: Int,    // The most slots that the chosen and existing arrays could keep busy.
  stalls: Int,  // Nothing that follows from this trial has fewer stalls,
  words: Int,   // or as few in fewer words.
}

type Chosen = Int where 0 <= it <= max_arrays

// A trial's bound is tightened in stages, each slower than the last, for as long as it's the best.
type Stage = fresh | paired | counted

fn Trial.may_beat(self, best: Arrangement) -> Bool {
  (@stalls, @words) <= (best.stalls, best.words)
}

fn goes_before(a: Trial, b: Trial) -> Bool {
  (a.stalls, a.words, b.chosen) < (b.stalls, b.words, a.chosen)
}

// An array has no more useful paddings than there are banks, and each trial has a turn for each
// stage. So the search ends long before this, which is only for the proof that it does.
const max_turns = 1 << 62

fn Search.choose_paddings(self, edit best: Arrangement, edit overlaps: Overlaps) {
  proved require @has_paddings(best.paddings)
  claim best == old best or @allows(best)

  // Each array's most promising padding is often the best, and then rules out the rest at once.
  var guess = Trial {
    paddings: best.paddings,
    chosen: 0,
    busy: overlaps.already_busy(),
    stalls: 0,
    words: best.words,
  }

  var root = guess
  for position in @order {
    guess = @with_option(guess, @options[position].first() else return)
    if @options[position].size == 1 { root = guess }
  }

  guess.stalls = max(guess.stalls, overlaps.fewest_stalls(@pitches_of(guess)))
  @choose_banks(edit best, guess)
  if root.chosen == @order.size { return }

  var waiting = Heap.of([root], goes_before)
  for _ in 0..max_turns {
    invariant every trial in waiting.items() {
      @has_paddings(trial.paddings) and trial.chosen < @order.size
    }

    var trial = waiting.pop(goes_before) else return
    if not trial.may_beat(best) { return }

    match trial.stage {
      :fresh => if @paired(trial, best, edit overlaps) is some(next) {
        waiting.push(next, goes_before)
      }
      :paired => if @counted(trial, best, edit overlaps) is some(next) {
        waiting.push(next, goes_before)
      }
      :counted if trial.chosen + 1 < @order.size => {
        for option in @options[@order[trial.chosen]] {
          next = @with_option(trial, option)
          if next.may_beat(best) { waiting.push(next, goes_before) }
        }
      }

      // There could be millions of these, so they don't wait for their turns.
      :counted => {
        for whole in @completions(trial, best, edit overlaps) {
          if whole.paddings != guess.paddings { @choose_banks(edit best, whole) }
        }
      }
    }
  }
}

// Gives the next array a padding.
fn Search.with_option(self, earlier: Trial, option: Option) -> Trial {
  require earlier.chosen < @order.size

  position = @order[earlier.chosen]
  var trial = Trial { ..earlier, chosen: earlier.chosen + 1, stage: :fresh }
  trial.paddings[position] = option.padding
  totals.add(
    edit trial.words,
    option.padding - earlier.paddings[position],
    @outlines[position].rows - 1,
  )
  totals.add(edit trial.busy, option.fills)
  trial.stalls = max(trial.stalls, totals.difference(@words_to_serve(trial), trial.busy))
  trial
}

// The words that stall unless the chosen and existing arrays have a busy slot for them.
fn Search.words_to_serve(self, trial: Trial) -> Int {
  var left = @words_read
  for turn in trial.chosen..@order.size {
    left = totals.difference(left, most_fills(@options[@order[turn]]))
  }

  left
}

fn Search.pitches_of(self, trial: Trial) -> Pitches {
  var pitches: Pitches = [none; max_arrays]
  for at in @order.first_items(trial.chosen) {
    pitches[at] = (@outlines[at].row_words + trial.paddings[at]) % @memory.banks
  }

  pitches
}

// The ways to pad the last array that its overlaps don't rule out, with the most promising first.
fn Search.completions(
  self,
  trial: Trial,
  best: Arrangement,
  edit overlaps: Overlaps,
) -> List<Trial> {
  require trial.chosen < @order.size

  (position, pitches) = (@order[trial.chosen], @pitches_of(trial))
  var found = List<Trial>()
  for option in @options[position] {
    if not @with_option(trial, option).may_beat(best) { continue }

    fills = overlaps.most_added(pitches, position, option.pitch)
    var whole = @with_option(trial, Option { ..option, fills })
    if not whole.may_beat(best) { continue }

    whole.stalls = max(whole.stalls, overlaps.fewest_stalls(@pitches_of(whole)))
    if whole.may_beat(best) { found.push(whole) }
  }

  found.sort_with(goes_before)
  found
}

// Tightens a trial's bound by the arrays' overlaps, or returns none if that rules it out.
fn Search.paired(self, fresh: Trial, best: Arrangement, edit overlaps: Overlaps) -> Trial? {
  var trial = Trial { ..fresh, stage: :paired }
  trial.stalls = max(trial.stalls, overlaps.fewest_stalls(@pitches_of(trial)))
  _ = try @bound(trial.paddings, try pieces_of(@outlines, trial.paddings), trial.stalls, best)
  if trial.chosen + 1 == @order.size {
    trial.stalls = try @completions(trial, best, edit overlaps).first()?.stalls
  }

  trial
}

// Likewise, by the best banks for the arrays that it has chosen.
fn Search.counted(self, paired: Trial, best: Arrangement, edit overlaps: Overlaps) -> Trial? {
  // The search for banks ends once it's down to this, and then doesn't tell how many can be busy.
  floor = overlaps.fewest_stalls(@pitches_of(paired))
  found = try @probe(Trial { ..paired, stalls: floor }, best)
  var trial = Trial { ..paired, stage: :counted, stalls: max(paired.stalls, found.stalls) }
  if found.stalls > floor {
    trial.busy = totals.difference(@words_to_serve(trial), found.stalls)
  }

  trial
}

// Returns some banks with a trial's fewest stalls, unless the best has fewer stalls or, with as
// few, fewer words. That's much quicker than finding the lowest starts among them.
fn Search.probe(self, trial: Trial, best: Arrangement) -> Arrangement? {
  proved require @has_paddings(trial.paddings)
  claim if result is some(found) { @allows(found) }

  just_worse = Arrangement { ..best, words: totals.sum(best.words, 1) }
  var found = just_worse
  @choose_banks(edit found, trial, breaks_ties: false)
  if found == just_worse { none } else { found }
}

// What stays the same while a trial's start banks are chosen.
data Round {
  trial: Trial,
  slots: Slots,
  words_to_serve: Int,
  has_bank: [Bool; max_arrays],
  last: Position,     // Of those that the trial has chosen.
  breaks_ties: Bool,  // Whether to look for lower starts with the same stalls and words.
  is_roomy: Bool,     // Whether the arrays would fit in any banks.

  // If no walk reads both new and existing arrays, rotating all the new ones alike changes no
  // stalls. Then their banks are counted from this one's, and packing tries each rotation.
  anchor: Position?,

  // An aligned array can start only in some banks, whether they're counted from 0 or the anchor.
  strides: Strides,
}

// Finds the best banks for the arrays that a trial has chosen. Until that's all of them, what it
// leaves in `best` is only a bound.
fn Search.choose_banks(self, edit best: Arrangement, trial: Trial, breaks_ties: Bool = true) {
  proved require @has_paddings(trial.paddings)
  claim best == old best or @allows(best)

  pieces = pieces_of(@outlines, trial.paddings) else return
  if @bound(trial.paddings, pieces, trial.stalls, best) is none { return }

  // The array with the fewest banks to start in makes the anchor that rules out the most.
  pitches = @pitches_of(trial)
  var has_bank = [false; max_arrays], anchor: Position? = none, widest = 0
  for at, stride in @strides {
    has_bank[at] = pitches[at] is not none and not @is_alone[at]
    if has_bank[at] and not @reads_existing and stride > widest { (anchor, widest) = (at, stride) }
  }

  var strides = @strides
  if anchor is not none {
    for edit stride in strides { stride = stride.gcd(widest) }
  }

  slots = Slots(Rows(@walks, pitches, anchor, @memory))
  words_to_serve = @words_to_serve(trial)
  stalls = max(trial.stalls, totals.difference(words_to_serve, slots.most_busy))
  round = Round {
    trial: Trial { ..trial, stalls },
    slots,
    words_to_serve,
    has_bank,
    last: pitches.find_last_where(pitch => pitch is not none) else 0,
    breaks_ties,
    is_roomy: @is_roomy(pieces),
    anchor,
    strides,
  }

  @choose_bank(edit best, round, pieces, 0, round.slots.idle, round.slots.busy)
}

fn Search.is_roomy(self, pieces: [Piece]) -> Bool {
  require pieces.size <= max_arrays

  needed = pieces.sum(piece => piece.words + cycle(piece.alignment, @memory.banks))
  @holes.any(hole => hole.end - hole.start >= needed)
}

// Tries each start bank for the array at this position, and so on for those after it.
fn Search.choose_bank(
  self,
  edit best: Arrangement,
  round: Round,
  earlier: [Piece],
  position: Position,
  idle: [Int],
  busy: Int,
) {
  require position <= round.last < earlier.size <= max_arrays
  proved require @are_pieces(earlier, round.trial.paddings)
  proved require round.slots.banks == @memory.banks, round.slots.are_rows(position, idle)
  claim best == old best or @allows(best)
  decreases max_arrays - position

  Round { trial, slots, anchor, strides, .. } = round
  outlook = slots.outlook(position, idle)
  later = slots.most_filled(position + 1, outlook.passed_on, strides)
  var pieces = copy earlier
  has_choice = round.has_bank[position] and anchor != position
  for bank in 0..if has_choice { @memory.banks } else { 1 } by strides[position] {
    now_busy = totals.sum(busy, outlook.filled[bank])
    if round.has_bank[position] { pieces[position].bank = bank }
    stalls = max(trial.stalls, totals.difference(round.words_to_serve, totals.sum(now_busy, later)))
    is_ahead = (stalls, trial.words) < (best.stalls, best.words)
    if not (is_ahead or round.breaks_ties) { continue }

    if position == round.last {
      best = @bound(trial.paddings, pieces, stalls, best) else continue
    } else if (is_ahead and round.is_roomy)
        or @bound(trial.paddings, pieces, stalls, best) is not none {
      left = slots.left_idle(position, idle, outlook, bank)
      @choose_bank(edit best, round, pieces, position + 1, left, now_busy)
    }
  }
}

// Packs the pieces, and returns that arrangement if it would beat the best with these stalls.
inline fn Search.bound(
  self,
  paddings: Paddings,
  pieces: [Piece],
  stalls: Int,
  best: Arrangement,
) -> Arrangement? {
  require pieces.size <= max_arrays
  proved require @are_pieces(pieces, paddings)
  claim if result is some(found) { @allows(found) }

  if stalls > best.stalls { return none }
  words = total_words(pieces)
  if stalls == best.stalls and words > best.words { return none }

  starts = try packing.lowest(pieces, @holes, @memory.banks, may_rotate: not @reads_existing)
  bound = Arrangement { stalls, words, starts, paddings }
  if bound < best { bound } else { none }
}
