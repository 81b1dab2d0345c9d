// Settles the start banks of one trial's arrays, one at a time. That's in the list's order, since
// the starts break ties in that order.

part of arrangement

// What stays the same while a trial's start banks are chosen.
data Round {
  trial: Trial,
  slots: Slots,
  words_to_serve: Int,
  has_bank: [Bool; max_arrays],
  last: Position,     // Of those that the trial has chosen.
  breaks_ties: Bool,  // Whether to look for lower starts with the same stalls and words.

  // If no walk reads both new and existing arrays, rotating all the new ones alike changes no
  // stalls. Then their banks are counted from this one's, and packing tries each rotation.
  anchor: Position?,

  // An aligned array can start only in some banks, whether they're counted from 0 or the anchor.
  strides: Strides,
}

// Finds the best banks for the arrays that a trial has chosen. Until that's all of them, what it
// leaves in `best` is only a bound.
fn Search.choose_banks(self, edit best: Arrangement, trial: Trial, breaks_ties: Bool = true) {
  proved require @has_paddings(trial.paddings)
  claim best == old best or @allows(best)

  pitches = @pitches_of(trial)
  pieces = pieces_of(@outlines, trial.paddings) else return
  last = pitches[..pieces.size].find_last_where(pitch => pitch is not none) else return
  if @bound(trial.paddings, pieces, trial.stalls, best) is none { return }

  // The array with the fewest banks to start in makes the anchor that rules out the most.
  var has_bank = [false; max_arrays], anchor: Position? = none, widest = 0
  for at, stride in @strides {
    has_bank[at] = pitches[at] is not none and not @is_alone[at]
    if has_bank[at] and not @reads_existing and stride > widest { (anchor, widest) = (at, stride) }
  }

  var strides = @strides
  if anchor is not none {
    for edit stride in strides { stride = stride.gcd(widest) }
  }

  slots = Slots(Rows(@walks, pitches, anchor, @memory))
  words_to_serve = @words_to_serve(trial)
  stalls = max(trial.stalls, totals.difference(words_to_serve, slots.most_busy))
  round = Round {
    trial: Trial { ..trial, stalls },
    slots,
    words_to_serve,
    has_bank,
    last,
    breaks_ties,
    anchor,
    strides,
  }

  @choose_bank(edit best, round, pieces, 0, round.slots.idle, round.slots.busy)
}

// Tries each start bank for the array at this position, and so on for those after it.
fn Search.choose_bank(
  self,
  edit best: Arrangement,
  round: Round,
  earlier: [Piece],
  position: Position,
  idle: [Int],
  busy: Int,
) {
  require position <= round.last < earlier.size <= max_arrays
  proved require @are_pieces(earlier, round.trial.paddings)
  proved require round.slots.banks == @memory.banks, round.slots.are_rows(position, idle)
  claim best == old best or @allows(best)
  decreases max_arrays - position

  Round { trial, slots, anchor, strides, .. } = round
  outlook = slots.outlook(position, idle)
  later = slots.most_filled(position + 1, outlook.passed_on, strides)
  var pieces = copy earlier
  has_choice = round.has_bank[position] and anchor != position
  for bank in 0..if has_choice { @memory.banks } else { 1 } by strides[position] {
    now_busy = totals.sum(busy, outlook.filled[bank])
    if round.has_bank[position] { pieces[position].bank = bank }
    stalls = max(trial.stalls, totals.difference(round.words_to_serve, totals.sum(now_busy, later)))
    is_ahead = (stalls, trial.words) < (best.stalls, best.words)
    if not (is_ahead or round.breaks_ties) { continue }

    if position == round.last {
      best = @bound(trial.paddings, pieces, stalls, best) else continue
    } else if (is_ahead and trial.words <= @roomy_words)
        or @bound(trial.paddings, pieces, stalls, best) is not none {
      left = slots.left_idle(position, idle, outlook, bank)
      @choose_bank(edit best, round, pieces, position + 1, left, now_busy)
    }
  }
}

// Packs the pieces, and returns that arrangement if it would beat the best with these stalls.
inline fn Search.bound(
  self,
  paddings: Paddings,
  pieces: [Piece],
  stalls: Int,
  best: Arrangement,
) -> Arrangement? {
  require pieces.size <= max_arrays
  proved require @are_pieces(pieces, paddings)
  claim if result is some(found) { @allows(found) }

  if stalls > best.stalls { return none }
  words = total_words(pieces)
  if stalls == best.stalls and words > best.words { return none }

  starts = try packing.lowest(pieces, @holes, @memory.banks, may_rotate: not @reads_existing)
  bound = Arrangement { stalls, words, starts, paddings }
  if bound < best { bound } else { none }
}
