// Settles the start banks of one trial's arrays, one at a time. That's in the list's order, since
// the starts break ties in that order.

part of arrangement

// What stays the same while a trial's start banks are chosen.
data BankSearch {
  paddings: Paddings,
  bound: Cost,
  slots: Slots,
  words_to_serve: Int,
  has_bank: [Bool; max_arrays],
  last: Position,     // Of those that the trial has chosen.
  breaks_ties: Bool,  // Whether to look for lower starts with the same stalls and words.

  // If no walk reads both new and existing arrays, rotating all the new ones alike changes no
  // stalls. Then their banks are counted from this one's, and packing tries each rotation.
  anchor: Position?,

  // An aligned array can start only in some banks, whether they're counted from 0 or the anchor.
  spacings: Spacings,
}

// Returns a trial's least cost and some arrangement that has it, unless that's more than `most`.
// It's much quicker than finding the lowest starts too. Unless the trial is whole, the cost is only
// a bound for those that follow from it.
fn Search.cheapest_banks(self, trial: Trial, most: Cost) -> (Cost, Arrangement)? {
  proved require @has_paddings(trial.paddings)
  claim if result is some((_, found)) { @allows(found) }

  var best = Best { cost: most }
  @choose_banks(edit best, trial, breaks_ties: false)
  (best.cost, try best.found)
}

// Offers `best` the best banks for the arrays that a trial has chosen.
fn Search.choose_banks(self, edit best: Best, trial: Trial, breaks_ties: Bool = true) {
  proved require @has_paddings(trial.paddings), @allows(best.found)
  claim @allows(best.found)

  pitches = @pitches_of(trial)
  pieces = pieces_of(@outlines, trial.paddings) else return
  last = pitches[..pieces.size].find_last_where(pitch => pitch is not none) else return
  if not @could_win(pieces, trial.paddings, trial.bound, best) { return }

  // The array with the fewest banks to start in makes the anchor that rules out the most.
  var has_bank = [false; max_arrays], anchor: Position? = none, widest = 0
  for at, spacing in @spacings {
    has_bank[at] = pitches[at] is not none and not @is_alone[at]
    if has_bank[at] and not @reads_existing and spacing > widest {
      (anchor, widest) = (at, spacing)
    }
  }

  var spacings = @spacings
  if anchor is not none {
    for edit spacing in spacings { spacing = spacing.gcd(widest) }
  }

  slots = Slots(Histograms(@walks, pitches, anchor, @memory))
  words_to_serve = @words_to_serve(trial)
  task = BankSearch {
    paddings: trial.paddings,
    bound: trial.bound.at_least(totals.difference(words_to_serve, slots.most_busy)),
    slots,
    words_to_serve,
    has_bank,
    last,
    breaks_ties,
    anchor,
    spacings,
  }

  @choose_bank(edit best, task, pieces, 0, task.slots.idle, task.slots.busy)
}

// Tries each start bank for the array at this position, and so on for those after it.
fn Search.choose_bank(
  self,
  edit best: Best,
  task: BankSearch,
  earlier: [Piece],
  position: Position,
  idle: [Int],
  busy: Int,
) {
  require position <= task.last < earlier.size <= max_arrays
  proved require @are_pieces(earlier, task.paddings), @allows(best.found)
  proved require task.slots.banks == @memory.banks, task.slots.are_histograms(position, idle)
  claim @allows(best.found)
  decreases max_arrays - position

  BankSearch { paddings, slots, anchor, spacings, .. } = task
  outlook = slots.outlook(position, idle)
  later = slots.most_filled(position + 1, outlook.passed_on, spacings)
  var pieces = copy earlier
  has_choice = task.has_bank[position] and anchor != position
  for bank in 0..if has_choice { @memory.banks } else { 1 } by spacings[position] {
    now_busy = totals.sum(busy, outlook.filled[bank])
    if task.has_bank[position] { pieces[position].bank = bank }
    cost = task.bound.at_least(totals.difference(task.words_to_serve, totals.sum(now_busy, later)))
    is_ahead = best.loses_on_cost(cost)
    if not (is_ahead or (task.breaks_ties and cost == best.cost)) { continue }

    if position == task.last {
      best.offer(cost, @pack(pieces, paddings) else continue)
    } else if (is_ahead and cost.words <= @roomy_words)
        or @could_win(pieces, paddings, cost, best) {
      left = slots.left_idle(position, idle, outlook, bank)
      @choose_bank(edit best, task, pieces, position + 1, left, now_busy)
    }
  }
}

// Whether the pieces fit, and would win at this cost. Choosing more banks can't lower their starts.
fn Search.could_win(self, pieces: [Piece], paddings: Paddings, cost: Cost, best: Best) -> Bool {
  require pieces.size <= max_arrays
  proved require @are_pieces(pieces, paddings)

  best.is_in_reach(cost) and @pack(pieces, paddings) is some(lowest) and best.loses_to(cost, lowest)
}

// Puts the pieces at their lowest starts, or returns none if they don't fit.
inline fn Search.pack(self, pieces: [Piece], paddings: Paddings) -> Arrangement? {
  require pieces.size <= max_arrays
  proved require @are_pieces(pieces, paddings)
  claim @allows(result)

  starts = try packing.lowest(pieces, @holes, @memory.banks, may_rotate: not @reads_existing)
  Arrangement { starts, paddings }
}
