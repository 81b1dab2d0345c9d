// Settles the paddings one array at a time. It always goes on with the trial that has the best
// bound, so that it never spends long under a poor early choice.
//
// No array is tried with less padding than an earlier twin. Swapping their paddings can only change
// the starts, so it's done just for the trials that win.

part of arrangement

// The paddings of the first few arrays in the search's order. The others have no pitch, so their
// reads aren't counted exactly, and their least padding, so they fit wherever they could with more.
// A trial that has chosen every padding is whole.
data Trial {
  paddings: Paddings,
  chosen: Chosen,
  first_option: Size = 0,  // The next array's options before this one belong to another trial.
  stage: Stage = :fresh,
  busy: Int,    // The most slots that the chosen and existing arrays could keep busy.
  bound: Cost,  // Nothing that follows from this trial costs less.
}

type Chosen = Int where 0 <= it <= max_arrays

// A trial's bound is tightened in stages, each slower than the last, for as long as it's the best.
type Stage = fresh | paired | counted

fn Trial.raise_stalls(edit self, stalls: Int) { @bound = @bound.at_least(stalls) }

// Of two with the same bound, the one that has chosen more goes first.
fn goes_before(a: Trial, b: Trial) -> Bool { (a.bound, b.chosen) < (b.bound, a.chosen) }

// An array has no more useful paddings than there are banks, and each trial has a turn for each
// stage. So the search ends long before this, which is only for the proof that it does.
const max_turns = 1 << 62

// Finds the best arrangement, given the least paddings and the words that the arrays take with
// them.
fn Search.choose_paddings(self, least: Paddings, words: Int, edit overlaps: Overlaps) -> Best {
  proved require @has_paddings(least)
  claim @allows(result.found)

  // At worst, every word that's read stalls, and the arrays fill the memory.
  var best = Best { cost: Cost { stalls: @words_read, words: @memory.words } }
  bound = Cost { stalls: overlaps.fewest_stalls([none; max_arrays]), words }
  var trial = Trial { paddings: least, chosen: 0, busy: overlaps.already_busy(), bound }

  // Each array's first option is often the best, and then rules out the rest at once. So go
  // straight down those, and put off each array's other options.
  var put_off = List<Trial>()
  for turn, position in @order {
    invariant @has_paddings(trial.paddings) and trial.chosen == turn
    invariant every others in put_off { @has_paddings(others.paddings) and others.chosen < turn }

    put_off.push(Trial { ..trial, first_option: 1 })
    trial = @with_option(trial, @options[position].first() else return best) else return best
  }

  var waiting = List<Trial>()
  if @try_whole(edit best, trial) is some(whole) { waiting.push(whole) }
  for others in put_off {
    if not @branches(others, best).is_empty() { waiting.push(others) }
  }

  @explore(edit best, waiting, edit overlaps)
  best
}

// Follows up these trials, and all that come of them, until their bounds rule the rest out.
fn Search.explore(self, edit best: Best, take trials: List<Trial>, edit overlaps: Overlaps) {
  proved require @are_allowed(trials), @allows(best.found)
  claim @allows(best.found)

  var waiting = Heap.of(trials, goes_before)
  for _ in 0..max_turns {
    invariant @allows(best.found) and @are_allowed(waiting.items())

    trial = waiting.pop(goes_before) else return
    if not best.is_in_reach(trial.bound) { return }

    match trial.stage {
      _ if trial.chosen == @order.size => @swap_twins(edit best, trial)
      :fresh => if @paired(trial, best, edit overlaps) is some(next) {
        waiting.push(next, goes_before)
      }
      :paired => if @counted(trial, best, edit overlaps) is some(next) {
        waiting.push(next, goes_before)
      }
      :counted if trial.chosen + 1 < @order.size => {
        for next in @branches(trial, best) { waiting.push(next, goes_before) }
      }

      // There could be millions of these, so they're tried without waiting for their turns.
      :counted => {
        for whole in @completions(trial, best, edit overlaps).sorted_by(each => each.bound) {
          if @try_whole(edit best, whole) is some(next) { waiting.push(next, goes_before) }
        }
      }
    }
  }
}

spec fn Search.are_allowed(self, trials: [Trial]) -> Bool {
  every trial in trials {
    @has_paddings(trial.paddings) and trial.chosen <= @order.size
  }
}

// Finds the best banks for a whole trial. If its twins could swap their paddings, it finds just the
// cost, and returns the trial to wait. That then gets a turn only if nothing costs less.
fn Search.try_whole(self, edit best: Best, whole: Trial) -> Trial? {
  proved require @has_paddings(whole.paddings), @allows(best.found)
  claim @allows(best.found)
  claim if result is some(next) {
    next.paddings == whole.paddings and next.chosen == whole.chosen
  }

  if not best.is_in_reach(whole.bound) { return none }
  if @with_twins_swapped(whole.paddings).size == 1 {
    @choose_banks(edit best, whole)
    return none
  }

  (cost, found) = try @cheapest_banks(whole, best.cost)
  best.offer(cost, found)
  Trial { ..whole, bound: cost }
}

// Finds the lowest starts for a whole trial, however its twins share out their paddings.
fn Search.swap_twins(self, edit best: Best, whole: Trial) {
  proved require @has_paddings(whole.paddings), @allows(best.found)
  claim @allows(best.found)

  for paddings in @with_twins_swapped(whole.paddings) {
    @choose_banks(edit best, Trial { ..whole, paddings })
  }
}

// Every way for twins to share out these paddings.
fn Search.with_twins_swapped(self, paddings: Paddings) -> List<Paddings> {
  proved require @has_paddings(paddings)
  claim every each in result { @has_paddings(each) }

  var found: List<Paddings> = [paddings]
  for position, twins in @twins {
    for earlier in copy found {
      for twin in twins {
        var swapped = earlier
        (swapped[position], swapped[twin]) = (earlier[twin], earlier[position])
        found.push_unique(swapped)
      }
    }
  }

  found
}

// Gives the next array a padding, which is then the least that its later twins may have. Returns
// none if it's less than an earlier twin's.
fn Search.with_option(self, earlier: Trial, option: Option) -> Trial? {
  require earlier.chosen < @order.size
  proved require @has_paddings(earlier.paddings)
  proved require @outlines[@order[earlier.chosen]].choices.has_padding(option.padding)
  claim if result is some(trial) {
    @has_paddings(trial.paddings) and trial.chosen == earlier.chosen + 1
  }

  position = @order[earlier.chosen]
  more = option.padding - earlier.paddings[position]
  if more < 0 { return none }

  var trial = Trial { ..earlier, chosen: earlier.chosen + 1, first_option: 0, stage: :fresh }
  trial.paddings[position] = option.padding
  for twin in @twins[position] { trial.paddings[twin] = option.padding }
  rows = totals.product(@outlines[position].rows - 1, 1 + @twins[position].size)
  totals.add(edit trial.bound.words, more, times: rows)
  totals.add(edit trial.busy, option.fills)
  trial.raise_stalls(totals.difference(@words_to_serve(trial), trial.busy))
  trial
}

// The words that stall unless the chosen and existing arrays have a busy slot for them.
fn Search.words_to_serve(self, trial: Trial) -> Int {
  var left = @words_read
  for turn in trial.chosen..@order.size {
    left = totals.difference(left, most_fills(@options[@order[turn]]))
  }

  left
}

fn Search.pitches_of(self, trial: Trial) -> Pitches {
  var pitches: Pitches = [none; max_arrays]
  for at in @order.first_items(trial.chosen) {
    pitches[at] = @outlines[at].pitch(trial.paddings[at], @memory.banks)
  }

  pitches
}

fn Search.has_room(self, trial: Trial) -> Bool {
  if trial.bound.words <= @roomy_words { return true }
  pieces = pieces_of(@outlines, trial.paddings) else return false
  packing.lowest(pieces, @holes, @memory.banks) is not none
}

// The ways to pad the next array that may yet win.
fn Search.branches(self, trial: Trial, best: Best) -> List<Trial> {
  require trial.chosen < @order.size
  proved require @has_paddings(trial.paddings)
  claim @are_allowed(result)

  var found = List<Trial>()
  options = @options[@order[trial.chosen]]
  for index in trial.first_option..options.size {
    next = @with_option(trial, options[index]) else continue
    if best.is_in_reach(next.bound) { found.push(next) }
  }

  found
}

// The same for the last array, less those that don't fit, or that their overlaps rule out.
fn Search.completions(self, trial: Trial, best: Best, edit overlaps: Overlaps) -> List<Trial> {
  require trial.chosen < @order.size
  proved require @has_paddings(trial.paddings)
  claim @are_allowed(result)

  (last, pitches) = (@order[trial.chosen], @pitches_of(trial))
  var found = List<Trial>()
  for branch in @branches(trial, best) {
    if not @has_room(branch) { continue }

    var whole = branch
    pitch = @outlines[last].pitch(whole.paddings[last], @memory.banks)
    whole.busy = totals.sum(trial.busy, overlaps.most_added(pitches, last, pitch))
    whole.raise_stalls(totals.difference(@words_read, whole.busy))
    if not best.is_in_reach(whole.bound) { continue }

    whole.raise_stalls(overlaps.fewest_stalls(@pitches_of(whole)))
    if best.is_in_reach(whole.bound) { found.push(whole) }
  }

  found
}

// Tightens a trial's bound by the arrays' overlaps. Returns none if it can't win, or doesn't fit.
fn Search.paired(self, fresh: Trial, best: Best, edit overlaps: Overlaps) -> Trial? {
  proved require @has_paddings(fresh.paddings)
  claim if result is some(next) {
    next.paddings == fresh.paddings and next.chosen == fresh.chosen
  }

  if not @has_room(fresh) { return none }

  // The overlaps already tell all that choosing a bank for one array would.
  var trial = Trial { ..fresh, stage: if fresh.chosen > 1 { :paired } else { :counted } }
  trial.raise_stalls(overlaps.fewest_stalls(@pitches_of(trial)))
  if not best.is_in_reach(trial.bound) { return none }
  if trial.chosen + 1 == @order.size {
    wholes = @completions(trial, best, edit overlaps)
    trial.raise_stalls(try wholes.min_by(whole => whole.bound.stalls)?.bound.stalls)
  }

  trial
}

// Likewise, by the best banks for the arrays that it has chosen.
fn Search.counted(self, paired: Trial, best: Best, edit overlaps: Overlaps) -> Trial? {
  proved require @has_paddings(paired.paddings)
  claim if result is some(next) {
    next.paddings == paired.paddings and next.chosen == paired.chosen
  }

  // The search for banks ends once it's down to this, and then doesn't tell how many can be busy.
  floor = Cost { ..paired.bound, stalls: overlaps.fewest_stalls(@pitches_of(paired)) }
  (least, _) = try @cheapest_banks(Trial { ..paired, bound: floor }, best.cost)
  var trial = Trial { ..paired, stage: :counted }
  trial.raise_stalls(least.stalls)
  if least > floor {
    trial.busy = totals.difference(@words_to_serve(trial), least.stalls)
  }

  trial
}
