// Settles the paddings one array at a time. It always goes on with the trial that has the best
// bound, so that it never spends long under a poor early choice.
//
// No array is tried with less padding than an earlier twin. Swapping their paddings can only change
// the starts, so that's left until the end, and done just for the trials that win.

part of arrangement

// The paddings of the first few arrays in the search's order. The others have no pitch, so their
// reads aren't counted exactly, and their least padding, so they fit wherever they could with more.
data Trial {
  paddings: Paddings,
  chosen: Chosen,
  stage: Stage = :fresh,
  busy: Int,    // The most slots that the chosen and existing arrays could keep busy.
  stalls: Int,  // Nothing that follows from this trial has fewer stalls,
  words: Int,   // or as few in fewer words.
}

type Chosen = Int where 0 <= it <= max_arrays

// A trial's bound is tightened in stages, each slower than the last, for as long as it's the best.
type Stage = fresh | paired | counted

fn Trial.may_beat(self, best: Arrangement) -> Bool {
  (@stalls, @words) <= (best.stalls, best.words)
}

fn goes_before(a: Trial, b: Trial) -> Bool {
  (a.stalls, a.words, b.chosen) < (b.stalls, b.words, a.chosen)
}

// An array has no more useful paddings than there are banks, and each trial has a turn for each
// stage. So the search ends long before this, which is only for the proof that it does.
const max_turns = 1 << 62

fn Search.choose_paddings(self, edit best: Arrangement, edit overlaps: Overlaps) {
  proved require @has_paddings(best.paddings)
  claim best == old best or @allows(best)

  // Each array's most promising padding is often the best, and then rules out the rest at once.
  var guess = Trial {
    paddings: best.paddings,
    chosen: 0,
    busy: overlaps.already_busy(),
    stalls: 0,
    words: best.words,
  }

  var root = guess
  for position in @order {
    guess = @with_option(guess, @options[position].first() else return) else return
    if @options[position].size == 1 { root = guess }
  }

  guess.stalls = max(guess.stalls, overlaps.fewest_stalls([none; max_arrays]))
  var unswapped = List<Trial>()
  @try_whole(edit best, edit unswapped, guess)
  if root.chosen < @order.size { @explore(edit best, edit unswapped, edit overlaps, root) }

  for trial in unswapped {
    if not trial.may_beat(best) { continue }
    for paddings in @with_twins_swapped(trial.paddings) {
      @choose_banks(edit best, Trial { ..trial, paddings })
    }
  }
}

// Tries every whole trial that follows from the root, and that no bound rules out.
fn Search.explore(
  self,
  edit best: Arrangement,
  edit unswapped: List<Trial>,
  edit overlaps: Overlaps,
  root: Trial,
) {
  proved require @has_paddings(root.paddings), root.chosen < @order.size, @are_allowed(unswapped)
  claim (best == old best or @allows(best)) and @are_allowed(unswapped)

  var waiting = Heap.of([root], goes_before)
  for _ in 0..max_turns {
    invariant every trial in waiting.items() {
      @has_paddings(trial.paddings) and trial.chosen < @order.size
    }

    trial = waiting.pop(goes_before) else return
    if not trial.may_beat(best) { return }

    match trial.stage {
      :fresh => if @paired(trial, best, edit overlaps) is some(next) {
        waiting.push(next, goes_before)
      }
      :paired => if @counted(trial, best, edit overlaps) is some(next) {
        waiting.push(next, goes_before)
      }
      :counted if trial.chosen + 1 < @order.size => {
        for option in @options[@order[trial.chosen]] {
          next = @with_option(trial, option) else continue
          if next.may_beat(best) { waiting.push(next, goes_before) }
        }
      }

      // There could be millions of these, so they don't wait for their turns.
      :counted => {
        for whole in @completions(trial, best, edit overlaps) {
          @try_whole(edit best, edit unswapped, whole)
        }
      }
    }
  }
}

spec fn Search.are_allowed(self, trials: [Trial]) -> Bool {
  every trial in trials { @has_paddings(trial.paddings) }
}

// Tries a trial that has chosen every padding. If its twins could swap theirs, its ties are left
// for later.
fn Search.try_whole(self, edit best: Arrangement, edit unswapped: List<Trial>, trial: Trial) {
  proved require @has_paddings(trial.paddings), @are_allowed(unswapped)
  claim (best == old best or @allows(best)) and @are_allowed(unswapped)

  if not trial.may_beat(best) { return }
  if @with_twins_swapped(trial.paddings).size == 1 {
    @choose_banks(edit best, trial)
  } else if @probe(trial, best) is some(found) {
    best = min(best, found)
    unswapped.push(Trial { ..trial, stalls: found.stalls })
  }
}

// Every way for twins to share out these paddings.
fn Search.with_twins_swapped(self, paddings: Paddings) -> List<Paddings> {
  proved require @has_paddings(paddings)
  claim every each in result { @has_paddings(each) }

  var found: List<Paddings> = [paddings]
  for position, twins in @twins {
    for earlier in copy found {
      for twin in twins {
        var swapped = earlier
        (swapped[position], swapped[twin]) = (earlier[twin], earlier[position])
        found.push_unique(swapped)
      }
    }
  }

  found
}

// Gives the next array a padding, which is then the least that its later twins may have. Returns
// none if it's less than an earlier twin's.
fn Search.with_option(self, earlier: Trial, option: Option) -> Trial? {
  require earlier.chosen < @order.size
  proved require @has_paddings(earlier.paddings)
  proved require @outlines[@order[earlier.chosen]].choices.has_padding(option.padding)
  claim if result is some(trial) {
    @has_paddings(trial.paddings) and trial.chosen == earlier.chosen + 1
  }

  position = @order[earlier.chosen]
  more = option.padding - earlier.paddings[position]
  if more < 0 { return none }

  var trial = Trial { ..earlier, chosen: earlier.chosen + 1, stage: :fresh }
  trial.paddings[position] = option.padding
  for twin in @twins[position] { trial.paddings[twin] = option.padding }
  rows = totals.product(@outlines[position].rows - 1, 1 + @twins[position].size)
  totals.add(edit trial.words, more, times: rows)
  totals.add(edit trial.busy, option.fills)
  trial.stalls = max(trial.stalls, totals.difference(@words_to_serve(trial), trial.busy))
  trial
}

// The words that stall unless the chosen and existing arrays have a busy slot for them.
fn Search.words_to_serve(self, trial: Trial) -> Int {
  var left = @words_read
  for turn in trial.chosen..@order.size {
    left = totals.difference(left, most_fills(@options[@order[turn]]))
  }

  left
}

fn Search.pitches_of(self, trial: Trial) -> Pitches {
  var pitches: Pitches = [none; max_arrays]
  for at in @order.first_items(trial.chosen) {
    pitches[at] = (@outlines[at].row_words + trial.paddings[at]) % @memory.banks
  }

  pitches
}

fn Search.has_room(self, trial: Trial) -> Bool {
  if trial.words <= @roomy_words { return true }
  pieces = pieces_of(@outlines, trial.paddings) else return false
  packing.lowest(pieces, @holes, @memory.banks) is not none
}

fn Search.is_guess(self, whole: Trial) -> Bool {
  for at, options in @options {
    if options.first()?.padding != whole.paddings[at] { return false }
  }

  true
}

// The ways to pad the last array that its overlaps don't rule out, with the most promising first.
// They leave out the first guess, which has been tried already.
fn Search.completions(
  self,
  trial: Trial,
  best: Arrangement,
  edit overlaps: Overlaps,
) -> List<Trial> {
  require trial.chosen < @order.size
  proved require @has_paddings(trial.paddings)
  claim @are_allowed(result)

  (position, pitches) = (@order[trial.chosen], @pitches_of(trial))
  var found = List<Trial>()
  for option in @options[position] {
    rough = @with_option(trial, option) else continue
    if not rough.may_beat(best) or @is_guess(rough) or not @has_room(rough) { continue }

    fills = overlaps.most_added(pitches, position, option.pitch)
    var whole = @with_option(trial, Option { ..option, fills }) else continue
    if not whole.may_beat(best) { continue }

    whole.stalls = max(whole.stalls, overlaps.fewest_stalls(@pitches_of(whole)))
    if whole.may_beat(best) { found.push(whole) }
  }

  found.sort_with(goes_before)
  found
}

// Tightens a trial's bound by the arrays' overlaps. Returns none if it can't win, or doesn't fit.
fn Search.paired(self, fresh: Trial, best: Arrangement, edit overlaps: Overlaps) -> Trial? {
  proved require @has_paddings(fresh.paddings)
  claim if result is some(next) {
    next.paddings == fresh.paddings and next.chosen == fresh.chosen
  }

  if not @has_room(fresh) { return none }

  // The overlaps already tell all that choosing a bank for one array would.
  var trial = Trial { ..fresh, stage: if fresh.chosen > 1 { :paired } else { :counted } }
  trial.stalls = max(trial.stalls, overlaps.fewest_stalls(@pitches_of(trial)))
  if not trial.may_beat(best) { return none }
  if trial.chosen + 1 == @order.size {
    trial.stalls = try @completions(trial, best, edit overlaps).first()?.stalls
  }

  trial
}

// Likewise, by the best banks for the arrays that it has chosen.
fn Search.counted(self, paired: Trial, best: Arrangement, edit overlaps: Overlaps) -> Trial? {
  proved require @has_paddings(paired.paddings)
  claim if result is some(next) {
    next.paddings == paired.paddings and next.chosen == paired.chosen
  }

  // The search for banks ends once it's down to this, and then doesn't tell how many can be busy.
  floor = overlaps.fewest_stalls(@pitches_of(paired))
  found = try @probe(Trial { ..paired, stalls: floor }, best)
  var trial = Trial { ..paired, stage: :counted, stalls: max(paired.stalls, found.stalls) }
  if found.stalls > floor {
    trial.busy = totals.difference(@words_to_serve(trial), found.stalls)
  }

  trial
}

// Returns some banks with a trial's fewest stalls, unless the best has fewer stalls or, with as
// few, fewer words. That's much quicker than finding the lowest starts among them.
fn Search.probe(self, trial: Trial, best: Arrangement) -> Arrangement? {
  proved require @has_paddings(trial.paddings)
  claim if result is some(found) { @allows(found) }

  just_worse = Arrangement { ..best, words: totals.sum(best.words, 1) }
  var found = just_worse
  @choose_banks(edit found, trial, breaks_ties: false)
  if found == just_worse { none } else { found }
}
