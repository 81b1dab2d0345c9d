// Counts the stalls of a walk of one block or two, for all paddings and starts at once.
//
// The stalls are the different words that are read, less the banks that each block keeps busy, plus
// one for every bank in which the two meet.

import ./bank_set { Bank }
import ./block { Block }
import ./grid { Grid }
import ./layout { BankCount, max_banks }
import ./leg { Leg }
import ./meetings { max_steps }
import ./ring { is_ring_size, peak }
import ./shared_words
import ./totals
import ./walk { Track, Walk }
import ./words

// This is for a memory of n banks.
pub type Chart<n> {
  grid: Grid,
  row_words: Size,
  pub readonly paddings: BankCount,

  // What no placement changes, and what each padding takes off that.
  constant: Int = 0,
  saved: [Int; n] = [0; n],

  // What each start adds. It's a row of n counts for each padding, or empty if they'd all be 0.
  pub readonly by_start: List<u32> = [],
  headroom: Int = u32.max_value(),  // Any of those counts can grow by this much.
}
  claim is_ring_size(n) and @paddings <= @grid.banks == n
  claim @by_start.is_empty() or @by_start.size == @paddings * n
  claim 0 <= @headroom <= u32.max_value() - peak(@by_start)
  claim every method { @paddings == old @paddings }

pub inline fn Chart.new(grid: Grid, row_words: Size, paddings: BankCount) -> Chart<n> {
  proved require is_ring_size(n), paddings <= grid.banks == n
  claim result.paddings == paddings

  Chart { grid, row_words, paddings }
}

// The stalls with this padding, apart from those in `by_start`.
pub fn Chart.base(self, padding: Bank) -> Int {
  require padding < n

  totals.difference(@constant, @saved[padding])
}

pub inline fn Chart.into_by_start(take self) -> List<u32> { take @by_start }

// Adds a walk's stalls, or returns false if it can't be charted.
pub inline fn Chart.add(edit self, walk: Walk) -> Bool {
  if walk.total_steps() > max_steps or walk.tracks.size > 2 { return false }
  if walk.tracks.size == 2 {
    first = Int(walk.tracks[0].array is not none)  // The new array goes first.
    if not @add_meetings(walk.tracks[first], walk.tracks[1 - first], walk) { return false }
  }

  var words_read = 0
  for track in walk.tracks {
    totals.add(edit words_read, @take_off_busy_banks(track, walk))
  }

  if walk.tracks is [a, b] and a.array == b.array {
    words_read = match shared_words.count(a, b, walk, @grid) {
      some(twice) => totals.difference(words_read, twice)
      none => words.count(walk, @grid.word_bytes)
    }
  }

  totals.add(edit @constant, words_read)
  true
}

// Takes off the banks that a track keeps busy, and returns the words that it reads.
inline fn Chart.take_off_busy_banks(edit self, track: Track, walk: Walk) -> Int {
  proved require walk.total_steps() <= max_steps

  block = Block(track, @row_words, @grid)
  once = block.count_spills(track, walk, @grid)
  spills = once * walk.repeats
  for spill in 0..=block.max_spill {
    times = if spill == 1 { spills } else { walk.total_steps() - spills }
    if track.array is none and block.rows > 1 {
      block.add_busy(edit @saved, spill, u32(times))
    } else {
      totals.add(edit @constant, -bank_set.count(block.banks(spill, @grid), n), times)
    }
  }

  totals.product(block.rows, totals.sum(totals.product(block.words, walk.total_steps()), spills))
}

inline fn Chart.add_meetings(edit self, from: Track, to: Track, walk: Walk) -> Bool {
  proved require walk.total_steps() <= max_steps

  (steps, passes) = leg.split(from, to, walk, @row_words, @grid) else return false
  prove 1 <= walk.steps * walk.passes <= walk.total_steps() and walk.repeats <= walk.total_steps()
  repeats = u32(walk.repeats)
  most = walk.total_steps() * meetings.most_at_once(steps, n)
  if most > @headroom { return false }

  if from.array is none and to.array is not none {
    if not (steps.is_level() or passes.is_level()) { return false }
    (level, other) = if steps.is_level() { (steps, passes) } else { (passes, steps) }
    if @by_start.is_empty() { @by_start = List.filled(@paddings * n, u32(0)) }
    meetings.add_by_start<n>(edit @by_start, level, other, repeats, @grid)
    @headroom -= most
  } else if from.array is not none or (from.rows == to.rows and from.rows.size == 1) {
    // No placement moves two existing arrays apart, or two parts of one row.
    var counts = [u32(0); n]
    meetings.add_by_start<n>(edit counts, steps, passes, repeats, @grid)
    totals.add(edit @constant, counts[0])
  } else {
    if steps.from.is_main == steps.to.is_main { return false }
    counts = meetings.by_padding<n>(steps, passes, @paddings, @grid)
    for padding in 0..n {
      totals.add(edit @saved[padding], counts[padding], times: -walk.repeats)
    }
  }

  true
}
