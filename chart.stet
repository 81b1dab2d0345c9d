// Counts the stalls of a walk of one block or two, for all paddings and starts at once.
//
// The stalls are the words that each block reads, less the banks that each keeps busy, plus one for
// every bank in which the two meet.

import ./block { Block }
import ./grid { Grid }
import ./layout { BankCount, max_banks }
import ./leg
import ./meetings
import ./walk { Track, Walk }

// A walk with more steps than this in all isn't charted. Meetings are counted in 32 bits, and some
// counts on the way are up to three times the steps.
const max_steps = 1 << 30

// This is for a memory of n banks.
pub type Chart<n> {
  grid: Grid,
  row_words: Size,
  paddings: BankCount,

  // What no placement changes, and what each padding takes off that.
  constant: Int = 0,
  saved: [Int; n] = [0; n],

  // What each start adds. It's a row of n counts for each padding, or empty if they'd all be 0.
  pub by_start: List<u32> = [],
  headroom: Int = u32.max_value(),  // Any of those counts can grow by this much.
}

pub inline fn Chart.new(grid: Grid, row_words: Size, paddings: BankCount) -> Chart<n> {
  Chart { grid, row_words, paddings }
}

// The stalls with this padding, apart from those in `by_start`.
pub fn Chart.base(self, padding: Int) -> Int { @constant - @saved[padding] }

// Adds a walk's stalls, or returns false if it can't be charted.
pub inline fn Chart.add(edit self, walk: Walk) -> Bool {
  if walk.total_steps() > max_steps or walk.tracks.size > 2 { return false }
  if walk.tracks.size == 2 {
    first = Int(walk.tracks[0].array is not none)  // The new array goes first.
    if not @add_meetings(walk.tracks[first], walk.tracks[1 - first], walk) { return false }
  }

  for track in walk.tracks { @add_alone(track, walk) }
  true
}

// Adds the stalls that a track would have if nothing were read with it.
inline fn Chart.add_alone(edit self, track: Track, walk: Walk) {
  block = Block(track, @row_words, @grid)
  spills = block.count_spills(track, walk, @grid) * walk.repeats
  for spill in 0..=block.max_spill {
    times = if spill == 1 { spills } else { walk.total_steps() - spills }
    @constant += times * block.rows * (block.words + spill)
    if track.array is not none {
      @constant -= times * (block.banks(spill, @grid).count_ones() / (max_banks / n))
    } else {
      block.add_busy(edit @saved, spill, u32(times))
    }
  }
}

inline fn Chart.add_meetings(edit self, from: Track, to: Track, walk: Walk) -> Bool {
  if from.array is not none or to.array is none { return false }
  (steps, passes) = leg.split(from, to, walk, @row_words, @grid) else return false
  (level, other) = if steps.is_level() { (steps, passes) } else { (passes, steps) }
  most =
    walk.total_steps() * min(min(level.from.block.most_words(), level.to.block.most_words()), n)
  if not level.is_level() or most > @headroom { return false }

  @headroom -= most
  if @by_start.is_empty() { @by_start = List.filled(@paddings * n, u32(0)) }
  meetings.add_by_start<n>(edit @by_start, level, other, u32(walk.repeats), @grid)
  true
}
