// Counts the words that a walk reads. A word that several reads share in one step counts once.
//
// Rows begin on word boundaries and arrays don't overlap, so two reads share a word only in the
// same row of the same array. That makes this count the same wherever the arrays are placed.

import ./layout { Count }
import ./period
import ./stretches
import ./totals
import ./walk { Span, Track, Walk, are_in_range }

// The numbers from start up to, but not including, end.
pub data Range { start: Int, end: Int }

// What a track covers in one step. Its words are counted from the start of a row.
data Footprint { rows: Range, words: Range } where words.start <= words.end

// Returns the number of different words in each step, added up over the whole walk.
pub fn count(walk: Walk, word_bytes: Count) -> Int {
  var counter = Counter { word_bytes }, total = 0
  for _, tracks in walk.tracks.group_by(track => track.source()) {
    totals.add(edit total, counter.in_array(tracks, walk.steps, walk.passes))
  }

  totals.product(total, walk.repeats)
}

// The footprints are scratch space, which is kept so that a step allocates nothing.
type Counter { word_bytes: Count, footprints: List<Footprint> = [] }

fn Counter.in_array(edit self, tracks: [Track], steps: Count, passes: Count) -> Int {
  proved require tracks.size > 0, are_in_range(tracks, steps, passes)

  // A convoy is the tracks that make the same move at each step, and so keep their distances.
  convoys = tracks.group_by(track => (track.rows.per_step, track.bytes.per_step)).values()

  prove every convoy in convoys { convoy.size > 0 and are_in_range(convoy, steps, passes) }

  var total = 0
  for stretch in stretches.of_passes(tracks, steps, passes, @word_bytes) {
    period.for_first(stretch.end - stretch.start, stretch.period, (index, times) => {
      totals.add(edit total, @in_pass(tracks, convoys, stretch.start + index, steps), times)
    })
  }

  total
}

fn Counter.in_pass(
  edit self,
  tracks: [Track],
  convoys: [List<Track>],
  pass: Size,
  steps: Count,
) -> Int {
  proved require are_in_range(tracks, steps, pass + 1)
  proved require every convoy in convoys {
    convoy.size > 0 and are_in_range(convoy, steps, pass + 1)
  }

  // A convoy's own count repeats as soon as it has moved by whole words.
  var total = 0
  for convoy in convoys {
    step_period = period.of_stride(convoy[0].bytes.per_step, @word_bytes)
    totals.add(edit total, period.sum(steps, step_period, step => @in_step(convoy, pass, step)))
  }

  // Convoys cross only once, as a row crosses a column, so no period shows the words they share.
  var next_step = 0
  for crossing in crossings(convoys, pass, steps, @word_bytes) {
    for step in max(crossing.start, next_step)..crossing.end {
      for convoy in convoys {
        total = totals.difference(total, @in_step(convoy, pass, step))
      }

      totals.add(edit total, @in_step(tracks, pass, step))
    }

    next_step = max(next_step, crossing.end)
  }

  total
}

// Returns the steps of a pass in which two convoys may share a word, sorted by where they start.
fn crossings(convoys: [List<Track>], pass: Size, steps: Count, word_bytes: Count) -> List<Range> {
  proved require every convoy in convoys { are_in_range(convoy, steps, pass + 1) }
  claim every crossing in result { crossing.end <= steps }

  var found = List<Range>()
  for index, convoy in convoys {
    for other in convoys[..index] {
      for a in convoy {
        for b in other {
          in_same_row = steps_near(a.rows, b.rows, 0, pass, Range { start: 0, end: steps })
          crossing = steps_near(a.bytes, b.bytes, word_bytes - 1, pass, in_same_row)
          if crossing.start < crossing.end { found.push(crossing) }
        }
      }
    }
  }

  found.sort_by(crossing => crossing.start)
  found
}

// Narrows a range of steps to those in which some part of `a` is within `reach` of some part of
// `b`.
pub fn steps_near(a: Span, b: Span, reach: Size, pass: Size, steps: Range) -> Range {
  proved require a.is_within(1 << 56, 1, pass + 1), b.is_within(1 << 56, 1, pass + 1)
  claim every step: Int {
    (result.start <= step < result.end)
      == (steps.start <= step < steps.end and is_near(a, b, reach, pass, step))
  }

  claim result.start >= result.end or result.end <= steps.end

  prove a.is_in_range_at(pass, 0) and b.is_in_range_at(pass, 0)
  (fast, slow) = if a.per_step > b.per_step { (a, b) } else { (b, a) }
  speed = fast.per_step - slow.per_step
  gap = slow.start_at(pass, 0) - fast.start_at(pass, 0)

  // These are how much the faster one has gained when it comes near, and when it has gone by.
  arrives = gap - (fast.size - 1) - reach
  leaves = gap + slow.size + reach

  if speed == 0 {
    return if arrives <= 0 < leaves { steps } else { Range { start: 0, end: 0 } }
  }

  (first, end) = (arrives.ceil_div(speed), leaves.ceil_div(speed))
  prove every step: Int { (first <= step < end) == is_near(a, b, reach, pass, step) } by {
    prove (first <= step) == (arrives <= step * speed)
    prove (step < end) == (step * speed < leaves)
  }

  Range { start: max(steps.start, first), end: min(steps.end, end) }
}

pub spec fn is_near(a: Span, b: Span, reach: Int, pass: Int, step: Int) -> Bool {
  opaque

  -b.size - reach < gap_at(a, b, pass, step) < a.size + reach
}

// How far `b` starts after `a`.
pub spec fn gap_at(a: Span, b: Span, pass: Int, step: Int) -> Int {
  b.first - a.first + pass * (b.per_pass - a.per_pass) + step * (b.per_step - a.per_step)
}

fn Counter.in_step(edit self, tracks: [Track], pass: Size, step: Size) -> Int {
  proved require are_in_range(tracks, step + 1, pass + 1)

  @footprints.clear()
  for track in tracks {
    proof track.is_in_range_at(pass, step)
    top = track.rows.start_at(pass, step)
    left = track.bytes.start_at(pass, step)
    rows = Range { start: top, end: top + track.rows.size }
    words = Range {
      start: left / @word_bytes,
      end: (left + track.bytes.size).ceil_div(@word_bytes),
    }

    @footprints.push(Footprint { rows, words })
  }

  @footprints.sort_by(footprint => footprint.words.start)
  covered_words(@footprints)
}

// Returns the area of the union of footprints that are sorted by their first word. It goes down in
// bands of rows, inside which no footprint begins or ends.
fn covered_words(footprints: [Footprint]) -> Int {
  var total = 0, top = 0
  loop {
    decreases Int.max_value() - top

    var bottom = Int.max_value(), width = 0, covered_to = 0
    for footprint in footprints {
      if top < footprint.rows.start {
        bottom = min(bottom, footprint.rows.start)
      } else if top < footprint.rows.end {
        bottom = min(bottom, footprint.rows.end)
        width += max(footprint.words.end, covered_to) - max(footprint.words.start, covered_to)
        covered_to = max(footprint.words.end, covered_to)
      }
    }

    if bottom == Int.max_value() { return total }
    totals.add(edit total, width, times: bottom - top)
    top = bottom
  }
}
