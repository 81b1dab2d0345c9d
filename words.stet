// Counts the words that a walk reads. A word that several reads share in one step counts once.
//
// Rows begin on word boundaries and arrays don't overlap, so two reads share a word only in the
// same row of the same array. That makes this count the same wherever the arrays are placed.

import ./period
import ./walk { Span, Track, Walk }

// The numbers from start up to, but not including, end.
pub data Range { start: Int, end: Int }

// What a track covers in one step. Its words are counted from the start of a row.
data Block { rows: Range, words: Range }

// Returns the number of different words in each step, added up over the whole walk.
pub fn count(walk: Walk, word_bytes: Int) -> Int {
  var counter = Counter { word_bytes }, total = 0
  for _, tracks in walk.tracks.group_by(track => track.array) {
    total += counter.in_array(tracks, walk.steps, walk.passes)
  }

  total * walk.repeats
}

// The blocks are scratch space, which is kept so that a step allocates nothing.
type Counter { word_bytes: Int, blocks: List<Block> = [] }

fn Counter.in_array(edit self, tracks: [Track], steps: Int, passes: Int) -> Int {
  // A convoy is the tracks that make the same move at each step, and so keep their distances.
  convoys = tracks.group_by(track => (track.rows.per_step, track.bytes.per_step)).values()

  // Passes repeat only if they keep the distances too.
  lead = tracks[0]
  passes_repeat = tracks.all(track => {
    track.rows.per_pass == lead.rows.per_pass and track.bytes.per_pass == lead.bytes.per_pass
  })

  pass_period = if passes_repeat {
    period.of_stride(lead.bytes.per_pass, @word_bytes)
  } else {
    passes
  }

  period.sum(passes, pass_period, pass => @in_pass(tracks, convoys, pass, steps))
}

fn Counter.in_pass(
  edit self,
  tracks: [Track],
  convoys: [List<Track>],
  pass: Int,
  steps: Int,
) -> Int {
  // A convoy's own count repeats as soon as it has moved by whole words.
  var total = 0
  for convoy in convoys {
    step_period = period.of_stride(convoy[0].bytes.per_step, @word_bytes)
    total += period.sum(steps, step_period, step => @in_step(convoy, pass, step))
  }

  // Convoys cross only once, as a row crosses a column, so no period shows the words they share.
  var next_step = 0
  for crossing in crossings(convoys, pass, steps, @word_bytes) {
    for step in max(crossing.start, next_step)..crossing.end {
      for convoy in convoys { total -= @in_step(convoy, pass, step) }
      total += @in_step(tracks, pass, step)
    }

    next_step = max(next_step, crossing.end)
  }

  total
}

// Returns the steps of a pass in which two convoys may share a word, sorted by where they start.
fn crossings(convoys: [List<Track>], pass: Int, steps: Int, word_bytes: Int) -> List<Range> {
  var found = List<Range>()
  for index, convoy in convoys {
    for other in convoys[..index] {
      for a in convoy {
        for b in other {
          in_same_row = steps_near(a.rows, b.rows, 0, pass, Range { start: 0, end: steps })
          crossing = steps_near(a.bytes, b.bytes, word_bytes - 1, pass, in_same_row)
          if crossing.start < crossing.end { found.push(crossing) }
        }
      }
    }
  }

  found.sort_by(crossing => crossing.start)
  found
}

// Narrows a range of steps to those in which some part of `a` is within `reach` of some part of
// `b`.
pub fn steps_near(a: Span, b: Span, reach: Int, pass: Int, steps: Range) -> Range {
  (fast, slow) = if a.per_step > b.per_step { (a, b) } else { (b, a) }
  speed = fast.per_step - slow.per_step
  gap = slow.start_at(pass, 0) - fast.start_at(pass, 0)

  // These are how much the faster one has gained when it comes near, and when it has gone by.
  arrives = gap - (fast.size - 1) - reach
  leaves = gap + slow.size + reach
  if speed == 0 {
    return if arrives <= 0 < leaves { steps } else { Range { start: 0, end: 0 } }
  }

  Range {
    start: max(steps.start, arrives.ceil_div(speed)),
    end: min(steps.end, leaves.ceil_div(speed)),
  }
}

fn Counter.in_step(edit self, tracks: [Track], pass: Int, step: Int) -> Int {
  @blocks.clear()
  for track in tracks {
    top = track.rows.start_at(pass, step)
    left = track.bytes.start_at(pass, step)
    rows = Range { start: top, end: top + track.rows.size }
    words = Range {
      start: left / @word_bytes,
      end: (left + track.bytes.size).ceil_div(@word_bytes),
    }

    @blocks.push(Block { rows, words })
  }

  @blocks.sort_by(block => block.words.start)
  covered_words(@blocks)
}

// Returns the area of the union of blocks that are sorted by their first word. It goes down in
// bands of rows, inside which no block begins or ends.
fn covered_words(blocks: [Block]) -> Int {
  var total = 0, top = 0
  loop {
    var bottom = Int.max_value(), width = 0, covered_to = 0
    for block in blocks {
      if top < block.rows.start {
        bottom = min(bottom, block.rows.start)
      } else if top < block.rows.end {
        bottom = min(bottom, block.rows.end)
        width += max(block.words.end, covered_to) - max(block.words.start, covered_to)
        covered_to = max(block.words.end, covered_to)
      }
    }

    if bottom == Int.max_value() { return total }
    total += width * (bottom - top)
    top = bottom
  }
}
