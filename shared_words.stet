// Counts the words that two tracks of one array both read, without visiting every pass.

import ./grid { Grid, period_of, periodic_sum }
import ./totals
import ./walk { Span, Track, Walk }
import ./words { Range, gap_at, steps_near }

type Delay = Int where -1 <= it <= 1

// Adds those words up over the walk. It returns none unless each pass is like the one before it,
// but for a delay of at most one step, as when a row crosses a column one step later each time.
pub fn count(a: Track, b: Track, walk: Walk, grid: Grid) -> Int? {
  proved require a.is_in_range(walk.steps, walk.passes), b.is_in_range(walk.steps, walk.passes)

  delay = try delay_per_pass(a, b)

  // A moment is a step less its pass's delay, and it alone says how far apart the tracks are.
  last_delay = delay * (walk.passes - 1)
  moments = Range { start: min(0, -last_delay), end: walk.steps + max(0, -last_delay) }
  in_same_row = steps_near(a.rows, b.rows, 0, 0, moments)
  near = steps_near(a.bytes, b.bytes, grid.word_bytes - 1, 0, in_same_row)
  bytes_per_pass = grid.into_word(a.bytes.per_pass + delay * a.bytes.per_step)
  pass_period = period_of(bytes_per_pass, grid.word_bytes)
  var total = 0
  for moment in near.start..near.end {
    prove near.start <= moment < near.end and in_same_row.start <= moment < in_same_row.end
    prove moments.start <= moment < moments.end
    passes = passes_with(moment, delay, walk)
    rows = intersection(a.rows, b.rows, moment)

    // Even with no bytes in common, the tracks share a word if the nearest two are in one.
    bytes = intersection(a.bytes, b.bytes, moment)
    step = moment + delay * passes.start
    proof a.is_in_range_at(passes.start, step)
    start = grid.into_word(a.bytes.start_at(passes.start, step))
    per_row = periodic_sum(passes.end - passes.start, pass_period, later => {
      at = start + later * bytes_per_pass
      max(grid.word_of(at + bytes.end - 1) - grid.word_of(at + bytes.start) + 1, 0)
    })

    totals.add(edit total, per_row, times: rows.end - rows.start)
  }

  totals.product(total, walk.repeats)
}

type Gap = Int where -(1 << 57) <= it <= 1 << 57
data Intersection { start: Gap, end: Gap }

// The part of `a` that `b` covers, counted from where `a` starts. It's backward if they're apart.
fn intersection(a: Span, b: Span, moment: Int) -> Intersection {
  proved require -(1 << 57) <= gap_at(a, b, 0, moment) <= 1 << 57

  gap = b.first - a.first + moment * (b.per_step - a.per_step)
  Intersection { start: max(0, gap), end: min(a.size, gap + b.size) }
}

// How many steps undo what a pass does to the distance between two tracks.
fn delay_per_pass(a: Track, b: Track) -> Delay? {
  (down, right) = (a.rows.per_step - b.rows.per_step, a.bytes.per_step - b.bytes.per_step)
  if down == 0 and right == 0 { return none }

  per_pass = (b.rows.per_pass - a.rows.per_pass, b.bytes.per_pass - a.bytes.per_pass)
  for delay in -1..=1 {
    if per_pass == (delay * down, delay * right) { return delay }
  }

  none
}

// The passes in which a moment is one of the steps.
fn passes_with(moment: Int, delay: Delay, walk: Walk) -> Range {
  spec last_delay = delay * (walk.passes - 1)

  proved require min(0, -last_delay) <= moment < walk.steps + max(0, -last_delay)
  claim 0 <= result.start < result.end <= walk.passes
  claim 0 <= moment + delay * result.start < walk.steps

  if delay == 0 { return Range { start: 0, end: walk.passes } }
  start = if delay > 0 { -moment } else { moment - walk.steps + 1 }
  Range { start: max(start, 0), end: min(start + walk.steps, walk.passes) }
}
