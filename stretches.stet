// Cuts a walk's passes into stretches, in each of which the words read from one array repeat.
//
// Picture a plane with a point for each pass and step. Along one axis of the array, two tracks that
// move differently are near each other only in a straight strip of that plane. The words that they
// share repeat along the strip, until it runs into another strip, or into the first or last step.

import ./layout { Count }
import ./period { Period }
import ./walk { Span, Track }

// The passes from start up to, but not including, end. Those a period apart read as many words.
pub data Stretch { start: Size, end: Size, period: Period } where start < end

// The tracks are all of one array.
pub fn of_passes(tracks: [Track], steps: Count, passes: Count, word_bytes: Count) -> List<Stretch> {
  require tracks.size > 0
  claim every stretch in result { stretch.end <= passes }

  // If the tracks keep their distances from pass to pass, there's nothing to run into.
  lead = tracks[0]
  keeps_distances = tracks.all(track => {
    track.rows.per_pass == lead.rows.per_pass and track.bytes.per_pass == lead.bytes.per_pass
  })

  if keeps_distances {
    whole_words = period.of_stride(lead.bytes.per_pass, word_bytes)
    return [Stretch { start: 0, end: passes, period: whole_words }]
  }

  // The rest looks at pairs of pairs of tracks, which only pays if the passes outnumber those.
  if tracks.size > passes.isqrt().isqrt() { return [unrepeated(0, passes)] }

  strips = list_strips(tracks, steps, word_bytes)
  repeat = common_period(strips, tracks, word_bytes) else passes
  var found = List<Stretch>(), done: Size = 0
  for junction in junctions(strips, passes) {
    if done < junction.start {
      found.push(Stretch { start: done, end: junction.start, period: repeat })
    }

    if done < junction.end {
      found.push(unrepeated(max(done, junction.start), junction.end))
      done = junction.end
    }
  }

  if done < passes {
    found.push(Stretch { start: done, end: passes, period: repeat })
  }

  found
}

fn unrepeated(start: Size, end: Size) -> Stretch {
  require start < end

  Stretch { start, end, period: end - start }
}

type Slope = Int where -(1 << 57) <= it <= 1 << 57
type Bound = Int where -(1 << 58) <= it <= 1 << 58

// The points where low <= pass * per_pass + step * per_step <= high.
data Strip { per_pass: Slope, per_step: Slope, low: Bound, high: Bound } where per_step >= 0

fn list_strips(tracks: [Track], steps: Count, word_bytes: Count) -> List<Strip> {
  var strips = Set<Strip>()
  for step in [0, steps - 1] {
    strips.add(Strip { per_pass: 0, per_step: 1, low: step, high: step })
  }

  for index, a in tracks {
    for b in tracks[..index] {
      if where_near(a.rows, b.rows, 0) is some(strip) { strips.add(strip) }
      if where_near(a.bytes, b.bytes, word_bytes - 1) is some(strip) { strips.add(strip) }
    }
  }

  strips.keys()
}

// Where some part of `a` is within `reach` of some part of `b`, or none if they move together.
fn where_near(a: Span, b: Span, reach: Size) -> Strip? {
  if a.per_step == b.per_step and a.per_pass == b.per_pass { return none }

  (fast, slow) = if a.per_step > b.per_step { (a, b) } else { (b, a) }
  gap = slow.first - fast.first
  Strip {
    per_pass: fast.per_pass - slow.per_pass,
    per_step: fast.per_step - slow.per_step,
    low: gap - (fast.size - 1) - reach,
    high: gap + (slow.size - 1) + reach,
  }
}

// How many passes move every strip by whole steps, where both those passes and those steps move
// every track by whole words. It's none if that doesn't fit an Int.
fn common_period(strips: [Strip], tracks: [Track], word_bytes: Count) -> Period? {
  var whole_steps: Period = 1, stride = 0
  for strip in strips {
    if strip.per_step == 0 { continue }
    own = period.of_stride(strip.per_pass, strip.per_step)
    whole_steps = try whole_steps.checked_mul(period.of_stride(whole_steps, own))
  }

  for track in tracks {
    stride = stride.gcd(track.bytes.per_step).gcd(track.bytes.per_pass)
  }

  whole_steps.checked_mul(period.of_stride(stride, word_bytes))
}

// The passes in which two strips run into each other, sorted by where they start.
fn junctions(strips: [Strip], passes: Count) -> List<Stretch> {
  claim every junction in result { junction.end <= passes }

  var found = List<Stretch>()
  for a in strips {
    for b in strips {
      if junction_of(a, b, passes) is some(junction) { found.push(junction) }
    }
  }

  found.sort_by(junction => junction.start)
  found
}

// Strips that aren't parallel have their junction for just one order of the arguments.
fn junction_of(a: Strip, b: Strip, passes: Count) -> Stretch? {
  claim if result is some(junction) { junction.end <= passes }

  // Eliminating the step from the two strips leaves low <= pass * speed <= high.
  speed: i128 = a.per_pass * b.per_step - b.per_pass * a.per_step
  low: i128 = a.low * b.per_step - b.high * a.per_step
  high: i128 = a.high * b.per_step - b.low * a.per_step
  if speed <= 0 { return none }

  // The start is rounded down, since strips that cross between two passes still end a stretch.
  start = max(low.floor_div(speed), 0)
  end = min(high.floor_div(speed) + 1, passes)
  if start < end { unrepeated(Int(start), Int(end)) } else { none }
}
