// Checks a caller's sweeps, and restates them in rows and bytes for the code that counts stalls.

import ./array { Array }
import ./layout { Count, Shape }
import ./refusal { ReadIndex, Refusal }
import ./sweep { Move, Read, Sweep }

// A sweep that runs at least one step, and whose reads stay inside their arrays.
pub data Walk { tracks: List<Track>, steps: Count, passes: Count, repeats: Count }

// One read: the rows that it covers, and the bytes within each of those rows.
pub data Track { array: Array?, rows: Span, bytes: Span }

// A range that slides along one axis of an array.
pub data Span { first: Size, size: Count, per_step: Int, per_pass: Int }

pub fn Span.start_at(self, pass: Int, step: Int) -> Int {
  @first + pass * @per_pass + step * @per_step
}

// Restates the sweeps of a new array, whose shape must be no larger than the memory. The bytes that
// they read in all have to fit an Int, and then so does any count of their words, banks or stalls.
pub fn check(sweeps: [Sweep], shape: Shape, exists: fn(Array) -> Bool) -> List<Walk> fails Refusal {
  var walks = List<Walk>(), total_bytes = 0
  for sweep_index, sweep in sweeps {
    var tracks = List<Track>()
    for read_index, access in sweep.reads {
      if access.array is some(array) and not exists(array) { fail :unknown_array }
      if sweep.steps == 0 or sweep.passes == 0 or sweep.repeats == 0 { continue }

      track = track_of(access, access.array?.layout.shape else shape, sweep)
        else fail :out_of_bounds(ReadIndex { sweep: sweep_index, read: read_index })

      bytes = bytes_read(track, sweep) else fail :too_many_reads
      total_bytes = total_bytes.checked_add(bytes) else fail :too_many_reads
      tracks.push(track)
    }

    if tracks.is_empty() { continue }
    walks.push(Walk { tracks, steps: sweep.steps, passes: sweep.passes, repeats: sweep.repeats })
  }

  walks
}

// Returns none if the read ever leaves its array.
fn track_of(access: Read, shape: Shape, sweep: Sweep) -> Track? {
  // A move that's never made may be of any size, so it's dropped before it's multiplied.
  step = if sweep.steps > 1 { access.each_step } else { Move {} }
  pass = if sweep.passes > 1 { access.each_pass } else { Move {} }
  rows = Span { first: access.row, size: access.height, per_step: step.down, per_pass: pass.down }
  columns = Span {
    first: access.column,
    size: access.width,
    per_step: step.right,
    per_pass: pass.right,
  }

  if not rows.stays_within(shape.rows, sweep) { return none }
  if not columns.stays_within(shape.columns, sweep) { return none }
  Track { array: access.array, rows, bytes: columns.scaled(shape.element_bytes) }
}

fn Span.stays_within(self, limit: Count, sweep: Sweep) -> Bool {
  by_steps = i128(@per_step) * (sweep.steps - 1)
  by_passes = i128(@per_pass) * (sweep.passes - 1)
  lowest = min(by_steps, 0) + min(by_passes, 0) + @first
  highest = max(by_steps, 0) + max(by_passes, 0) + @first
  0 <= lowest and highest + @size <= limit
}

fn Span.scaled(self, factor: Count) -> Span {
  Span {
    first: @first * factor,
    size: @size * factor,
    per_step: @per_step * factor,
    per_pass: @per_pass * factor,
  }
}

fn bytes_read(track: Track, sweep: Sweep) -> Int? {
  var bytes = track.rows.size * track.bytes.size
  for times in [sweep.steps, sweep.passes, sweep.repeats] { bytes = try bytes.checked_mul(times) }
  bytes
}
