// Checks a caller's sweeps, and restates them in rows and bytes for the code that counts stalls.

import ./array { Array }
import ./layout { Count, Shape }
import ./refusal { ReadIndex, Refusal }
import ./sweep { Move, Read, Sweep }

// A sweep that runs at least one step, and whose reads stay inside their arrays.
pub data Walk { tracks: List<Track>, steps: Count, passes: Count, repeats: Count }

pub fn Walk.total_steps(self) -> Int { @steps * @passes * @repeats }

// One read, or several that make a block: the rows that it covers, and the bytes within each.
pub data Track { array: Placed?, rows: Span, bytes: Span }

// Where an existing array lies, which also tells it from the others.
pub data Placed { start_word: Size, pitch_words: Int }

// A range that slides along one axis of an array.
pub data Span { first: Size, size: Count, per_step: Int, per_pass: Int }

pub fn Span.start_at(self, pass: Int, step: Int) -> Int {
  @first + pass * @per_pass + step * @per_step
}

// Restates the sweeps of a new array, whose shape must be no larger than the memory. The bytes that
// they read in all have to fit an Int, and then so does any count of their words, banks or stalls.
pub fn check(sweeps: [Sweep], shape: Shape, exists: fn(Array) -> Bool) -> List<Walk> fails Refusal {
  // A run of reads is refused just when one of them would be, but it can't say which came first.
  restate(sweeps, shape, exists, by_runs: true) catch _ {
    restate(sweeps, shape, exists, by_runs: false)
  }
}

fn restate(sweeps: [Sweep], shape: Shape, exists: fn(Array) -> Bool, by_runs: Bool) -> List<Walk>
    fails Refusal {
  var walks = List<Walk>(), total_bytes = 0
  for sweep_index, sweep in sweeps {
    var tracks = List<Track>(), next: Size = 0
    while next < sweep.reads.size {
      first = next
      next = if by_runs { end_of_run(sweep.reads, first) } else { first + 1 }

      access = sweep.reads[first]
      if access.array is some(array) and not exists(array) { fail :unknown_array }
      if sweep.steps == 0 or sweep.passes == 0 or sweep.repeats == 0 { continue }

      track = track_of(access, sweep.reads[next - 1], access.array?.layout.shape else shape, sweep)
        else fail :out_of_bounds(ReadIndex { sweep: sweep_index, read: first })

      bytes = bytes_read(track, sweep) else fail :too_many_reads
      total_bytes = total_bytes.checked_add(bytes) else fail :too_many_reads
      add_track(edit tracks, track)
    }

    if tracks.is_empty() { continue }
    walks.push(Walk { tracks, steps: sweep.steps, passes: sweep.passes, repeats: sweep.repeats })
  }

  walks
}

// A run is reads that make a block, and are listed a row at a time, from left to right.
fn end_of_run(reads: [Read], first: Size) -> Size {
  var end: Size = first + 1
  while end < reads.size and is_right_of(reads[end], reads[end - 1]) { end += 1 }

  per_row = end - first
  for next in first + per_row..reads.size {
    if not is_below(reads[next], reads[next - per_row]) { break }
    if next + 1 == end + per_row { end = next + 1 }
  }

  end
}

fn is_right_of(access: Read, other: Read) -> Bool {
  access.column == other.column + other.width
    and access.row == other.row
    and access.height == other.height
    and moves_with(access, other)
}

fn is_below(access: Read, other: Read) -> Bool {
  access.row == other.row + other.height
    and access.column == other.column
    and access.width == other.width
    and access.height == other.height
    and moves_with(access, other)
}

inline fn moves_with(access: Read, other: Read) -> Bool {
  access.each_step == other.each_step
    and access.each_pass == other.each_pass
    and access.array == other.array
}

// Tracks are only joined for speed, so a long list of them isn't searched.
const tracks_to_look_back = 4

// Adds a track, which takes in any earlier ones that it makes a block with.
fn add_track(edit tracks: List<Track>, track: Track) {
  var whole = track, at = tracks.size
  while at > max(tracks.size - tracks_to_look_back, 0) {
    at -= 1
    if whole.take_in(tracks[at]) {
      _ = tracks.remove(at)
      at = tracks.size
    }
  }

  tracks.push(whole)
}

// Grows over a track that's just above this one or just to its left, and says whether it did.
fn Track.take_in(edit self, earlier: Track) -> Bool {
  if earlier.rows.leads_into(@rows) and earlier.bytes == @bytes and earlier.array == @array {
    @rows = Span { ..earlier.rows, size: earlier.rows.size + @rows.size }
  } else if earlier.bytes.leads_into(@bytes) and earlier.rows == @rows and earlier.array == @array {
    @bytes = Span { ..earlier.bytes, size: earlier.bytes.size + @bytes.size }
  } else {
    return false
  }

  true
}

fn Span.leads_into(self, next: Span) -> Bool {
  @first + @size == next.first and @per_step == next.per_step and @per_pass == next.per_pass
}

// Restates the run of reads from `access` to `last`, or returns none if it ever leaves its array.
fn track_of(access: Read, last: Read, shape: Shape, sweep: Sweep) -> Track? {
  // A move that's never made may be of any size, so it's dropped before it's multiplied.
  step = if sweep.steps > 1 { access.each_step } else { Move {} }
  pass = if sweep.passes > 1 { access.each_pass } else { Move {} }
  rows = Span {
    first: access.row,
    size: try Count.of(last.row + last.height - access.row),
    per_step: step.down,
    per_pass: pass.down,
  }

  columns = Span {
    first: access.column,
    size: try Count.of(last.column + last.width - access.column),
    per_step: step.right,
    per_pass: pass.right,
  }

  if not rows.stays_within(shape.rows, sweep) { return none }
  if not columns.stays_within(shape.columns, sweep) { return none }
  array = access.array.map(placed => {
    Placed { start_word: placed.layout.start_word, pitch_words: placed.layout.pitch_words() }
  })

  Track { array, rows, bytes: columns.scaled(shape.element_bytes) }
}

fn Span.stays_within(self, limit: Count, sweep: Sweep) -> Bool {
  by_steps = @per_step.checked_mul(sweep.steps - 1) else return false
  by_passes = @per_pass.checked_mul(sweep.passes - 1) else return false

  // The passes have the room that the steps leave on each side.
  (back, ahead) = (-@first, limit - @first - @size)
  ahead >= 0
    and back <= by_steps <= ahead
    and back - min(by_steps, 0) <= by_passes <= ahead - max(by_steps, 0)
}

fn Span.scaled(self, factor: Count) -> Span {
  Span {
    first: @first * factor,
    size: @size * factor,
    per_step: @per_step * factor,
    per_pass: @per_pass * factor,
  }
}

fn bytes_read(track: Track, sweep: Sweep) -> Int? {
  var bytes = track.rows.size * track.bytes.size
  for times in [sweep.steps, sweep.passes, sweep.repeats] { bytes = try bytes.checked_mul(times) }
  bytes
}
