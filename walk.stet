// Checks a caller's sweeps, and restates them in rows and bytes for the code that counts stalls.

part proofs/walk

import ./array { Array }
import ./layout { Count, Layout, Shape }
import ./refusal { ReadIndex, Refusal }
import ./sweep { Read, Sweep, bytes_per_step, slides_within, total_bytes }

// A sweep that runs at least one step, and whose reads stay inside their arrays.
pub type Walk {
  pub readonly sweep_index: Size,
  pub readonly tracks: List<Track>,
  pub readonly steps: Count,
  pub readonly passes: Count,
  pub readonly repeats: Count,
}
  claim @tracks.size > 0 and are_in_range(@tracks, @steps, @passes)
  claim @steps * @passes * @repeats <= Int.max_value()

pub fn Walk.total_steps(self) -> Int { @steps * @passes * @repeats }

// The same walk, once its new arrays exist with these layouts.
pub fn Walk.with_layouts(self, layouts: [Layout]) -> Walk {
  proved require are_among(@tracks, layouts.size)

  tracks = @tracks.map(track => {
    Track { ..track, array: track.array else Placed.of(layouts[track.position]), position: 0 }
  })

  Walk { ..self, tracks }
}

// The same walk with just some of its tracks, or none if that leaves it with none.
pub fn Walk.only(self, is_kept: pure fn(Track) -> Bool) -> Walk? {
  tracks = @tracks.filter(is_kept)
  if tracks.is_empty() { none } else { Walk { ..self, tracks } }
}

// The same walk with just every nth step from the one at `first`, run `times` as often. It's none
// if that makes no steps, or a move or a count that's too large.
pub fn Walk.every_nth(self, n: Count, first: Size, times: Int) -> Walk? {
  steps = try Count.of((@steps - first).ceil_div(n))
  repeats = try Count.of(try times.checked_mul(@repeats))
  _ = try (try steps.checked_mul(@passes)).checked_mul(repeats)

  var tracks = List<Track>()
  for track in @tracks {
    invariant are_in_range(tracks, steps, @passes)

    rows = try track.rows.every_nth(n, first, steps, @passes)
    bytes = try track.bytes.every_nth(n, first, steps, @passes)
    tracks.push(Track { ..track, rows, bytes })
  }

  Walk { sweep_index: @sweep_index, tracks, steps, passes: @passes, repeats }
}

fn Span.every_nth(self, n: Count, first: Size, steps: Count, passes: Count) -> Span? {
  claim if result is some(span) { span.is_within(1 << 56, steps, passes) }

  start = try Size.of(try (try first.checked_mul(@per_step)).checked_add(@first))
  sweep = Sweep { reads: [], steps, passes }
  span_of(start, @size, try n.checked_mul(@per_step), @per_pass, 1 << 56, sweep)
}

// How many arrays one request may ask for.
pub const max_arrays = 4

// A new array's place in its request.
pub type Position = Int where 0 <= it < max_arrays

// One read, or several that make a block: the rows that it covers, and the bytes within each. Its
// position is 0 if it reads an existing array.
pub data Track { array: Placed?, position: Position, rows: Span, bytes: Span }

// Two tracks read the same array just when these are equal.
pub inline fn Track.source(self) -> (Placed?, Position) { (@array, @position) }

// Where an existing array lies, which also tells it from the others.
pub data Placed { start_word: Size, pitch_words: Int } where pitch_words >= 1

fn Placed.of(layout: Layout) -> Placed {
  Placed { start_word: layout.start_word, pitch_words: layout.pitch_words() }
}

// A move that stays inside an array.
pub type Distance = Int where -(1 << 56) <= it <= 1 << 56

// A range that slides along one axis of an array.
pub data Span { first: Size, size: Count, per_step: Distance, per_pass: Distance }

pub spec fn Span.is_within(self, limit: Int, steps: Int, passes: Int) -> Bool {
  slides_within(@first, @size, @per_step, @per_pass, limit, steps, passes)
}

// Whether its rows and bytes are numbered by Sizes at every step.
pub spec fn Track.is_in_range(self, steps: Int, passes: Int) -> Bool {
  @rows.is_within(1 << 56, steps, passes) and @bytes.is_within(1 << 56, steps, passes)
}

pub spec fn are_in_range(tracks: [Track], steps: Int, passes: Int) -> Bool {
  every track in tracks { track.is_in_range(steps, passes) }
}

// Whether each track reads an existing array, or one of this many new ones.
pub spec fn are_among(tracks: [Track], new_arrays: Int) -> Bool {
  every track in tracks { track.array is not none or track.position < new_arrays }
}

// Whether these could be the walks of a request with this many sweeps and new arrays.
pub spec fn are_from(walks: [Walk], sweeps: Int, new_arrays: Int) -> Bool {
  every walk in walks {
    walk.sweep_index < sweeps and are_among(walk.tracks, new_arrays)
  }
}

pub proof fn Track.is_in_range_at(self, pass: Int, step: Int) {
  require pass >= 0, step >= 0, @is_in_range(step + 1, pass + 1)
  claim @rows.is_in_range_at(pass, step) and @bytes.is_in_range_at(pass, step)

  is_within_at(
    @rows.first,
    @rows.size,
    @rows.per_step,
    @rows.per_pass,
    1 << 56,
    step + 1,
    pass + 1,
    0,
    pass,
  )
  is_within_at(
    @bytes.first,
    @bytes.size,
    @bytes.per_step,
    @bytes.per_pass,
    1 << 56,
    step + 1,
    pass + 1,
    0,
    pass,
  )
}

pub spec fn Span.is_in_range_at(self, pass: Int, step: Int) -> Bool {
  0 <= @first + pass * @per_pass <= 1 << 56
    and 0 <= @first + pass * @per_pass + step * @per_step <= (1 << 56) - @size
}

pub fn Span.start_at(self, pass: Int, step: Int) -> Int {
  proved require @is_in_range_at(pass, step)

  @first + pass * @per_pass + step * @per_step
}

// Whether a request's reads are all of arrays that exist, stay inside them, and can be counted.
pub spec fn is_valid(sweeps: [Sweep], shapes: [Shape], exists: fn(Array) -> Bool) -> Bool {
  total_bytes(sweeps, shapes) <= Int.max_value() and every sweep in sweeps {
    every access in sweep.reads {
      is_known(access, shapes, exists) and access.stays_inside(shapes, sweep)
    }
  }
}

pub spec fn is_known(access: Read, shapes: [Shape], exists: fn(Array) -> Bool) -> Bool {
  if access.array is some(array) { exists(array) } else { 0 <= access.position < shapes.size }
}

// Whether a refusal says something true of a request's sweeps.
pub spec fn is_reason(
  reason: Refusal,
  sweeps: [Sweep],
  shapes: [Shape],
  exists: fn(Array) -> Bool,
) -> Bool {
  match reason {
    :no_room | :too_many_arrays | :cannot_align => false
    :unknown_array => any sweep in sweeps {
      any access in sweep.reads { not is_known(access, shapes, exists) }
    }
    :out_of_bounds(at) => at.sweep < sweeps.size
      and at.read < sweeps[at.sweep].reads.size
      and not sweeps[at.sweep].reads[at.read].stays_inside(shapes, sweeps[at.sweep])
    :too_many_reads => total_bytes(sweeps, shapes) > Int.max_value()
  }
}

// Restates the sweeps of some new arrays, none of which may be larger than the memory. The bytes
// that they read in all have to fit an Int, and then so does any count of their words, banks or
// stalls.
pub fn check(sweeps: [Sweep], shapes: [Shape], exists: fn(Array) -> Bool) -> List<Walk>
    fails Refusal {
  proved require shapes.size <= max_arrays, every shape in shapes { shape.has_addresses() }
  claim succeeds == is_valid(sweeps, shapes, exists)
  claim if succeeds { are_from(result, sweeps.size, shapes.size) }
  claim if fails Refusal(reason) { is_reason(reason, sweeps, shapes, exists) }

  // A run of reads is refused just when one of them would be, but it can't say which came first.
  restate(sweeps, shapes, exists, by_runs: true) catch _ {
    restate(sweeps, shapes, exists, by_runs: false)
  }
}

fn restate(sweeps: [Sweep], shapes: [Shape], exists: fn(Array) -> Bool, by_runs: Bool) -> List<Walk>
    fails Refusal {
  proved require shapes.size <= max_arrays, every shape in shapes { shape.has_addresses() }
  claim if succeeds { is_valid(sweeps, shapes, exists) }
  claim if succeeds { are_from(result, sweeps.size, shapes.size) }
  claim if fails Refusal(reason) { by_runs or is_reason(reason, sweeps, shapes, exists) }

  var walks = List<Walk>(), all_bytes = 0
  for sweep_index, sweep in sweeps {
    invariant all_bytes == total_bytes(sweeps[..sweep_index], shapes)

    // Every read so far is good, even those that were only checked as part of a run.
    invariant every done in sweeps[..sweep_index] {
      every access in done.reads {
        is_known(access, shapes, exists) and access.stays_inside(shapes, done)
      }
    }

    spec earlier_bytes = all_bytes
    proof sweep_adds_bytes(sweeps, sweep_index, shapes)
    var tracks = List<Track>(), next: Size = 0
    while next < sweep.reads.size {
      invariant all_bytes
        == earlier_bytes + bytes_per_step(sweep.reads[..next], shapes) * sweep.total_steps()
      invariant every access in sweep.reads[..next] {
        is_known(access, shapes, exists) and access.stays_inside(shapes, sweep)
      }

      invariant are_in_range(tracks, sweep.steps, sweep.passes) and are_among(tracks, shapes.size)
      invariant tracks.is_empty() or 1 <= sweep.total_steps() <= Int.max_value()
      decreases sweep.reads.size - next

      first = next
      next = if by_runs { end_of_run(sweep.reads, first) } else { first + 1 }
      prove is_run(sweep.reads[first..next])
      proof run_adds_bytes(sweep, first, next, shapes)

      access = sweep.reads[first]
      shape = match access.array {
        some(array) => if exists(array) { array.layout.shape } else { fail :unknown_array }
        none => shapes.get(access.position) else fail :unknown_array
      }

      if sweep.steps == 0 or sweep.passes == 0 or sweep.repeats == 0 { continue }

      track = track_of(access, sweep.reads[next - 1], shape, sweep)
        else fail :out_of_bounds(ReadIndex { sweep: sweep_index, read: first })

      bytes = bytes_read(track, sweep) else fail :too_many_reads
      all_bytes = all_bytes.checked_add(bytes) else fail :too_many_reads
      add_track(edit tracks, track, proof_only(sweep))
    }

    if tracks.is_empty() { continue }
    walks.push(Walk {
      sweep_index,
      tracks,
      steps: sweep.steps,
      passes: sweep.passes,
      repeats: sweep.repeats,
    })
  }

  walks
}

// A run is reads that make a block, and are listed a row at a time, from left to right.
fn end_of_run(reads: [Read], first: Size) -> Size {
  require first < reads.size
  claim first < result <= reads.size and is_run(reads[first..result])

  var end: Size = first + 1
  while end < reads.size and is_right_of(reads[end], reads[end - 1]) { end += 1 }

  proof row_is_run(reads, first, end)
  per_row = end - first
  for next in first + per_row..reads.size {
    // The rows up to `end` are a run, and the reads since then copy the start of its last row.
    invariant first + per_row <= end <= next < end + per_row
    invariant is_run(reads[first..end]) and is_row(reads, end - per_row, end)
    invariant reads[end - per_row].column == reads[first].column  // The rows line up.
    invariant every at in end..next { is_below(reads[at], reads[at - per_row]) }

    if not is_below(reads[next], reads[next - per_row]) { break }
    if next + 1 == end + per_row {
      proof row_extends_run(reads, first, end, per_row)
      end = next + 1
    }
  }

  end
}

fn is_right_of(access: Read, other: Read) -> Bool {
  access.column == other.column + other.width
    and access.row == other.row
    and access.height == other.height
    and moves_with(access, other)
}

fn is_below(access: Read, other: Read) -> Bool {
  access.row == other.row + other.height
    and access.column == other.column
    and access.width == other.width
    and access.height == other.height
    and moves_with(access, other)
}

inline fn moves_with(access: Read, other: Read) -> Bool {
  access.each_step == other.each_step
    and access.each_pass == other.each_pass
    and access.array == other.array
    and access.position == other.position
}

// Tracks are only joined for speed, so a long list of them isn't searched.
const tracks_to_look_back = 4

// Adds a track, which takes in any earlier ones that it makes a block with.
fn add_track(edit tracks: List<Track>, track: Track, sweep: ProofOnly<Sweep>) {
  proved require sweep.steps > 0, sweep.passes > 0
  proved require are_in_range(tracks, sweep.steps, sweep.passes),
    track.is_in_range(sweep.steps, sweep.passes)
  claim are_in_range(tracks, sweep.steps, sweep.passes)
  claim every kept in tracks { kept.source() == track.source() or (old tracks).has(kept) }

  var whole = track, at = tracks.size
  while at > max(tracks.size - tracks_to_look_back, 0) {
    invariant are_in_range(tracks, sweep.steps, sweep.passes)
      and whole.is_in_range(sweep.steps, sweep.passes)
    decreases (tracks.size, at)

    at -= 1
    if whole.take_in(tracks[at], sweep) {
      _ = tracks.remove(at)
      at = tracks.size
    }
  }

  tracks.push(whole)
}

// Grows over a track that's just above this one or just to its left, and says whether it did.
fn Track.take_in(edit self, earlier: Track, sweep: ProofOnly<Sweep>) -> Bool {
  proved require sweep.steps > 0, sweep.passes > 0
  proved require @is_in_range(sweep.steps, sweep.passes),
    earlier.is_in_range(sweep.steps, sweep.passes)
  claim @is_in_range(sweep.steps, sweep.passes) and @source() == (old self).source()

  if earlier.rows.leads_into(@rows) and earlier.bytes == @bytes and earlier.source() == @source() {
    @rows = Span { ..earlier.rows, size: earlier.rows.size + @rows.size }
  } else if earlier.bytes.leads_into(@bytes)
      and earlier.rows == @rows
      and earlier.source() == @source() {
    @bytes = Span { ..earlier.bytes, size: earlier.bytes.size + @bytes.size }
  } else {
    return false
  }

  true
}

fn Span.leads_into(self, next: Span) -> Bool {
  @first + @size == next.first and @per_step == next.per_step and @per_pass == next.per_pass
}

// Restates the run of reads from `access` to `last`, or returns none if it ever leaves its array.
fn track_of(access: Read, last: Read, shape: Shape, sweep: Sweep) -> Track? {
  proved require shape.has_addresses(), sweep.steps > 0, sweep.passes > 0
  proved require access.array is not none or 0 <= access.position < max_arrays
  proved require access.row < last.row + last.height, access.column < last.column + last.width
  claim (result is not none) == block_stays_inside(access, last, shape, sweep)
  claim if result is some(track) {
    track.is_in_range(sweep.steps, sweep.passes)
      and (track.array is not none or (access.array is none and track.position == access.position))
      and track.rows.size == last.row + last.height - access.row
      and track.bytes.size == (last.column + last.width - access.column) * shape.element_bytes
  }

  (step, pass) = (access.each_step, access.each_pass)
  height = last.row + last.height - access.row
  width = last.column + last.width - access.column
  rows = try span_of(access.row, height, step.down, pass.down, shape.rows, sweep)
  columns = try span_of(access.column, width, step.right, pass.right, shape.columns, sweep)
  array = access.array.map(placed => Placed.of(placed.layout))
  position = if array is none { access.position } else { 0 }
  Track { array, position, rows, bytes: columns.scaled(shape.element_bytes) }
}

// Returns none unless the range is between 0 and `limit` at every step.
inline fn span_of(
  first: Size,
  size: Int,
  each_step: Int,
  each_pass: Int,
  limit: Count,
  sweep: Sweep,
) -> Span? {
  proved require 1 <= size <= 1 << 57, sweep.steps > 0, sweep.passes > 0
  claim (result is not none)
    == slides_within(first, size, each_step, each_pass, limit, sweep.steps, sweep.passes)
  claim if result is some(span) {
    span.size == size
      and span.first + size <= limit
      and -limit <= span.per_step <= limit
      and -limit <= span.per_pass <= limit
      and span.is_within(limit, sweep.steps, sweep.passes)
  }

  // A move that's never made may be of any size, so it's dropped.
  per_step = if sweep.steps > 1 { each_step } else { 0 }
  per_pass = if sweep.passes > 1 { each_pass } else { 0 }
  proof corners_decide(first, size, each_step, each_pass, limit, sweep.steps, sweep.passes)
  by_steps = try per_step.checked_mul(sweep.steps - 1)
  by_passes = try per_pass.checked_mul(sweep.passes - 1)

  // The passes have the room that the steps leave on each side.
  (back, ahead) = (-first, limit - first - size)
  is_within = ahead >= 0
    and back <= by_steps <= ahead
    and back - min(by_steps, 0) <= by_passes <= ahead - max(by_steps, 0)
  if is_within { Span { first, size, per_step, per_pass } } else { none }
}

inline fn Span.scaled(self, factor: Count) -> Span {
  Span {
    first: @first * factor,
    size: @size * factor,
    per_step: @per_step * factor,
    per_pass: @per_pass * factor,
  }
}

fn bytes_read(track: Track, sweep: Sweep) -> Int? {
  proved require sweep.steps > 0, sweep.passes > 0, sweep.repeats > 0
  spec exact = track.rows.size * track.bytes.size * sweep.total_steps()

  claim if result is some(bytes) {
    bytes == exact and 1 <= sweep.total_steps() <= bytes
  } else {
    exact > Int.max_value()
  }

  per_step = try track.rows.size.checked_mul(track.bytes.size)
  per_pass = try per_step.checked_mul(sweep.steps)
  once = try per_pass.checked_mul(sweep.passes)
  once.checked_mul(sweep.repeats)
}
