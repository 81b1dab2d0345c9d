import random { Rng }
import ./audit { Audit, with_frees }
import ./fixtures { beside, grid, holes_at, small_memory }
import ./model
import ./samples

fn four_banks(words: Size) -> Scratchpad { Scratchpad(Memory { words, banks: 4, word_bytes: 4 }) }

test "arrays fill the memory to its last word" {
  var pad = four_banks(10)
  expect pad.allocate(grid(2, 3)).layout.start_word == 0
  expect pad.allocate(grid(1, 5)) fails :no_room
  expect pad.allocate(grid(1, 4)).layout.start_word == 6
  expect pad.holes().is_empty()
}

test "arrays aren't moved to make room" {
  var pad = four_banks(9)
  left = pad.allocate(grid(1, 4))
  middle = pad.allocate(grid(1, 1))
  pad.free(left)
  expect pad.allocate(grid(1, 5)) fails :no_room
  pad.free(middle)
  expect pad.allocate(grid(3, 3)).layout.start_word == 0
}

test "freeing an array twice doesn't free the one that took its place" {
  var pad = four_banks(4)
  first = pad.allocate(grid(1, 4))
  pad.free(first)
  second = pad.allocate(grid(1, 4))
  expect pad.free(first) fails :unknown_array
  expect pad.has(second) and pad.holes().is_empty()
}

test "another scratchpad's array isn't freed" {
  var pad = four_banks(8), other = four_banks(8)
  _ = pad.allocate(grid(1, 4))
  expect pad.free(other.allocate(grid(1, 8))) fails :unknown_array
}

const four_rows = Sweep { reads: [Read.along_rows(0, count: 4)], steps: 4 }

test "the least padding that parts the rows is used, if it's allowed" {
  (allowed, padding, stalls) = each((0, 0, 12), (1, 1, 0), (3, 1, 0), (1 << 56, 1, 0))
  var pad = four_banks(100)
  tile = pad.allocate(grid(4, 4), [four_rows], max_padding_words: allowed)
  expect tile.layout.padding_words == padding and tile.stalls == stalls
}

test "padding is used only if it fits, and the last row needs none" {
  (words, stalls) = each((18, 12), (19, 0))
  var pad = four_banks(words)
  expect pad.allocate(grid(4, 4), [four_rows], max_padding_words: 3).stalls == stalls
}

test "a start is moved out of another array's bank, and the skipped word stays free" {
  var pad = four_banks(9)
  first = pad.allocate(grid(1, 4))
  second = pad.allocate(grid(1, 4), [beside(first)])
  expect second.layout.start_word == 5 and second.stalls == 0
  expect pad.holes() == [Hole { start: 4, end: 5 }]
}

test "a later hole is taken if the first would stall" {
  var pad = four_banks(20)
  first = pad.allocate(grid(1, 4))
  gap = pad.allocate(grid(1, 4))
  _ = pad.allocate(grid(1, 4))
  pad.free(gap)
  expect pad.allocate(grid(1, 4), [beside(first)]).layout.start_word == 13
}

fn stalls_of_one_step(columns: [Size]) -> Int {
  var pad = four_banks(20)
  sweep = Sweep { reads: columns.map(column => Read { column }), steps: 1 }
  pad.allocate(grid(1, 20), [sweep]).stalls
}

test "each further word in a bank costs a cycle, and the same word again costs nothing" {
  expect stalls_of_one_step([0, 0]) == 0
  expect stalls_of_one_step([0, 4]) == 1
  expect stalls_of_one_step([0, 4, 4, 8]) == 2
  expect stalls_of_one_step([0, 4, 1, 5]) == 2
}

test "when two sweeps want different paddings, the one that's repeated more wins" {
  (repeats, padding, stalls) = each((1, 0, 2), (3, 1, 4))
  var pad = Scratchpad(Memory { words: 20, banks: 2, word_bytes: 4 })
  upright = Sweep { reads: [Read.along_rows(0, count: 2)], steps: 2, repeats }
  slanted = Sweep { reads: [Read {}, Read { row: 1, column: 1 }], steps: 1, repeats: 4 }
  tile = pad.allocate(grid(2, 2), [upright, slanted], max_padding_words: 1)
  expect tile.layout.padding_words == padding and tile.stalls == stalls
}

test "a sweep can't read outside an existing array, or one that's been freed" {
  var pad = four_banks(20)
  short = pad.allocate(grid(1, 3))
  expect pad.allocate(grid(1, 4), [beside(short)]) fails :out_of_bounds(ReadIndex {
    sweep: 0,
    read: 1,
  })

  pad.free(short)
  expect pad.allocate(grid(1, 4), [beside(short)]) fails :unknown_array
  expect pad.holes() == [Hole { start: 0, end: 20 }]
}

test "a request for one array has only position 0" {
  var pad = four_banks(20)
  sweep = Sweep { reads: [Read {}.in_new(1)], steps: each(0, 1) }
  expect pad.allocate(grid(1, 4), [sweep]) fails :unknown_array
}

test "a read that has an existing array reads it, whatever its position" {
  var pad = four_banks(20)
  first = pad.allocate(grid(1, 4))
  reads = [Read { array: first, position: each(-1, 1, 9) }, Read {}.in_array(first)]
  expect pad.allocate(grid(1, 4), [Sweep { reads, steps: 1 }]).stalls == 0
}

test "sweeps far too long to step through are counted exactly" {
  side = 1 << 27
  var pad = four_banks(side * side)
  stencil = Sweep { reads: [Read.along_rows(0, count: 3)], steps: side, passes: side - 2 }
  image = pad.allocate(grid(side, side), [stencil], max_padding_words: 3)
  expect image.stalls == 2 * side * (side - 2) and image.layout.bytes() == 1 << 56
}

test "allocating and freeing agree with trying every placement" (seed: u64, label: Int) {
  var rng = random.new(seed)
  pad = Scratchpad(samples.memory(edit rng, rng.below(160)), label)
  with_frees(edit rng, pad, requests: 16, free_percent: 25, (edit audit, edit draws) => {
    shape = samples.shape(edit draws, 7)
    sweeps = List.filled_by(draws.below(3), _ => samples.sweep(edit draws, shape, audit.live, 4))
    audit.allocate(NewArray { shape, max_padding_words: draws.below(10) }, sweeps)
  })
}

data Request { shape: Shape, sweeps: List<Sweep>, forecast: Forecast }

// The proofs about stalls rest on `is_exact`, and only a claim can evaluate that.
fn short_request(seed: u64) -> Request {
  tested claim succeeds and is_exact(result.forecast, result.shape, result.sweeps)

  var rng = random.new(seed)
  var pad = Scratchpad(samples.memory(edit rng, 1 << 12))
  other = pad.allocate(samples.shape(edit rng, 8))
  shape = samples.shape(edit rng, 6)
  sweeps = [
    samples.sweep(edit rng, shape, [other], 2),
    samples.straight_pair(edit rng, shape, [other], 3, 2),
  ]
  row_words = (shape.columns * shape.element_bytes).ceil_div(pad.memory.word_bytes)
  Request {
    shape,
    sweeps,
    forecast: pad.forecast(shape, row_words, sweeps, 32 / pad.memory.banks + rng.below(2)),
  }
}

test "every count in a forecast is the one that the claims call stepping" (seed: u64) {
  expect short_request(seed).sweeps.size == 2
}

// Leaves many holes. The first is too small for the shape, and most have room for it at only some
// starts and paddings.
fn fragment(edit pad: Scratchpad, edit rng: Rng, shape: Shape) -> List<Array> {
  Memory { banks, word_bytes, .. } = pad.memory
  least = shape.rows * (shape.columns * shape.element_bytes).ceil_div(word_bytes)
  var kept = List<Array>(), gaps = List<Array>()
  for index in 0..8 {
    spare = if index == 0 { -1 } else { rng.below(1 + ((shape.rows * banks) >> rng.below(5))) }
    gaps.push(pad.allocate(Shape { rows: 1, columns: least + spare, element_bytes: word_bytes }))
    kept.push(pad.allocate(samples.shape(edit rng, 8)))
  }

  if pad.holes() is [rest] {
    columns = rest.end - rest.start
    kept.push(pad.allocate(Shape { rows: 1, columns, element_bytes: word_bytes }))
  }

  for gap in gaps { pad.free(gap) }
  kept
}

test "many banks, holes and paddings agree with trying every placement" (seed: u64) {
  set_time_limit(120s)
  var rng = random.new(seed)
  banks = rng.choice([16, 32, 32, 48, 64, 64]) else panic("there are six")
  memory = Memory { words: 1 << 13, banks, word_bytes: 1 << rng.below(7) }
  var pad = Scratchpad(memory)

  // Rows of many words need a large padding to keep out of each other's banks.
  element_bytes = 1 + rng.below(2 * memory.word_bytes)
  shape = Shape { rows: rng.between(2, 4), columns: rng.between(1, 30), element_bytes }
  live = fragment(edit pad, edit rng, shape)
  sweeps = List.filled_by(rng.between(1, 3), _ => {
    if rng.below(4) == 0 {
      samples.sweep(edit rng, shape, live[..8], 2)
    } else {
      Sweep { ..samples.straight_pair(edit rng, shape, live[..8], 5, 2), repeats: 1 }
    }
  })

  var audit = Audit { pad, live }
  audit.allocate(NewArray { shape, max_padding_words: rng.below(banks + 10) }, sweeps)
  expect audit.live.size == live.size + 1
}

test "the best padding may be one short of a whole rotation" {
  var pad = Scratchpad(Memory { words: 1 << 14, banks: 64, word_bytes: 4 })
  two_half_rows = Sweep { reads: [Read { height: 2, width: 32 }], steps: 1 }
  tile = pad.allocate(grid(2, 33), [two_half_rows], max_padding_words: 1000)
  expect tile.layout.padding_words == 63 and tile.stalls == 0
}

test "words and elements that are both up to 2^40 times as large give the same placement" (
  seed: u64,
) {
  var rng = random.new(seed)
  memory = samples.memory(edit rng, 1 << 13)
  shape = samples.shape(edit rng, 24)
  sweeps = [samples.sweep(edit rng, shape, [], 12)]

  var pad = Scratchpad(memory)
  small = pad.allocate(shape, sweeps, max_padding_words: 64)

  // A memory has at most 2^56 bytes, so words of over 8 bytes can't grow as much.
  scale = min(1 << 40, (1 << 43) / memory.word_bytes)
  pad = Scratchpad(Memory { ..memory, word_bytes: memory.word_bytes * scale })
  large = pad.allocate(Shape { ..shape, element_bytes: shape.element_bytes * scale }, sweeps, 64)
  expect large.stalls == small.stalls and large.layout.bytes() == small.layout.bytes() * scale
}

test "nothing overflows in the largest memory" {
  rows = each(1, 2, 1 << 28, 1 << 55)
  columns = (1 << 55) / rows
  banks = each(1, 63, 64)
  var pad = Scratchpad(Memory { words: 1 << 56, banks, word_bytes: 1 })
  there = Read { each_step: Move { down: rows - 1 }, each_pass: Move { right: columns - 1 } }
  back = Read {
    row: rows - 1,
    column: columns - 1,
    each_step: Move { down: 1 - rows, right: 1 - columns },
  }

  whole = Sweep { reads: [Read { height: rows, width: columns }, there, back], steps: 2, passes: 2 }

  array = pad.allocate(Shape { rows, columns, element_bytes: 1 }, [whole], 1 << 56)
  expect array.stalls == 4 * ((1 << 55) - banks)
  expect array.layout.byte_address(rows - 1, columns - 1) == (1 << 55) - 1
}

test "each refusal says why, and names the read that's at fault" {
  expect "{Refusal.no_room}" == "the holes have no room for the request"
  expect "{Refusal.unknown_array}"
    == "the array has been freed, is another scratchpad's, or isn't in the request"
  expect "{Refusal.too_many_reads}"
    == "the sweeps read 2^63 bytes or more, which is too many to count"

  expect "{Refusal.too_many_arrays}" == "a request may ask for at most 4 arrays"
  expect "{Refusal.cannot_align}" == "no allowed padding aligns the array's rows"

  reason = Refusal.out_of_bounds(ReadIndex { sweep: 1, read: 2 })
  expect "{reason}" == "read 2 of sweep 1 goes outside its array"
}

test "reads of single elements, with one of them changed, stall as stepping says" (seed: u64) {
  var rng = random.new(seed)
  memory = samples.memory(edit rng, 1 << 14)
  var pad = Scratchpad(memory)
  shape = samples.shape(edit rng, 12)
  other = pad.allocate(shape)
  var sweep = samples.by_elements(edit rng, samples.sweep(edit rng, shape, [other], 5))

  edit odd = sweep.reads[rng.below(sweep.reads.size)]
  match rng.below(5) {
    0 => odd.array = other
    1 => odd.each_step = Move {}
    2 => odd.each_pass = Move {}
    else => {}
  }

  array = pad.allocate(shape, [sweep], rng.below(10))
  expect array.stalls == model.stalls([sweep], [array.layout], memory)
}

test "aligned arrays among many banks and holes agree with trying every placement" (seed: u64) {
  set_time_limit(120s)
  var rng = random.new(seed)
  memory = samples.memory(edit rng, 1 << 13)
  var pad = Scratchpad(memory)
  shape = Shape {
    rows: rng.between(1, 3),
    columns: rng.between(2, 9),
    element_bytes: memory.word_bytes,
  }

  live = fragment(edit pad, edit rng, shape)
  sweeps = List.filled_by(rng.between(1, 3), _ => samples.sweep(edit rng, shape, live[..8], 2))
  (allowed, alignment) = (rng.below(2 * memory.banks + 10), rng.between(2, 2 << rng.below(6)))
  var audit = Audit { pad, live }
  audit.allocate(NewArray { shape, max_padding_words: allowed, alignment }, sweeps)
}

test "clashes within an existing array count for the request that reads it, and not for the next" {
  var pad = Scratchpad(small_memory)
  first = pad.allocate(grid(8, 8))
  sweep = Sweep { reads: [Read.along_rows(0, count: 3).in_array(first)], steps: 8, passes: 6 }
  second = pad.allocate(grid(4, 4), [sweep], max_padding_words: 3)
  expect second.layout.start_word == 64 and second.layout.padding_words == 0 and second.stalls == 96

  third = pad.allocate(grid(4, 4), max_padding_words: 3)
  expect third.layout.start_word == 80 and third.stalls == 0
}

test "a sweep that never runs can't be out of bounds, but its arrays have to be allocated" {
  var pad = Scratchpad(small_memory)
  first = pad.allocate(grid(8, 8))
  reads = [Read.along_rows(99), Read.along_rows(99).in_array(first)]
  sweep = Sweep { reads, steps: 8, repeats: 0 }
  second = pad.allocate(grid(4, 4), [sweep])
  expect second.layout.start_word == 64 and second.stalls == 0

  pad.free(first)
  expect pad.allocate(grid(4, 4), [sweep]) fails :unknown_array
  expect pad.holes() == holes_at([(0, 64), (80, 1024)])
}

test "the first bad read is the one that's reported, for one array or a list" {
  var pad = Scratchpad(small_memory)
  freed = pad.allocate(grid(8, 8))
  pad.free(freed)
  (outside, stale) = (Read.along_rows(8), Read.along_rows(0).in_array(freed))
  (reads, expected) = each(
    ([outside, stale], Refusal.out_of_bounds(ReadIndex { sweep: 0, read: 0 })),
    ([stale, outside], Refusal.unknown_array),
  )

  sweep = Sweep { reads, steps: 8 }
  expect pad.allocate(grid(8, 8), [sweep]) fails reason and reason == expected

  pair = List.filled(2, NewArray { shape: grid(8, 8) })
  expect pad.allocate_together(pair, [sweep]) fails reason and reason == expected
}

test "elements that straddle words are read beside one that moves backward, in six banks" {
  var pad = Scratchpad(Memory { ..small_memory, banks: 6 })
  pixels = grid(4, 10, 3)
  first = pad.allocate(pixels)
  backward = Read { column: 9, each_step: Move { right: -1 }, each_pass: Move { down: 1 } }
  reads = [Read.along_rows(0, count: 2), backward.in_array(first)]
  second = pad.allocate(pixels, [Sweep { reads, steps: 10, passes: 3 }], max_padding_words: 2)
  expect second.layout.start_word == 32 and second.layout.padding_words == 0 and second.stalls == 12
  expect second.layout.byte_address(3, 9) == 251
}
