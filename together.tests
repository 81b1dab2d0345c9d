import random
import ./audit { with_frees }
import ./fixtures { grid, holes_at, small_memory, tile_memory }
import ./model
import ./samples
import ./scratchpad { Allocation, Memory, NewArray, Read, ReadIndex, Scratchpad, Sweep }

fn rows_of(position: Int, count: Int = 1) -> Read { Read.along_rows(0, count).in_new(position) }

fn starts(found: Allocation) -> List<Size> { found.arrays.map(array => array.layout.start_word) }

fn paddings(found: Allocation) -> List<Size> {
  found.arrays.map(array => array.layout.padding_words)
}

const padded_tile = NewArray { shape: grid(64, 64, 2), max_padding_words: 3 }

const tile_stage = Sweep {
  reads: [rows_of(0), rows_of(1, 3), rows_of(2, 3)],
  steps: 64,
  passes: 62,
}

fn with_three_tiles() -> (Scratchpad, Allocation) {
  var pad = Scratchpad(tile_memory, label: 5)
  found = pad.allocate_together(List.filled(3, padded_tile), [tile_stage])
  (pad, found)
}

test "an array that's read one row at a time is padded to keep step with the others" {
  (pad, found) = with_three_tiles()
  expect starts(found) == [0, 2113, 4228] and paddings(found) == [1, 1, 1]
  expect found.stalls == 0 and found.sweep_stalls == [0]
  expect pad.holes() == holes_at([(2111, 2113), (4224, 4228), (6339, 8192)])
}

test "an empty list counts sweeps over existing arrays, which can be freed one by one" {
  var (pad, found) = with_three_tiles()
  [a, b, c] = found.arrays else panic("there are three")
  reads = tile_stage.reads.map(access => access.in_array(found.arrays[access.position]))
  shifted = [Read.along_rows(1).in_array(a), Read.along_rows(0).in_array(b)]
  sweeps = [Sweep { ..tile_stage, reads }, Sweep { reads: shifted, steps: 64, passes: 63 }]
  expect pad.allocate_together([], sweeps)
    == Allocation { arrays: [], sweep_stalls: [0, 4032], stalls: 4032 }
  expect pad.holes() == holes_at([(2111, 2113), (4224, 4228), (6339, 8192)])

  pad.free(b)
  expect pad.holes() == holes_at([(2111, 4228), (6339, 8192)])
  expect pad.has(a) and not pad.has(b) and pad.has(c)
}

test "the arrays are under their scratchpad's label" {
  (_, found) = with_three_tiles()
  var other_pad = Scratchpad(tile_memory, label: 6)
  _ = other_pad.allocate_together(List.filled(3, padded_tile), [tile_stage])
  for array in found.arrays {
    sweep = Sweep { reads: [Read {}.in_array(array)], steps: 1 }
    expect other_pad.allocate_together([], [sweep]) fails :unknown_array
    expect other_pad.free(array) fails :unknown_array
  }
}

test "each sweep's stalls are told, and each array has their total" {
  var pad = Scratchpad(Memory { words: 256, banks: 4, word_bytes: 4 })
  first = pad.allocate(grid(8, 8))
  sweeps = [
    Sweep { reads: [rows_of(0).in_array(first), rows_of(0), rows_of(1, 2)], steps: 8, passes: 7 },
    Sweep { reads: [Read.down_columns(0), rows_of(1)], steps: 8, passes: 8, repeats: 3 },
  ]

  found = pad.allocate_together(
    [NewArray { shape: grid(8, 8) }, NewArray { shape: grid(8, 8), max_padding_words: 1 }],
    sweeps,
  )
  expect starts(found) == [65, 129] and paddings(found) == [0, 1]
  expect found.sweep_stalls == [48, 48] and found.stalls == 96
  expect found.arrays.all(array => array.stalls == 96)
}

fn lines(sizes: [Int]) -> List<NewArray> { sizes.map(words => NewArray { shape: grid(1, words) }) }

test "arrays are refused only if no arrangement fits, and an empty list fits a full memory" {
  var pad = Scratchpad(Memory { words: 20, banks: 4, word_bytes: 4 })
  pad.free(pad.allocate_together(lines([10, 4])).arrays[0])
  expect pad.allocate_together(lines([7, 4, 4])) fails :no_room
  expect pad.holes() == holes_at([(0, 10), (14, 20)])

  expect starts(pad.allocate_together(lines([6, 5, 5]))) == [14, 0, 5]
  expect pad.holes().is_empty()
  expect pad.allocate_together([]) == Allocation { arrays: [], sweep_stalls: [], stalls: 0 }
}

// In two banks, these stall unless the arrays start in different ones and just one is padded.
const pad_either = [
  Sweep { reads: [Read {}, Read {}.in_new(1)], steps: 1 },
  Sweep { reads: [Read { row: 1 }, Read { row: 1, column: 1 }.in_new(1)], steps: 1 },
]

test "the lowest starts break a tie, and then the least padding for the first array" {
  squares = List.filled(2, NewArray { shape: grid(2, 2), max_padding_words: 1 })
  var pad = Scratchpad(Memory { words: 11, banks: 2, word_bytes: 4 }), split = copy pad

  // These have each array stall by itself unless it's padded, so that its padding is tried first.
  upright = List.filled_by(each(0, 2), at => Sweep { reads: [rows_of(at, 2)], steps: 1 })
  in_one_hole = pad.allocate_together(squares, upright + pad_either)
  expect starts(in_one_hole) == [0, 5] and paddings(in_one_hole) == [0, 1]

  split.free(split.allocate_together(lines([5, 2])).arrays[0])
  in_two = split.allocate_together(squares, upright + pad_either)
  expect starts(in_two) == [0, 7] and paddings(in_two) == [1, 0]
}

const plane_memory = Memory { words: 600_000, banks: 32, word_bytes: 16 }

// The limit on a test's steps checks that these three are quick.
test "three planes are staggered by a word" {
  var pad = Scratchpad(plane_memory)
  sweep = Sweep { reads: List.filled_by(3, at => rows_of(at)), steps: 1920, passes: 1080 }
  found = pad.allocate_together(List.filled(3, NewArray { shape: grid(1080, 1920, 1) }), [sweep])
  expect starts(found) == [0, 129_601, 259_202] and found.stalls == 0
}

test "nine rows of four planes keep every bank busy" {
  var pad = Scratchpad(plane_memory)
  sweep = Sweep { reads: List.filled_by(4, at => rows_of(at, 9)), steps: 1920, passes: 1072 }
  plane = NewArray { shape: grid(1080, 1920, 1), max_padding_words: each(3, 1 << 56) }
  found = pad.allocate_together(List.filled(4, plane), [sweep])
  expect starts(found) == [0, 130_679, 261_359, 392_056] and paddings(found) == [1, 1, 1, 1]
  expect found.stalls == 8_232_960
}

test "nine rows of four aligned planes keep busy every bank that they can reach" {
  var pad = Scratchpad(plane_memory)
  sweep = Sweep { reads: List.filled_by(4, at => rows_of(at, 9)), steps: 1920, passes: 1072 }
  alignment = each(2, 4)
  plane = NewArray { shape: grid(1080, 1920, 1), max_padding_words: 1 << 56, alignment }
  found = pad.allocate_together(List.filled(4, plane), [sweep])
  expect found.stalls == (36 - 32 / alignment) * 1920 * 1072
}

test "arrays that aren't read beside others add little to the search" {
  var pad = Scratchpad(Memory { ..plane_memory, words: 700_000 })
  plane = NewArray { shape: grid(1080, 1920, 1), max_padding_words: 3 }
  reads = [rows_of(2, 9), rows_of(3, 9), rows_of(0, 3).in_array(pad.allocate(plane.shape))]
  sweep = Sweep { reads, steps: 1920, passes: 1072 }
  var other_pad = copy pad
  pair = Sweep { ..sweep, reads: [rows_of(0, 9), rows_of(1, 9), reads[2]] }
  found = pad.allocate_together(List.filled(4, plane), [sweep])
  expect found.stalls == other_pad.allocate_together([plane, plane], [pair]).stalls
  expect paddings(found)[..2] == [0, 0]
}

const large_and_small = [NewArray { shape: grid(8, 8) }, NewArray { shape: grid(4, 4) }]
const too_long = Sweep { reads: [rows_of(0), rows_of(1)], steps: 8 }

test "a refused request says why, and places nothing" {
  var pad = Scratchpad(small_memory)
  expect pad.allocate_together(large_and_small, [too_long]) fails :out_of_bounds(ReadIndex {
    sweep: 0,
    read: 1,
  })

  unlisted = Sweep { reads: [rows_of(2)], steps: 0 }
  expect pad.allocate_together(large_and_small, [unlisted]) fails :unknown_array
  expect pad.allocate_together(List.filled(5, NewArray {
    shape: grid(4, 4),
  })) fails :too_many_arrays

  expect pad.allocate(grid(1, 1025)) fails :no_room

  second_of_one = Sweep { reads: [rows_of(1)], steps: 1 }
  expect pad.allocate_together(
    [NewArray { shape: grid(4, 4) }],
    [second_of_one],
  ) fails :unknown_array
  expect pad.holes() == holes_at([(0, 1024)])
}

test "the count is judged first, then each size, then the sweeps, and then the holes" {
  var pad = Scratchpad(small_memory)
  (huge, half) = (NewArray { shape: grid(1, 1025) }, NewArray { shape: grid(100, 6) })
  expect pad.allocate_together(List.filled(5, huge), [too_long]) fails :too_many_arrays
  expect pad.allocate_together([half, half, huge], [too_long]) fails :no_room
  expect pad.allocate_together([half, half], [too_long]) fails :out_of_bounds(_)
  expect pad.allocate_together([half, half]) fails :no_room
}

test "the reads of all the arrays count toward the limit, and are exact up to it" {
  var pad = Scratchpad(Memory { words: 4, banks: each(1, 64), word_bytes: 1 })
  bytes = List.filled(2, NewArray { shape: grid(1, 1, 1) })
  reads = [Read {}, Read {}.in_new(1)]
  most = Sweep { reads, steps: (1 << 31) - 1, passes: (1 << 31) + 1 }
  expect pad.allocate_together(bytes, [most, Sweep { reads, steps: 1 }]) fails :too_many_reads

  found = pad.allocate_together(bytes, [most])
  expect found.stalls == if pad.memory.banks == 1 { (1 << 62) - 1 } else { 0 }
}

test "four arrays fill the largest memory" {
  var pad = Scratchpad(Memory { words: 1 << 56, banks: 4, word_bytes: 1 })
  quarter = NewArray { shape: grid(1 << 27, 1 << 27, 1), max_padding_words: 1 << 56 }
  sweep = Sweep { reads: List.filled_by(4, at => rows_of(at)), steps: 1 << 27, passes: 1 << 27 }
  found = pad.allocate_together(List.filled(4, quarter), [sweep])
  expect starts(found) == [0, 1 << 54, 2 << 54, 3 << 54] and found.stalls == 3 << 54
}

test "a list of one is placed as a single array is" {
  var pad = Scratchpad(tile_memory), other_pad = Scratchpad(tile_memory)
  tile = NewArray { shape: grid(64, 64, 2), max_padding_words: 4 }
  filter = Sweep { reads: [Read.along_rows(0, count: 3)], steps: 64, passes: 62 }
  found = pad.allocate_together([tile], [filter])
  expect starts(found) == [0] and paddings(found) == [1] and found.stalls == 0
  expect found.arrays == [other_pad.allocate(tile.shape, [filter], 4)]
}

test "a sweep that reads nothing keeps its place in the answer" {
  var pad = Scratchpad(small_memory)
  clash = Sweep { reads: [Read {}, Read { row: 1 }], steps: 3 }
  sweeps = [Sweep { ..clash, steps: 0 }, clash, Sweep { reads: [], steps: 1 }, clash]
  expect pad.allocate_together(large_and_small, sweeps).sweep_stalls == [0, 3, 0, 3]
}

test "requests and frees agree with trying every arrangement" (seed: u64) {
  set_time_limit(120s)
  var rng = random.new(seed)
  pad = Scratchpad(Memory { words: rng.between(8, 26), banks: rng.between(1, 6), word_bytes: 4 })
  with_frees(edit rng, pad, requests: 8, free_percent: 50, (edit audit, edit draws) => {
    count = draws.between(Int(audit.live.is_empty()), 3)
    shapes = List.filled_by(count, _ => samples.tiny_shape(edit draws))
    wanted = shapes.map(shape => {
      NewArray { shape, max_padding_words: draws.below(12 / count / count + 1) }
    })

    audit.allocate_together(wanted, samples.short_sweeps(edit draws, shapes, audit.live))
  })
}

test "each sweep's stalls are those from stepping, in any memory" (seed: u64) {
  var rng = random.new(seed)
  memory = samples.memory(edit rng, 1 << 14)
  var pad = Scratchpad(memory)
  other = pad.allocate(samples.shape(edit rng, 12))
  shapes = List.filled_by(rng.below(3), _ => samples.shape(edit rng, 12))
  sweeps = List.filled_by(3, _ => samples.shared_sweep(edit rng, shapes, [other], 6))
  found =
    pad.allocate_together(shapes.map(shape => NewArray { shape, max_padding_words: 1 }), sweeps)
  layouts = found.arrays.map(array => array.layout)
  expect found.sweep_stalls == sweeps.map(sweep => model.stalls([sweep], layouts, memory))
}

const strip = NewArray { shape: grid(10, 32, 1), max_padding_words: 3 }

fn window_of(position: Int) -> Read { Read { ..rows_of(position, 3), width: 3 } }

test "windows of three arrays are all padded, or just one is if the memory is tight" {
  sweep = Sweep { reads: List.filled_by(3, window_of), steps: 30, passes: 8 }
  var roomy = Scratchpad(small_memory), tight = Scratchpad(Memory { ..small_memory, words: 250 })
  padded = roomy.allocate_together(List.filled(3, strip), [sweep])
  expect starts(padded) == [0, 90, 181] and paddings(padded) == [1, 1, 1] and padded.stalls == 1248

  packed = tight.allocate_together(List.filled(3, strip), [sweep])
  expect starts(packed) == [0, 80, 170] and paddings(packed) == [0, 1, 0] and packed.stalls == 1952
  expect tight.holes() == holes_at([(169, 170)])
}

test "a table is read at every step beside windows of two arrays, in twelve banks" {
  var pad = Scratchpad(Memory { ..small_memory, banks: 12 })
  reads = [Read { height: 3, width: 3 }, window_of(1), window_of(2)]
  wanted = [NewArray { shape: grid(3, 3, 2), max_padding_words: 3 }, strip, strip]
  found = pad.allocate_together(wanted, [Sweep { reads, steps: 30, passes: 8 }])
  expect starts(found) == [0, 6, 88] and paddings(found) == [0, 0, 0] and found.stalls == 1056
}
