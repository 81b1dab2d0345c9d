import random
import ./audit { with_frees }
import ./fixtures { grid, holes_at, small_memory, tile_memory }
import ./samples
import ./scratchpad { Array, NewArray, Read, Scratchpad, Sweep }

fn start_and_padding(array: Array) -> (Int, Int) {
  (array.layout.start_word, array.layout.padding_words)
}

test "the words that are skipped to align an array stay free" {
  var pad = Scratchpad(tile_memory)
  expect pad.allocate(grid(1, 1)).layout.start_word == 0
  expect start_and_padding(pad.allocate(grid(4, 4, 8), alignment: 2)) == (2, 0)
  expect pad.holes() == holes_at([(1, 2), (34, 8192)])
  expect pad.allocate(grid(1, 1)).layout.start_word == 1
}

test "the padding that parts the rows keeps them aligned" {
  (alignment, padding, bytes) = each((2, 2, 8696), (1, 1, 8444))
  var pad = Scratchpad(tile_memory)
  filter = Sweep { reads: [Read.along_rows(0, count: 3)], steps: 64, passes: 62 }
  tile = pad.allocate(grid(64, 64, 2), [filter], 4, alignment)
  expect start_and_padding(tile) == (0, padding)
  expect tile.layout.bytes() == bytes and tile.stalls == 0
}

test "aligning rows takes padding from the allowance, but a single row needs none" {
  var pad = Scratchpad(tile_memory)
  expect pad.allocate(grid(3, 5), max_padding_words: 2, alignment: 4) fails :cannot_align
  expect pad.holes() == holes_at([(0, 8192)])

  padded = pad.allocate(grid(3, 5), max_padding_words: 3, alignment: 4)
  expect start_and_padding(padded) == (0, 3) and padded.layout.bytes() == 84
  expect start_and_padding(pad.allocate(grid(1, 5), alignment: 4)) == (24, 0)
  expect pad.holes() == holes_at([(21, 24), (29, 8192)])
}

const too_long = Sweep { reads: [Read.along_rows(0)], steps: 9 }

test "an array's size is judged first, then its alignment, its sweeps, and the holes" {
  var pad = Scratchpad(tile_memory)
  expect pad.allocate(grid(2000, 5), [too_long], 0, alignment: 4) fails :no_room
  expect pad.allocate(grid(1500, 5), [too_long], 0, alignment: 4) fails :cannot_align

  // Only its padding makes this larger than the memory.
  expect pad.allocate(grid(1500, 5), [too_long], 3, alignment: 4) fails :out_of_bounds(_)
  expect pad.allocate(grid(1500, 5), [], 3, alignment: 4) fails :no_room
}

test "an alignment is from 1 to 4096" {
  expect Alignment.of(each(-1, 0, 4097)) is none
  expect Alignment.of(1) == 1 and Alignment.of(4096) == 4096
}

test "the best start and padding may each be one step short of a whole cycle" {
  var pad = Scratchpad(Memory { words: 1 << 20, banks: 64, word_bytes: 4 })
  first = pad.allocate(grid(1, 63))

  // Each step of 4033 words is one bank on, and only the last bank is idle.
  busy = Read { width: 63 }.in_array(first)
  beside = Sweep { reads: [busy, Read {}], steps: 1 }
  expect pad.allocate(grid(1, 1), [beside], alignment: 4033).layout.start_word == 63 * 4033

  // A pitch of one step is in the next bank, so it takes 64 to come back to the same one.
  slanted = Sweep { reads: [Read { width: 63 }, Read { row: 1, column: 63 }], steps: 1 }
  tile = pad.allocate(grid(2, 64), [slanted], 1 << 56, alignment: 4033)
  expect tile.layout.pitch_words() == 64 * 4033 and tile.stalls == 0
}

test "no alignment overflows in the largest memory" {
  (alignment, banks) = (each(2, 4095, 4096), each(1, 63, 64))
  var pad = Scratchpad(Memory { words: 1 << 56, banks, word_bytes: 1 })
  upright = Sweep { reads: [Read { height: 2 }], steps: 1 }
  expect pad.allocate(grid(1 << 56, 1, 1), [upright], 1 << 56, alignment) fails :no_room

  // Any more padding would make this too large.
  rows = ((1 << 56) - 1) / alignment + 1
  tall = pad.allocate(grid(rows, 1, 1), [upright], 1 << 56, alignment)
  expect tall.layout.byte_address(rows - 1, 0) == (rows - 1) * alignment

  pad = Scratchpad(Memory { words: 2, banks, word_bytes: 1 << 55 })
  expect pad.allocate(grid(2, 1, 1), [upright], 1 << 56, alignment) fails :no_room
  expect pad.allocate(grid(1, 1, 1), [], 1 << 56, alignment).layout.bytes() == 1 << 55
}

test "aligned allocations and frees agree with trying every placement" (seed: u64) {
  set_time_limit(120s)
  var rng = random.new(seed)
  pad = Scratchpad(samples.memory(edit rng, rng.below(200)))
  with_frees(edit rng, pad, requests: 12, free_percent: 25, (edit audit, edit draws) => {
    shape = samples.shape(edit draws, 5)
    sweeps = List.filled_by(draws.below(3), _ => samples.sweep(edit draws, shape, audit.live, 4))
    max_padding_words = draws.below(4 << draws.below(4))
    alignment = draws.between(1, 2 << draws.below(4))
    audit.allocate(NewArray { shape, max_padding_words, alignment }, sweeps)
  })
}

fn first_rows(count: Int, steps: Size, passes: Size = 1) -> Sweep {
  Sweep { reads: List.filled_by(count, at => Read.along_rows(0).in_new(at)), steps, passes }
}

test "arrays that are read together are staggered by their alignment" {
  square = NewArray { shape: grid(8, 8) }
  (new, second) = each((NewArray { ..square, alignment: 2 }, 66), (square, 65))
  var pad = Scratchpad(tile_memory)
  found = pad.allocate_together([new, new], [first_rows(2, steps: 8, passes: 8)])
  expect found.arrays.map(start_and_padding) == [(0, 0), (second, 0)] and found.stalls == 0
}

test "in a list, every size is judged before any alignment, and those before the sweeps" {
  var pad = Scratchpad(tile_memory)
  odd = NewArray { shape: grid(3, 5), alignment: 4 }
  (square, huge) = (NewArray { shape: grid(8, 8) }, NewArray { shape: grid(1, 8193) })
  expect pad.allocate_together([square, odd], [too_long]) fails :cannot_align
  expect pad.allocate_together([huge, odd], [too_long]) fails :no_room
  expect pad.allocate_together([odd, huge], [too_long]) fails :no_room
  expect pad.allocate_together(List.filled(5, odd), [too_long]) fails :too_many_arrays

  // Only its padding makes this larger than the memory.
  tall = NewArray { shape: grid(1500, 5), max_padding_words: 3, alignment: 4 }
  expect pad.allocate_together([square, tall], [too_long]) fails :out_of_bounds(_)
  expect pad.allocate_together([square, tall]) fails :no_room
  expect pad.holes() == holes_at([(0, 8192)])
}

test "a list's alignments don't overflow in the largest memory" {
  alignment = each(2, 4095, 4096)
  var pad = Scratchpad(Memory { words: 1 << 56, banks: 4, word_bytes: 1 })
  small = NewArray { shape: grid(2, 1, 1), max_padding_words: 1 << 56, alignment }
  sweep = first_rows(2, steps: 1, passes: 2)
  huge = NewArray { ..small, shape: grid(1 << 56, 1, 1) }
  expect pad.allocate_together([huge, small], [sweep]) fails :no_room

  // Any more padding would make this too large.
  tall = NewArray { ..small, shape: grid((1 << 56) / alignment - 10, 1, 1) }
  expect pad.allocate_together([tall, small], [sweep]).arrays[0].layout.pitch_words() == alignment
}

test "lists of aligned arrays agree with trying every arrangement" (seed: u64) {
  set_time_limit(120s)
  var rng = random.new(seed)
  pad = Scratchpad(Memory { words: rng.between(8, 44), banks: rng.between(1, 8), word_bytes: 4 })
  with_frees(edit rng, pad, requests: 8, free_percent: 67, (edit audit, edit draws) => {
    shapes = List.filled_by(draws.between(1, 3), _ => samples.tiny_shape(edit draws))
    wanted = shapes.map(shape => {
      alignment = draws.between(1, 6)
      NewArray { shape, max_padding_words: draws.below(alignment * (5 - shapes.size)), alignment }
    })

    audit.allocate_together(wanted, samples.short_sweeps(edit draws, shapes, audit.live))
  })
}

test "an alignment costs stalls if it shares a factor with the banks" {
  (alignment, padding, bytes, stalls) = each((4, 4, 368, 48), (3, 1, 284, 0))
  var pad = Scratchpad(small_memory)
  filter = Sweep { reads: [Read.along_rows(0, count: 3)], steps: 8, passes: 6 }
  tile = pad.allocate(grid(8, 8), [filter], 8, alignment)
  expect start_and_padding(tile) == (0, padding)
  expect tile.layout.bytes() == bytes and tile.stalls == stalls
}
