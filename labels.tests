import random
import ./fixtures { beside, grid, small_memory, tile_memory }
import ./samples
import ./scratchpad { Array, Hole, Memory, Read, Scratchpad, Shape, Sweep }

const square = grid(4, 4)

test "a label is any whole number, and is kept" {
  label = each(Int.min_value(), -1, 0, 1, Int.max_value())
  var pad = Scratchpad(small_memory, label)
  pad.free(pad.allocate(square))
  expect pad.label == label
}

test "without a label, it's 0" { expect Scratchpad(small_memory).label == 0 }

test "README.md's example is laid out the same under a label" {
  var pad = Scratchpad(tile_memory, label: 7)
  tile = grid(64, 64, 2)
  filter = Sweep { reads: [Read.along_rows(0, count: 3)], steps: 64, passes: 62 }
  raw = pad.allocate(tile, [filter], max_padding_words: 4)
  expect raw.layout.padding_words == 1 and raw.stalls == 0

  both = Sweep { reads: [Read.along_rows(0), Read.along_rows(7).in_array(raw)], steps: 64 }
  expect pad.allocate(tile, [both]).layout.byte_address(0, 1) == 8450
}

// A new scratchpad, and its first array. Only the label tells it from any other that this returns.
fn with_square(label: Int) -> (Scratchpad, Array) {
  var pad = Scratchpad(small_memory, label)
  array = pad.allocate(square)
  (pad, array)
}

test "an array isn't taken for its lookalike under another label" {
  (x, a) = with_square(1)
  var (y, b) = with_square(2)
  expect a.layout.start_word == 0 and a.layout == b.layout and a.stalls == b.stalls
  expect y.free(a) fails :unknown_array
  expect not y.has(a) and not x.has(b) and a != b
  expect y.has(b) and y.holes() == [Hole { start: 16, end: 1024 }]
  expect y.allocate(square).layout.start_word == 16
}

test "a sweep can't name another label's array, even if it has no steps" {
  (_, a) = with_square(1)
  var (y, b) = with_square(2)
  expect y.allocate(square, [beside(a, each(4, 0))]) fails :unknown_array
  expect y.holes() == [Hole { start: 16, end: 1024 }]

  next = y.allocate(square, [beside(b)])
  expect next.layout.start_word == 17 and next.stalls == 0
}

test "another label's array isn't joined into a block with its lookalike" {
  (_, a) = with_square(1)
  var (y, b) = with_square(2)
  reads = [Read.along_rows(0).in_array(b), Read.along_rows(1).in_array(a)]
  expect y.allocate(square, [Sweep { reads, steps: 4 }]) fails :unknown_array
}

test "a copy keeps its label and its arrays" {
  (_, a) = with_square(1)
  (y, b) = with_square(2)
  var spare = copy y
  expect spare.label == 2 and spare.has(b)
  expect spare.free(a) fails :unknown_array

  spare.free(b)
  expect spare.holes() == [Hole { start: 0, end: 1024 }] and y.has(b)
}

test "a scratchpad with no label and one with a label refuse each other's arrays" {
  var (x, a) = with_square(1)
  var plain = Scratchpad(small_memory)
  c = plain.allocate(square)
  expect plain.free(a) fails :unknown_array
  expect x.free(c) fails :unknown_array
}

test "two labels that run one pipeline get the same layouts, and refuse each other's arrays" (
  seed: u64,
  label: Int,
) {
  var rng = random.new(seed)
  both = samples.memory(edit rng, 1 << 16)

  // The labels differ in just one bit, which may be any of them.
  var x = Scratchpad(both, label), y = Scratchpad(both, label ^ (1 <<% rng.below(64)))
  var in_x = List<Array>(), in_y = List<Array>()
  for _ in 0..8 {
    if not in_x.is_empty() and rng.below(3) == 0 {
      at = rng.below(in_x.size)
      x.free(in_x.remove(at))
      y.free(in_y.remove(at))
    }

    shape = samples.shape(edit rng, 7)
    var same_draws = copy rng
    a = x.allocate(shape, [samples.sweep(edit rng, shape, in_x, 4)], max_padding_words: 3)
    b = y.allocate(shape, [samples.sweep(edit same_draws, shape, in_y, 4)], max_padding_words: 3)
    expect a.layout == b.layout and a.stalls == b.stalls
    expect a != b and not y.has(a) and not x.has(b)
    in_x.push(a)
    in_y.push(b)

    // One read of a good sweep is given x's lookalike of its array.
    var sweep = samples.by_elements(edit rng, samples.sweep(edit rng, shape, in_y, 4))
    edit odd = sweep.reads[rng.below(sweep.reads.size)]
    odd.array = in_x[in_y.find_where(array => odd.array == array) else in_x.size - 1]
    expect y.allocate(shape, [sweep]) fails :unknown_array
    expect y.free(a) fails :unknown_array
    expect y.holes() == x.holes() and in_y.all(array => y.has(array))
  }
}
