// A request for four arrays, which can be made with its list in any order.

import random { Rng }
import ../../scratchpad { Allocation, Memory, NewArray, Read, Scratchpad, Shape, Sweep }
import ../reads { across, of_each, window }

pub data Request { pad: Scratchpad, wanted: List<NewArray>, sweeps: List<Sweep> }

// The same request, with the array that was at `order[n]` at position n.
pub fn Request.in_order(self, order: [Int]) -> Request {
  var sweeps = copy @sweeps
  for edit sweep in sweeps {
    for edit access in sweep.reads {
      access.position = order.find(access.position) else panic("an order has every position")
    }
  }

  Request { pad: @pad, wanted: order.map(at => @wanted[at]), sweeps }
}

pub fn Request.answer(self) -> Allocation {
  var pad = copy @pad
  pad.allocate_together(@wanted, @sweeps)
}

// Reads `count` rows and as many columns of planes of 1, 2, 3 and 4 bytes per pixel.
pub fn rows_and_columns(memory: Memory, plane: NewArray, count: Int) -> Request {
  wanted = List.filled_by(4, at => {
    NewArray { ..plane, shape: Shape { ..plane.shape, element_bytes: at + 1 } }
  })

  reads = of_each(Read.along_rows(0, count)) + of_each(Read.down_columns(0, count))
  turns = plane.shape.rows - count + 1
  Request {
    pad: Scratchpad(memory),
    wanted,
    sweeps: [Sweep { reads, steps: turns, passes: turns }],
  }
}

// One sweep reads a row of the first array and a column of the second, and one likewise the others.
pub fn transposes(memory: Memory, square: NewArray) -> Request {
  sweeps = [0, 2].map(at => {
    reads = [Read.along_rows(0).in_new(at), Read.down_columns(0).in_new(at + 1)]
    Sweep { reads, steps: square.shape.rows, passes: square.shape.rows }
  })

  Request { pad: Scratchpad(memory), wanted: List.filled(4, square), sweeps }
}

// Reads a window of each of three planes, and all of a square table of weights.
pub fn convolution(memory: Memory, plane: NewArray, weights: NewArray) -> Request {
  side = weights.shape.rows
  reads = of_each(window(side))[..3] + [Read { height: side, width: side }.in_new(3)]
  wanted: List<NewArray> = [plane, plane, plane, weights]
  Request { pad: Scratchpad(memory), wanted, sweeps: [across(plane.shape, reads)] }
}

pub fn windows_beside_existing(memory: Memory, plane: NewArray, side: Int) -> Request {
  var pad = Scratchpad(memory)
  reads = of_each(window(side)) + [window(side).in_array(pad.allocate(plane.shape))]
  Request { pad, wanted: List.filled(4, plane), sweeps: [across(plane.shape, reads)] }
}

pub fn windows(memory: Memory, plane: NewArray, sides: [Int]) -> Request {
  reads = List.filled_by(4, at => window(sides[at]).in_new(at))
  Request {
    pad: Scratchpad(memory),
    wanted: List.filled(4, plane),
    sweeps: [across(plane.shape, reads)],
  }
}

// Reads `count` rows of each plane.
pub fn last_aligned(memory: Memory, plane: NewArray, count: Int, alignment: Int) -> Request {
  wanted: List<NewArray> = [plane, plane, plane, NewArray { ..plane, alignment }]
  reads = of_each(Read.along_rows(0, count))
  Request { pad: Scratchpad(memory), wanted, sweeps: [across(plane.shape, reads)] }
}

fn pick(edit rng: Rng, choices: [Int]) -> Int { choices[rng.below(choices.size)] }

// Planes with no allowance, each read in two ways at once, so that hardly any two steps are alike.
pub fn drawn_unrepeating(edit rng: Rng) -> Request {
  banks = pick(edit rng, [32, 48, 63, 64, 64])
  memory = Memory { words: 1 << 30, banks, word_bytes: pick(edit rng, [16, 32, 64, 128]) }
  turns = rng.between(600, 1200)
  wanted = List.filled_by(4, _ => {
    columns = turns + rng.between(2, 500)
    NewArray { shape: Shape { rows: turns + 2, columns, element_bytes: rng.between(1, 4) } }
  })

  var reads = List<Read>()
  for at in 0..4 {
    reads.push(Read.along_rows(0, rng.between(1, 3)).in_new(at))
    reads.push(Read.down_columns(0, rng.between(1, 3)).in_new(at))
  }

  Request {
    pad: Scratchpad(memory),
    wanted,
    sweeps: [Sweep { reads, steps: turns, passes: turns }],
  }
}

// A stage over like planes with a large allowance, with its list in any order.
pub fn drawn_stage(edit rng: Rng) -> Request {
  memory = Memory { words: 1 << 30, banks: pick(edit rng, [32, 64]), word_bytes: 16 }
  rows = pick(edit rng, [480, 720, 1000, 1080, 1200])
  shape = Shape { rows, columns: rows * 16 / 9, element_bytes: pick(edit rng, [1, 2, 4]) }
  plane = NewArray { shape, max_padding_words: rng.between(12, 31) }
  sides = List.filled_by(4, _ => rng.between(3, 9))
  small = pick(edit rng, [3, 5])
  weights = NewArray { ..plane, shape: Shape { rows: small, columns: small, element_bytes: 2 } }
  stage = match rng.below(5) {
    0 => transposes(memory, NewArray { ..plane, shape: Shape { ..shape, columns: rows } })
    1 => convolution(memory, plane, weights)
    2 => windows_beside_existing(memory, plane, sides[0])
    3 => windows(memory, plane, sides)
    else => last_aligned(memory, plane, sides[0], alignment: rng.between(2, 4))
  }

  var order = [0, 1, 2, 3]
  rng.shuffle(edit order)
  stage.in_order(order)
}
