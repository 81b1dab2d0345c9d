// A request for four arrays, which can be made with its list in any order.

import ../../scratchpad { Allocation, Memory, NewArray, Read, Scratchpad, Shape, Sweep }

pub data Request { pad: Scratchpad, wanted: List<NewArray>, sweeps: List<Sweep> }

// The same request, with the array that was at `order[n]` at position n.
pub fn Request.in_order(self, order: [Int]) -> Request {
  var sweeps = copy @sweeps
  for edit sweep in sweeps {
    for edit access in sweep.reads {
      access.position = order.find(access.position) else panic("an order has every position")
    }
  }

  Request { pad: @pad, wanted: order.map(at => @wanted[at]), sweeps }
}

pub fn Request.answer(self) -> Allocation {
  var pad = copy @pad
  pad.allocate_together(@wanted, @sweeps)
}

fn of_each(access: Read) -> List<Read> { List.filled_by(4, at => access.in_new(at)) }

// Reads `count` rows and as many columns of planes of 1, 2, 3 and 4 bytes per pixel.
pub fn rows_and_columns(memory: Memory, plane: NewArray, count: Int) -> Request {
  wanted = List.filled_by(4, at => {
    NewArray { ..plane, shape: Shape { ..plane.shape, element_bytes: at + 1 } }
  })

  reads = of_each(Read.along_rows(0, count)) + of_each(Read.down_columns(0, count))
  turns = plane.shape.rows - count + 1
  Request { pad: Scratchpad(memory), wanted, sweeps: [Sweep { reads, steps: turns, passes: turns }] }
}
