// The reads and sweeps that the benchmarks of four arrays share.

import ../scratchpad { Read, Shape, Sweep }

// The same read of each of the four new arrays.
pub fn of_each(access: Read) -> List<Read> { List.filled_by(4, at => access.in_new(at)) }

pub fn window(side: Int) -> Read { Read { ..Read.along_rows(0, side), width: side } }

// A sweep over a plane, which leaves room for windows of up to 9 x 9.
pub fn across(plane: Shape, reads: [Read]) -> Sweep {
  Sweep { reads, steps: plane.columns - 8, passes: plane.rows - 8 }
}
