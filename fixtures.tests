// Short ways to write the memories, arrays and sweeps that several files of tests use.

import ./array { Array }
import ./holes { Hole }
import ./layout { Memory, Shape }
import ./sweep { Read, Sweep }

pub const small_memory = Memory { words: 1024, banks: 8, word_bytes: 4 }
pub const tile_memory = Memory { ..small_memory, words: 8192 }

// By default, an element fills a word of those memories.
pub fn grid(rows: Int, columns: Int, element_bytes: Int = 4) -> Shape {
  Shape { rows, columns, element_bytes }
}

pub fn holes_at(ranges: [(Size, Size)]) -> List<Hole> {
  ranges.map(((start, end)) => Hole { start, end })
}

// Reads the first row of the new array together with that of another.
pub fn beside(other: Array, steps: Size = 4) -> Sweep {
  Sweep { reads: [Read.along_rows(0), Read.along_rows(0).in_array(other)], steps }
}
