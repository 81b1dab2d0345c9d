// An allocator for scratch memory whose consecutive words rotate among several banks.

pub module

import ./array as handles
import ./holes { Holes }
import ./layout as layouts
import ./refusal
import ./search
import ./sweep
import ./walk

pub type ReadIndex = refusal.ReadIndex

pub type Count = layouts.Count

pub type BankCount = layouts.BankCount

pub type Memory = layouts.Memory
pub type Shape = layouts.Shape
pub type Layout = layouts.Layout
pub type Hole = holes.Hole
pub type Array = handles.Array
pub type Sweep = sweep.Sweep
pub type Read = sweep.Read
pub type Move = sweep.Move
pub type Refusal = refusal.Refusal

// The bookkeeping for one scratch memory. It hands out addresses, and holds none of the data.
pub type Scratchpad {
  pub readonly memory: Memory,
  vacant: Holes,
  arrays: Map<Int, Array>,
  next_id: Int,  // Ids aren't reused, so a freed array is never taken for its successor.
}

pub fn Scratchpad.new(memory: Memory) -> Scratchpad {
  Scratchpad { memory, vacant: Holes(memory.words), arrays: Map(), next_id: 0 }
}

// Places an array where the sweeps stall least, with at most `max_padding_words` after each row.
// Among equals it takes the fewest bytes, and then the lowest address.
pub fn Scratchpad.allocate(
  edit self,
  shape: Shape,
  sweeps: [Sweep] = [],
  max_padding_words: Size = 0,
) -> Array fails Refusal {
  row_words = layouts.row_words(shape, @memory) else fail :no_room
  walks = walk.check(sweeps, shape, other => @has(other))
  unpadded = Layout {
    shape,
    word_bytes: @memory.word_bytes,
    start_word: 0,
    row_words,
    padding_words: 0,
  }

  best = search.best_placement(unpadded, max_padding_words, walks, @vacant.list, @memory)
    else fail :no_room

  array = Array(@next_id, best.layout, best.stalls)
  @vacant.occupy(best.hole_index, best.layout.start_word, best.layout.end_word())
  @arrays[array.id] = array
  @next_id += 1
  array
}

// Gives an array's words back, with its padding.
pub fn Scratchpad.free(edit self, array: Array) fails Refusal {
  if not @has(array) { fail :unknown_array }
  @vacant.release(Hole { start: array.layout.start_word, end: array.layout.end_word() })
  _ = @arrays.swap_remove(array.id)
}

// Whether an array was allocated here, and hasn't been freed.
pub fn Scratchpad.has(self, array: Array) -> Bool { @arrays.get(array.id) == array }

// The free ranges of words, lowest first.
pub fn Scratchpad.holes(self) -> [Hole] { @vacant.list }
