// An allocator for scratch memory whose consecutive words rotate among several banks.

pub module

import ./array as handles
import ./forecast { Forecast }
import ./holes { Holes }
import ./layout as layouts
import ./refusal
import ./search
import ./sweep
import ./walk

pub type Count = layouts.Count
pub type BankCount = layouts.BankCount
pub type Memory = layouts.Memory
pub type Shape = layouts.Shape
pub type Layout = layouts.Layout
pub type Hole = holes.Hole
pub type Array = handles.Array
pub type Sweep = sweep.Sweep
pub type Read = sweep.Read
pub type Move = sweep.Move
pub type Refusal = refusal.Refusal
pub type ReadIndex = refusal.ReadIndex

// The bookkeeping for one scratch memory. It hands out addresses, and holds none of the data.
pub type Scratchpad {
  pub readonly memory: Memory,
  vacant: Holes,
  arrays: Map<Int, Array>,
  next_id: Int,  // Ids aren't reused, so a freed array is never taken for its successor.
}
  claim every method { @memory == old @memory }
  claim every id, array in @arrays { array.id == id and id < @next_id }

  // The arrays and the holes are inside the memory, and none overlaps another.
  claim every _, array in @arrays { array.layout.end() <= @memory.words }
  claim every word: Int {
    if @vacant.is_free(word) { word < @memory.words }
  }
  claim every _, array in @arrays {
    every word: Int { not (array.layout.covers(word) and @vacant.is_free(word)) }
  }

  claim every _, a in @arrays {
    every _, b in @arrays {
      a.id == b.id or a.layout.end() <= b.layout.start_word or b.layout.end() <= a.layout.start_word
    }
  }

pub fn Scratchpad.new(memory: Memory) -> Scratchpad {
  claim result.memory == memory
  claim every word: Int { result.vacant.is_free(word) == (0 <= word < memory.words) }

  Scratchpad { memory, vacant: Holes(memory.words), arrays: Map(), next_id: 0 }
}

// Places an array where the sweeps stall least, with at most `max_padding_words` after each row.
// Among equals it takes the fewest bytes, and then the lowest address.
pub fn Scratchpad.allocate(
  edit self,
  shape: Shape,
  sweeps: [Sweep] = [],
  max_padding_words: Size = 0,
) -> Array fails Refusal {
  claim if fails { identical(self, old self) }
  claim if fails :no_room {
    every hole in @holes() { hole.end - hole.start < shape.unpadded_words(@memory) }
  }

  claim if fails and sweeps.is_empty() { fails :no_room }
  claim if succeeds { @has(result) and not (old self).has(result) }
  claim if succeeds {
    every other: Array { other == result or @has(other) == (old self).has(other) }
  }

  claim if succeeds {
    result.layout.shape == shape
      and result.layout.word_bytes == @memory.word_bytes
      and result.layout.padding_words <= max_padding_words
  }

  claim if succeeds {
    every word: Int {
      @vacant.is_free(word) == ((old @vacant).is_free(word) and not result.layout.covers(word))
    }
  }

  // No hole is larger than the memory, so an array that is has no room.
  prove every hole in @vacant.list { @vacant.is_free(hole.end - 1) and hole.end <= @memory.words }
  row_words = layouts.row_words(shape, @memory) else fail :no_room
  walks = walk.check(sweeps, shape, other => @has(other))
  unpadded = Layout {
    shape,
    word_bytes: @memory.word_bytes,
    start_word: 0,
    row_words,
    padding_words: 0,
  }

  paddings = search.useful_paddings(shape, max_padding_words, @memory)
  forecast = Forecast(walks, row_words, paddings, @memory)
  best = search.best_placement(unpadded, forecast, @vacant) else fail :no_room

  // The chosen words are free, so they're inside the memory, and no other array has one.
  prove @vacant.is_free(best.layout.end() - 1)
  prove every _, other in @arrays {
    spec word = max(other.layout.start_word, best.layout.start_word)
    if best.layout.covers(word) { @vacant.is_free(word) and not other.layout.covers(word) }
  }

  array = Array(@next_id, best.layout, best.stalls)
  @vacant.occupy(best.hole_index, best.layout.start_word, best.layout.end_word())
  @arrays[array.id] = array
  @next_id += 1
  array
}

// Gives an array's words back, with its padding.
pub fn Scratchpad.free(edit self, array: Array) fails Refusal {
  claim succeeds == (old self).has(array)
  claim if fails { identical(self, old self) }
  claim every other: Array { @has(other) == ((old self).has(other) and other != array) }
  claim if succeeds {
    every word: Int {
      @vacant.is_free(word) == ((old @vacant).is_free(word) or array.layout.covers(word))
    }
  }

  if not @has(array) { fail :unknown_array }

  // If a hole overlapped the array, both would have the later of their first words.
  prove every hole in @vacant.list {
    spec word = max(hole.start, array.layout.start_word)
    if word < hole.end { @vacant.is_free(word) and not array.layout.covers(word) }
  }

  @vacant.release(Hole { start: array.layout.start_word, end: array.layout.end_word() })
  _ = @arrays.swap_remove(array.id)
}

// Whether an array was allocated here, and hasn't been freed.
pub fn Scratchpad.has(self, array: Array) -> Bool { @arrays.get(array.id) == array }

// The free ranges of words, lowest first.
pub fn Scratchpad.holes(self) -> [Hole] { @vacant.list }
