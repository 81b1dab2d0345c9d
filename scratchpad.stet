// An allocator for scratch memory whose consecutive words rotate among several banks.

pub module

import ./alignment as aligned { Choices, gap, least_padding }
import ./array as handles
import ./forecast { Forecast }
import ./group
import ./holes { Holes }
import ./layout as layouts
import ./refusal
import ./search
import ./stepping { Site, site_of }
import ./sweep
import ./totals
import ./walk

pub type Count = layouts.Count
pub type BankCount = layouts.BankCount
pub type Alignment = aligned.Alignment
pub type Memory = layouts.Memory
pub type Shape = layouts.Shape
pub type Layout = layouts.Layout
pub type Hole = holes.Hole
pub type Array = handles.Array
pub type NewArray = group.NewArray
pub type Allocation = group.Allocation
pub type Sweep = sweep.Sweep
pub type Read = sweep.Read
pub type Move = sweep.Move
pub type Refusal = refusal.Refusal
pub type ReadIndex = refusal.ReadIndex

// The bookkeeping for one scratch memory. It hands out addresses, and holds none of the data.
pub type Scratchpad {
  pub readonly memory: Memory,
  pub readonly label: Int,
  vacant: Holes,
  arrays: Map<Int, Array>,
  next_id: Int,  // Ids aren't reused, so a freed array is never taken for its successor.
}
  claim every method { @memory == old @memory and @label == old @label }
  claim every id, array in @arrays { array.label == @label and array.id == id and id < @next_id }

  // An array that's been freed never comes back.
  claim every method {
    @next_id >= old @next_id and every array: Array {
      if array.id < old @next_id and @has(array) { (old self).has(array) }
    }
  }

  // No word is lost.
  claim every word in 0..@memory.words {
    @vacant.is_free(word) or any _, array in @arrays { array.layout.covers(word) }
  }

  // The arrays and the holes are inside the memory, and none overlaps another.
  claim every _, array in @arrays {
    array.layout.end() <= @memory.words and array.layout.word_bytes == @memory.word_bytes
  }
  claim every word: Int {
    if @vacant.is_free(word) { word < @memory.words }
  }
  claim every _, array in @arrays {
    every word: Int { not (array.layout.covers(word) and @vacant.is_free(word)) }
  }

  claim every _, a in @arrays {
    every _, b in @arrays {
      a.id == b.id or a.layout.end() <= b.layout.start_word or b.layout.end() <= a.layout.start_word
    }
  }

// Scratchpads with different labels never accept each other's arrays.
pub fn Scratchpad.new(memory: Memory, label: Int = 0) -> Scratchpad {
  claim result.label == label
  claim result.memory == memory and every array: Array { not result.has(array) }
  claim every word: Int { result.vacant.is_free(word) == (0 <= word < memory.words) }

  Scratchpad { memory, label, vacant: Holes(memory.words), arrays: Map(), next_id: 0 }
}

// Places an array where the sweeps stall least, with at most `max_padding_words` after each row,
// and each row at a multiple of `alignment` words. Among equals it takes the fewest bytes, and then
// the lowest address.
pub fn Scratchpad.allocate(
  edit self,
  shape: Shape,
  sweeps: [Sweep] = [],
  max_padding_words: Size = 0,
  alignment: Alignment = 1,
) -> Array fails Refusal {
  spec least = least_padding(shape, alignment, old @memory)
  spec is_too_large = shape.unpadded_words(old @memory) > old @memory.words
  spec is_valid = walk.is_valid(sweeps, [shape], other => (old self).has(other))
  spec has_room = any hole in (old self).holes() {
    hole.end - hole.start - gap(hole.start, alignment)
      >= shape.unpadded_words(old @memory) + (shape.rows - 1) * least
  }

  claim terminates
  claim never panics except [totals.miscounted, out_of_ids]
  claim succeeds == (least <= max_padding_words and is_valid and has_room)
  claim (fails :cannot_align) == (not is_too_large and least > max_padding_words)
  claim if fails Refusal(reason) {
    reason is :no_room | :cannot_align
      or walk.is_reason(reason, sweeps, [shape], other => @has(other))
  }

  claim if fails { identical(self, old self) }
  claim if fails :no_room { not has_room }
  claim if fails and sweeps.is_empty() and least <= max_padding_words { fails :no_room }
  claim if succeeds { @has(result) and not (old self).has(result) }
  claim if succeeds {
    every other: Array { other == result or @has(other) == (old self).has(other) }
  }

  claim if succeeds { result.layout.is_for(shape, @memory, max_padding_words) }
  claim if succeeds { result.layout.is_aligned(alignment) }
  claim if (fails :no_room) or (fails :cannot_align) {
    every rival: Layout { not @could_place(rival, shape, max_padding_words, alignment) }
  }

  // That the forecast is exact is only tested. All else about the stalls follows from that.
  claim if succeeds
      and (old self).forecast(
        shape, result.layout.row_words, sweeps, max_padding_words,
      ) returns forecast {
    if is_exact(forecast, shape, sweeps) {
      result.stalls == stepping.stalls(sweeps, site_of(result.layout), @memory)
        and every rival: Layout {
          if (old self).could_place(rival, shape, max_padding_words, alignment) {
            is_as_good(result, rival, stepping.stalls(sweeps, site_of(rival), @memory))
          }
        }
    }
  }

  claim if succeeds {
    every word: Int {
      @vacant.is_free(word) == ((old @vacant).is_free(word) and not result.layout.covers(word))
    }
  }

  // No hole is larger than the memory, so an array that is has no room.
  prove every hole in @vacant.list { @vacant.is_free(hole.end - 1) and hole.end <= @memory.words }
  prove every rival: Layout {
    if @could_place(rival, shape, max_padding_words, alignment) {
      least <= max_padding_words
        and has_room
        and any hole in @vacant.list { hole.start <= rival.start_word and rival.end() <= hole.end }
    }
  } by {
    holes.in_one_hole(@vacant, rival.start_word, rival.end())
    aligned.aligned_has_least(rival, alignment, @memory)
  }

  row_words = layouts.row_words(shape, @memory) else fail :no_room

  unpadded = Layout {
    shape,
    word_bytes: @memory.word_bytes,
    start_word: 0,
    row_words,
    padding_words: 0,
  }

  choices =
    Choices.of(shape, row_words, max_padding_words, alignment, @memory) else fail :cannot_align
  forecast = @forecast(shape, row_words, sweeps, max_padding_words)
  best = search.best_placement(unpadded, choices, forecast, @vacant) else fail :no_room
  proof aligned.choices_are_aligned(choices, best.layout, max_padding_words, @memory)
  prove best.layout.is_for(shape, @memory, max_padding_words)
  prove best.layout.padding_words % @memory.banks < forecast.paddings
    and best.stalls == forecast.stalls_of(best.layout)
  prove if is_exact(forecast, shape, sweeps) {
    best.stalls == stepping.stalls(sweeps, site_of(best.layout), @memory)
  } by {
    exact_everywhere(forecast, shape, sweeps, best.layout)
  }

  prove every rival: Layout {
    if is_exact(forecast, shape, sweeps)
        and @could_place(rival, shape, max_padding_words, alignment) {
      best.is_no_worse(
        stepping.stalls(sweeps, site_of(rival), @memory),
        rival.padding_words,
        rival.start_word,
      )
    }
  } by {
    aligned.aligned_has_least(rival, alignment, @memory)
    aligned.one_cycle_is_enough(rival.padding_words, least, alignment, @memory.banks)
    spec padding = aligned.wound_back(rival.padding_words, least, alignment, @memory.banks)
    prove padding <= rival.padding_words and choices.has_padding(padding)
    exact_everywhere(forecast, shape, sweeps, rival)
    prove search.words_with(unpadded, padding) <= rival.end() - rival.start_word
    prove search.is_unbeaten(best, padding, unpadded, choices, forecast, @vacant)
    prove best.is_no_worse(forecast.stalls_of(rival), padding, rival.start_word)
  }

  // Less padding is the same thing as fewer bytes.
  prove every rival: Layout {
    spec more_words = rival.end() - rival.start_word - (best.layout.end() - best.layout.start_word)
    if rival.is_for(shape, @memory, max_padding_words) {
      (more_words > 0) == (rival.padding_words > best.layout.padding_words)
        and (more_words == 0) == (rival.padding_words == best.layout.padding_words)
    }
  }

  @place(best.layout, best.hole_index, best.stalls)
}

// Places up to four arrays at once, where the sweeps stall least in total. Among equals it takes
// the fewest bytes, then the lowest starts in the list's order, and then likewise the least
// paddings.
pub fn Scratchpad.allocate_together(
  edit self,
  wanted: [NewArray],
  sweeps: [Sweep] = [],
) -> Allocation fails Refusal {
  spec shapes = wanted.map(new => new.shape)
  spec is_too_large = any new in wanted {
    new.shape.unpadded_words(old @memory) > old @memory.words
  }

  spec can_align = every new in wanted { new.can_align(old @memory) }
  spec is_valid = walk.is_valid(sweeps, shapes, other => (old self).has(other))

  claim terminates
  claim never panics except [totals.miscounted, out_of_ids, "deep recursion"]
  claim if fails { identical(self, old self) }

  // Of several faults, the first of these is reported.
  claim (fails :too_many_arrays) == (wanted.size > 4)
  claim if wanted.size <= 4 and is_too_large { fails :no_room }
  claim (fails :cannot_align) == (wanted.size <= 4 and not is_too_large and not can_align)
  claim if wanted.size <= 4 and not is_too_large and not is_valid { fails and not (fails :no_room) }
  claim if fails Refusal(reason) {
    reason is :too_many_arrays | :no_room | :cannot_align
      or walk.is_reason(reason, sweeps, shapes, other => @has(other))
  }

  claim if wanted.size <= 4 and can_align and is_valid and fails { fails :no_room }
  claim if (fails :no_room) or (fails :cannot_align) {
    every rival: List<Layout> { not group.fits(rival, wanted, @vacant, @memory) }
  }

  claim if succeeds {
    group.fits(result.arrays.map(array => array.layout), wanted, old @vacant, @memory)
  }

  claim if succeeds { @has_added(result.arrays, old self) }
  claim if succeeds {
    result.sweep_stalls.size == sweeps.size
      and result.stalls == result.sweep_stalls.sum()
      and every array in result.arrays { array.stalls == result.stalls }
  }

  // No hole is larger than the memory, so an array that is has no room.
  prove every hole in @vacant.list { @vacant.is_free(hole.end - 1) and hole.end <= @memory.words }
  prove every rival: List<Layout> {
    if group.fits(rival, wanted, @vacant, @memory) {
      every at in 0..wanted.size {
        @vacant.is_free(rival[at].end() - 1)
          and wanted[at].shape.unpadded_words(@memory) <= @memory.words
      }
    }
  }

  if wanted.size > walk.max_arrays { fail :too_many_arrays }
  outlines = group.outlines_of(wanted, @memory)
  walks = walk.check(sweeps, wanted.map(new => new.shape), other => @has(other))
  chosen = group.best_layouts(wanted, outlines, walks, @vacant, @memory) else fail :no_room

  sweep_stalls = group.count_stalls(walks, sweeps.size, chosen, @memory)
  var stalls = 0
  for count in sweep_stalls { totals.add(edit stalls, count) }

  arrays = @place_all(chosen, stalls)
  Allocation { arrays, sweep_stalls, stalls }
}

// Whether these arrays are new, have taken just their own words, and are all that's been added.
spec fn Scratchpad.has_added(self, added: [Array], before: Scratchpad) -> Bool {
  (every array in added { @has(array) and not before.has(array) })
    and (every other: Array { added.has(other) or @has(other) == before.has(other) })
    and every word: Int {
      @vacant.is_free(word)
        == (before.vacant.is_free(word) and not any array in added { array.layout.covers(word) })
    }
}

fn Scratchpad.place_all(edit self, chosen: [Layout], stalls: Int) -> List<Array> {
  proved require every at in 0..chosen.size {
    chosen[at].word_bytes == @memory.word_bytes
      and @vacant.are_free(chosen[at].start_word, chosen[at].end())
      and every earlier in 0..at {
        chosen[earlier].end() <= chosen[at].start_word
          or chosen[at].end() <= chosen[earlier].start_word
      }
  }

  claim @has_added(result, old self) and result.size == chosen.size
  claim every at in 0..chosen.size {
    result[at].layout == chosen[at] and result[at].stalls == stalls
  }

  var added = List<Array>()
  for next, layout in chosen {
    invariant @memory == old @memory and @label == old @label and @next_id >= old @next_id
    invariant @has_added(added, old self) and added.size == next
    invariant every at in 0..next {
      added[at].layout == chosen[at] and added[at].stalls == stalls
    }

    // No two layouts share a word, so those that are left are still free.
    invariant every at in next..chosen.size {
      @vacant.are_free(chosen[at].start_word, chosen[at].end())
    }

    proof holes.in_one_hole(@vacant, layout.start_word, layout.end())
    added.push(@place(layout, @vacant.index_of(layout.start_word), stalls))
  }

  added
}

// Makes an array with a layout that lies in the hole at this index.
inline fn Scratchpad.place(edit self, layout: Layout, hole_index: Size, stalls: Int) -> Array {
  proved require layout.word_bytes == @memory.word_bytes, hole_index < @vacant.list.size
  proved require @vacant.list[hole_index].start <= layout.start_word,
    layout.end() <= @vacant.list[hole_index].end
  claim result.layout == layout and result.stalls == stalls and result.id == old @next_id
  claim @has(result) and not (old self).has(result)
  claim every other: Array { other == result or @has(other) == (old self).has(other) }
  claim every word: Int {
    @vacant.is_free(word) == ((old @vacant).is_free(word) and not layout.covers(word))
  }

  // The chosen words are free, so they're inside the memory, and no other array has one.
  prove @vacant.is_free(layout.end() - 1)
  prove every _, other in @arrays {
    spec word = max(other.layout.start_word, layout.start_word)
    if layout.covers(word) { @vacant.is_free(word) and not other.layout.covers(word) }
  }

  prove layout.end() * @memory.word_bytes <= @memory.words * @memory.word_bytes <= 1 << 56
  array = Array(@label, @next_id, layout, stalls)
  @vacant.occupy(hole_index, layout.start_word, layout.end_word())
  @arrays[array.id] = array
  @next_id = @next_id.checked_add(1) else out_of_ids()
  array
}

fn out_of_ids() -> never { panic("2^63 arrays have been allocated") }

// Checks a request's sweeps, and counts their stalls for the paddings that are worth trying.
inline fn Scratchpad.forecast(
  self,
  shape: Shape,
  row_words: Count,
  sweeps: [Sweep],
  max_padding_words: Size,
) -> Forecast fails Refusal {
  proved require shape.has_addresses()
  claim succeeds == walk.is_valid(sweeps, [shape], other => @has(other))
  claim if succeeds {
    result.memory == @memory
      and result.row_words == row_words
      and result.paddings == search.useful_paddings(shape, max_padding_words, @memory)
  }

  claim if fails Refusal(reason) {
    walk.is_reason(reason, sweeps, [shape], other => @has(other))
  }

  walks = walk.check(sweeps, [shape], other => @has(other))
  Forecast(walks, row_words, search.useful_paddings(shape, max_padding_words, @memory), @memory)
}

// Whether a layout is one for this request, and all of its words are free.
spec fn Scratchpad.could_place(
  self,
  rival: Layout,
  shape: Shape,
  max_padding_words: Int,
  alignment: Alignment,
) -> Bool {
  rival.is_for(shape, @memory, max_padding_words)
    and rival.is_aligned(alignment)
    and @vacant.are_free(rival.start_word, rival.end())
}

// The fewest stalls wins, then the fewest bytes, then the lowest address.
spec fn is_as_good(array: Array, rival: Layout, rival_stalls: Int) -> Bool {
  (start, end) = (array.layout.start_word, array.layout.end())
  if array.stalls != rival_stalls { return array.stalls < rival_stalls }
  if end - start != rival.end() - rival.start_word {
    return end - start < rival.end() - rival.start_word
  }

  start <= rival.start_word
}

// Whether each of a forecast's counts is the one from stepping through the sweeps.
spec fn is_exact(forecast: Forecast, shape: Shape, sweeps: [Sweep]) -> Bool {
  every padding in 0..forecast.paddings {
    every bank in 0..forecast.memory.banks {
      spec site = Site { shape, start_word: bank, pitch_words: forecast.row_words + padding }
      forecast.stalls(padding, bank) == stepping.stalls(sweeps, site, forecast.memory)
    }
  }
}

proof fn exact_everywhere(forecast: Forecast, shape: Shape, sweeps: [Sweep], placed: Layout) {
  require is_exact(forecast, shape, sweeps)
  require placed.shape == shape, placed.row_words == forecast.row_words
  require placed.padding_words % forecast.memory.banks < forecast.paddings
  claim forecast.stalls_of(placed) == stepping.stalls(sweeps, site_of(placed), forecast.memory)

  banks = forecast.memory.banks
  first = Site {
    shape,
    start_word: placed.start_word % banks,
    pitch_words: placed.row_words + placed.padding_words % banks,
  }

  stepping.rotation_keeps_stalls(
    sweeps,
    site_of(placed),
    first,
    forecast.memory,
    placed.start_word / banks,
    placed.padding_words / banks,
  )
}

// Gives an array's words back, with its padding.
pub fn Scratchpad.free(edit self, array: Array) fails Refusal {
  claim terminates
  claim never panics
  claim succeeds == (old self).has(array)
  claim if fails { fails :unknown_array and identical(self, old self) }
  claim every other: Array { @has(other) == ((old self).has(other) and other != array) }
  claim if succeeds {
    every word: Int {
      @vacant.is_free(word) == ((old @vacant).is_free(word) or array.layout.covers(word))
    }
  }

  if not @has(array) { fail :unknown_array }

  // If a hole overlapped the array, both would have the later of their first words.
  prove every hole in @vacant.list {
    spec word = max(hole.start, array.layout.start_word)
    if word < hole.end { @vacant.is_free(word) and not array.layout.covers(word) }
  }

  @vacant.release(Hole { start: array.layout.start_word, end: array.layout.end_word() })
  _ = @arrays.swap_remove(array.id)
}

// Whether an array, or one that's equal to it, was allocated here and hasn't been freed.
pub fn Scratchpad.has(self, array: Array) -> Bool { @arrays.get(array.id) == array }

// The free ranges of words, lowest first.
pub fn Scratchpad.holes(self) -> [Hole] { @vacant.list }

// What a caller can rely on of any two elements, by the calls that it would make: they're inside
// the memory, in no hole, and share no byte.
pub proof fn elements_are_apart(
  pad: Scratchpad,
  a: Array,
  a_at: (Size, Size),
  b: Array,
  b_at: (Size, Size),
) {
  require pad.has(a), a_at.0 < a.layout.shape.rows, a_at.1 < a.layout.shape.columns
  require pad.has(b), b_at.0 < b.layout.shape.rows, b_at.1 < b.layout.shape.columns

  spec word_bytes = pad.memory.word_bytes
  spec a_start = a.layout.byte_address(a_at.0, a_at.1)
  spec b_start = b.layout.byte_address(b_at.0, b_at.1)
  spec a_end = a_start + a.layout.shape.element_bytes
  spec b_end = b_start + b.layout.shape.element_bytes

  claim 0 <= a_start and a_end <= pad.memory.words * word_bytes
  claim every hole in pad.holes() {
    hole.end * word_bytes <= a_start or a_end <= hole.start * word_bytes
  }

  claim (a == b and a_at == b_at) or a_end <= b_start or b_end <= a_start

  prove a.layout.word_bytes == word_bytes and b.layout.word_bytes == word_bytes
  prove every hole in pad.holes() {
    hole.end <= a.layout.start_word or a.layout.end() <= hole.start
  } by {
    spec word = max(hole.start, a.layout.start_word)
    prove if word < hole.end { pad.vacant.is_free(word) and not a.layout.covers(word) }
  }

  if a == b {
    a.layout.keeps_elements_apart(a_at, b_at)
    a.layout.keeps_elements_apart(b_at, a_at)
  } else {
    prove a.layout.end() <= b.layout.start_word or b.layout.end() <= a.layout.start_word
  }
}
