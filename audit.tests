// Makes calls on a scratchpad, and checks all that each one does against the model.

import random { Rng }
import ./model
import ./scratchpad { Array, Layout, NewArray, Refusal, Scratchpad, Sweep }

// A scratchpad, and all the arrays that it should have.
pub data Audit { pad: Scratchpad, live: List<Array> = [] }

// Makes some requests of a new scratchpad. Before each, it goes on freeing arrays for as long as it
// draws a chance of `free_percent`.
pub fn with_frees(
  edit rng: Rng,
  take pad: Scratchpad,
  requests: Int,
  free_percent: Int,
  request: fn(edit Audit, edit Rng) fails Refusal,
) {
  var audit = Audit { pad }
  for _ in 0..requests {
    while not audit.live.is_empty() and rng.below(100) < free_percent {
      audit.pad.free(audit.live.swap_remove(rng.below(audit.live.size)))
    }

    request(edit audit, edit rng)
  }
}

pub fn Audit.allocate(edit self, new: NewArray, sweeps: [Sweep]) {
  NewArray { shape, max_padding_words, alignment } = new
  memory = @pad.memory
  match model.best_layout(shape, sweeps, max_padding_words, memory, @layouts(), alignment) {
    none => {
      expect @pad.allocate(shape, sweeps, max_padding_words, alignment) fails reason
        and reason == model.why_refused([shape], [max_padding_words], [alignment], memory)
    }
    some(expected) => {
      array = @pad.allocate(shape, sweeps, max_padding_words, alignment)
      @keep(array, expected, new, model.stalls(sweeps, [expected], memory))
    }
  }

  @check_words()
}

pub fn Audit.allocate_together(edit self, wanted: [NewArray], sweeps: [Sweep]) {
  shapes = wanted.map(new => new.shape)
  allowances = wanted.map(new => Int(new.max_padding_words))
  alignments = wanted.map(new => Int(new.alignment))
  memory = @pad.memory
  match model.best_layouts(shapes, allowances, alignments, sweeps, memory, @layouts()) {
    none => {
      expect @pad.allocate_together(wanted, sweeps) fails reason
        and reason == model.why_refused(shapes, allowances, alignments, memory)
    }
    some(expected) => {
      found = @pad.allocate_together(wanted, sweeps)
      stalls = model.stalls(sweeps, expected, memory)
      expect found.arrays.size == wanted.size and found.stalls == stalls
      expect found.sweep_stalls == sweeps.map(sweep => model.stalls([sweep], expected, memory))
      for at, array in found.arrays { @keep(array, expected[at], wanted[at], stalls) }
    }
  }

  @check_words()
}

fn Audit.layouts(self) -> List<Layout> { @live.map(array => array.layout) }

fn Audit.keep(edit self, array: Array, expected: Layout, new: NewArray, stalls: Int) {
  expect array.layout == expected and array.stalls == stalls
  for row in 0..new.shape.rows {
    expect array.layout.byte_address(row, 0) % (new.alignment * @pad.memory.word_bytes) == 0
  }

  @live.push(array)
}

// The scratchpad has every live array, and its holes are all the other words.
fn Audit.check_words(self) {
  expect @live.all(array => @pad.has(array))
  for word, is_free in model.free_words(@pad.memory, @layouts()) {
    expect @pad.holes().any(hole => hole.start <= word < hole.end) == is_free
  }
}
