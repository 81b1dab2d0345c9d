// Lays out the arrays of one request together, and counts each of its sweeps' stalls.

import ./array { Array }
import ./arrangement { Outline }
import ./forecast { Forecast }
import ./holes { Holes }
import ./layout { Layout, Memory, Shape }
import ./search
import ./walk { Walk, max_arrays }

// An array to allocate, with at most `max_padding_words` after each row.
pub data NewArray { shape: Shape, max_padding_words: Size = 0 }

// The new arrays and the stalls of each sweep, in the request's order, and the total of those.
pub data Allocation { arrays: List<Array>, sweep_stalls: List<Int>, stalls: Int }

// Returns the best layouts for the arrays, or none if no arrangement of them fits the holes.
pub fn best_layouts(
  wanted: [NewArray],
  outlines: [Outline],
  walks: [Walk],
  vacant: Holes,
  memory: Memory,
) -> List<Layout>? {
  require wanted.size == outlines.size <= max_arrays

  // One array has a much faster search of its own.
  if outlines is [only] {
    forecast = Forecast(walks, only.row_words, only.paddings, memory)
    best = try search.best_placement(layout_of(wanted[0], only, 0, 0, memory), forecast, vacant)
    return [best.layout]
  }

  best = try arrangement.best(outlines, walks, vacant.list, memory)
  List.filled_by(wanted.size, at => {
    layout_of(wanted[at], outlines[at], best.starts[at], best.paddings[at], memory)
  })
}

// Returns none if the array is larger than the whole memory.
pub fn outline_of(new: NewArray, memory: Memory) -> Outline? {
  Outline {
    rows: new.shape.rows,
    row_words: try layout.row_words(new.shape, memory),
    paddings: search.useful_paddings(new.shape, new.max_padding_words, memory),
  }
}

fn layout_of(
  new: NewArray,
  outline: Outline,
  start_word: Size,
  padding_words: Size,
  memory: Memory,
) -> Layout {
  Layout {
    shape: new.shape,
    word_bytes: memory.word_bytes,
    start_word,
    row_words: outline.row_words,
    padding_words,
  }
}

// The stalls of a walk, once its new arrays have these layouts.
pub fn stalls_of(walk: Walk, layouts: [Layout], memory: Memory) -> Int {
  // It then reads only existing arrays, so its forecast is the same for any new one.
  Forecast([walk.with_layouts(layouts)], 1, 1, memory).by_start(0).starting_in(0)
}
