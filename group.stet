// Lays out the arrays of one request together, and counts each of its sweeps' stalls.

import ./alignment { Alignment, Choices, Padding, least_padding }
import ./array { Array }
import ./arrangement { Outline, least_paddings }
import ./forecast { Forecast }
import ./holes { Holes, any_holds, in_one_hole }
import ./layout { Count, Layout, Memory, Shape }
import ./packing { Starts }
import ./refusal { Refusal }
import ./search
import ./walk { Walk, are_from, max_arrays }

// An array to allocate, with at most `max_padding_words` after each row, and each row at a multiple
// of `alignment` words.
pub data NewArray { shape: Shape, max_padding_words: Size = 0, alignment: Alignment = 1 }

// Whether some allowed padding aligns its rows.
pub spec fn NewArray.can_align(self, memory: Memory) -> Bool {
  least_padding(@shape, @alignment, memory) <= @max_padding_words
}

// The new arrays and the stalls of each sweep, in the request's order, and the total of those.
pub data Allocation { arrays: List<Array>, sweep_stalls: List<Int>, stalls: Int }

// Whether there's an aligned layout for each array, all their words are free, and no two share one.
pub spec fn fits(layouts: [Layout], wanted: [NewArray], vacant: Holes, memory: Memory) -> Bool {
  layouts.size == wanted.size and every at in 0..layouts.size {
    spec each = layouts[at]
    each.is_for(wanted[at].shape, memory, wanted[at].max_padding_words)
      and each.is_aligned(wanted[at].alignment)
      and vacant.are_free(each.start_word, each.end())
      and every earlier in 0..at {
        layouts[earlier].end() <= each.start_word or each.end() <= layouts[earlier].start_word
      }
  }
}

// Returns the best layouts for the arrays, or none if no arrangement of them fits the holes.
pub fn best_layouts(
  wanted: [NewArray],
  outlines: [Outline],
  walks: [Walk],
  vacant: Holes,
  memory: Memory,
) -> List<Layout>? {
  require wanted.size == outlines.size <= max_arrays
  proved require are_outlines(outlines, wanted, memory)
  proved require every hole in vacant.list { hole.end <= memory.words }
  claim if result is some(found) { fits(found, wanted, vacant, memory) }
  claim if result is none {
    every rival: List<Layout> { not fits(rival, wanted, vacant, memory) }
  }

  prove every hole in vacant.list {
    hole.end * memory.word_bytes <= memory.words * memory.word_bytes <= 1 << 56
  }

  prove every rival: List<Layout> {
    if fits(rival, wanted, vacant, memory) {
      arrangement.fits(outlines, starts_of(rival), least_paddings(outlines), vacant.list)
    }
  } by {
    fits_with_least_padding(rival, wanted, outlines, vacant, memory)
  }

  // One array has a much faster search of its own.
  if outlines is [only] {
    prove only.rows * only.row_words * memory.word_bytes
      <= memory.words * memory.word_bytes
      <= 1 << 56
    paddings = search.useful_paddings(wanted[0].shape, wanted[0].max_padding_words, memory)
    forecast = Forecast(walks, only.row_words, paddings, memory)
    unpadded = layout_of(wanted[0], only, 0, 0, memory)
    best = try search.best_placement(unpadded, only.choices, forecast, vacant)
    proof alignment.choices_are_aligned(
      only.choices,
      best.layout,
      wanted[0].max_padding_words,
      memory,
    )
    return [best.layout]
  }

  best = try arrangement.best(outlines, walks, vacant.list, memory)
  var layouts = List<Layout>()
  for at, new in wanted {
    // A caller's release can't prove the same of List.filled_by.
    invariant layouts.size == at and every done in 0..at {
      spec each = layouts[done]
      each.is_for(wanted[done].shape, memory, wanted[done].max_padding_words)
        and each.is_aligned(wanted[done].alignment)
        and each.start_word == best.starts[done]
        and each.end() == best.starts[done] + outlines[done].words(best.paddings[done])
    }

    placed = layout_of(new, outlines[at], best.starts[at], best.paddings[at], memory)
    proof alignment.choices_are_aligned(outlines[at].choices, placed, new.max_padding_words, memory)
    layouts.push(placed)
  }

  layouts
}

spec fn starts_of(layouts: [Layout]) -> Starts {
  [start_of(layouts, 0), start_of(layouts, 1), start_of(layouts, 2), start_of(layouts, 3)]
}

spec fn start_of(layouts: [Layout], at: Int) -> Size { layouts.get(at)?.start_word else 0 }

// Arrays that fit still do at the same starts with their least padding.
proof fn fits_with_least_padding(
  layouts: [Layout],
  wanted: [NewArray],
  outlines: [Outline],
  vacant: Holes,
  memory: Memory,
) {
  require wanted.size <= max_arrays, are_outlines(outlines, wanted, memory)
  require fits(layouts, wanted, vacant, memory)
  claim arrangement.fits(outlines, starts_of(layouts), least_paddings(outlines), vacant.list)

  prove every at in 0..layouts.size {
    layouts[at].start_word + outlines[at].words(outlines[at].choices.least_padding)
      <= layouts[at].end()
  } by {
    alignment.aligned_has_least(layouts[at], wanted[at].alignment, memory)
  }

  prove every at in 0..layouts.size {
    any_holds(vacant.list, layouts[at].start_word, layouts[at].end())
  } by {
    in_one_hole(vacant, layouts[at].start_word, layouts[at].end())
  }
}

pub spec fn are_outlines(outlines: [Outline], wanted: [NewArray], memory: Memory) -> Bool {
  outlines.size == wanted.size
    and every at in 0..wanted.size { is_outline(outlines[at], wanted[at], memory) }
}

pub spec fn is_outline(outline: Outline, new: NewArray, memory: Memory) -> Bool {
  outline.rows == new.shape.rows
    and outline.row_words == new.shape.words_per_row(memory)
    and outline.rows * outline.row_words <= memory.words
    and outline.choices.are_for(new.shape, new.max_padding_words, new.alignment, memory)
}

// Fails if any of the arrays is larger than the whole memory, or else if any can't be aligned.
pub fn outlines_of(wanted: [NewArray], memory: Memory) -> List<Outline> fails Refusal {
  spec is_too_large = any new in wanted { new.shape.unpadded_words(memory) > memory.words }
  claim fails == (is_too_large or any new in wanted { not new.can_align(memory) })
  claim if fails Refusal(reason) {
    reason == if is_too_large { :no_room } else { :cannot_align }
  }

  claim if succeeds {
    are_outlines(result, wanted, memory) and every new in wanted { new.shape.has_addresses() }
  }

  var outlines = List<Outline>()
  for new in wanted {
    row_words = layout.row_words(new.shape, memory) else fail :no_room
    if outline_of(new, row_words, memory) is some(outline) { outlines.push(outline) }
  }

  if outlines.size < wanted.size { fail :cannot_align }
  outlines
}

fn outline_of(new: NewArray, row_words: Count, memory: Memory) -> Outline? {
  proved require row_words == new.shape.words_per_row(memory)
  proved require new.shape.rows * row_words <= memory.words
  claim (result is not none) == new.can_align(memory)
  claim if result is some(outline) {
    is_outline(outline, new, memory) and new.shape.has_addresses()
  }

  choices = try Choices.of(new.shape, row_words, new.max_padding_words, new.alignment, memory)
  Outline { rows: new.shape.rows, row_words, choices }
}

fn layout_of(
  new: NewArray,
  outline: Outline,
  start_word: Size,
  padding_words: Padding,
  memory: Memory,
) -> Layout {
  proved require is_outline(outline, new, memory), padding_words <= outline.choices.most_padding
  proved require start_word + outline.words(padding_words) <= memory.words
  claim result.is_for(new.shape, memory, new.max_padding_words)
  claim result.start_word == start_word and result.padding_words == padding_words
  claim result.end() == start_word + outline.words(padding_words)

  spec extent = start_word + outline.rows * (outline.row_words + padding_words)
  prove extent <= 2 * memory.words
  prove extent * memory.word_bytes <= 2 * memory.words * memory.word_bytes <= 2 << 56
  Layout {
    shape: new.shape,
    word_bytes: memory.word_bytes,
    start_word,
    row_words: outline.row_words,
    padding_words,
  }
}

// The stalls of each of a request's sweeps, once its new arrays have these layouts.
pub fn count_stalls(walks: [Walk], sweeps: Size, layouts: [Layout], memory: Memory) -> List<Int> {
  proved require are_from(walks, sweeps, layouts.size)
  claim result.size == sweeps

  var stalls = List.filled(sweeps, 0)
  for walk in walks {
    // It then reads only existing arrays, so its forecast is the same for any new one.
    forecast = Forecast([walk.with_layouts(layouts)], 1, 1, memory)
    stalls[walk.sweep_index] = forecast.by_start(0).starting_in(0)
  }

  stalls
}
