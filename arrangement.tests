import random { Rng }
import ./array { Array }
import ./layout { Layout, Shape }
import ./model
import ./samples
import ./sweep { Read, Sweep }
import ./walk { check }

// Compares the search with the model, for some small arrays in a few holes that may be tight. Each
// array has up to `allowance` paddings beyond the least that aligns it.
fn compare_with_model(
  edit rng: Rng,
  count: Int,
  banks: BankCount,
  allowance: Int,
  alignments: [Int] = [1],
) {
  word_bytes = 1 + rng.below(4)
  shapes = List.filled_by(count, _ => {
    Shape { rows: rng.between(1, 3), columns: rng.between(1, 3), element_bytes: rng.between(1, 3) }
  })

  outlines = shapes.map(shape => {
    row_words = (shape.columns * shape.element_bytes).ceil_div(word_bytes)
    step = rng.choice(alignments) else panic("there's at least one")
    least_padding = if shape.rows > 1 { row_words.round_up(step) - row_words } else { 0 }
    most_padding = least_padding
      + if shape.rows > 1 or step == 1 { step * rng.between(0, allowance) } else { 0 }
    Outline {
      rows: shape.rows,
      row_words,
      choices: Choices { alignment: step, least_padding, most_padding },
    }
  })

  // The existing arrays break the memory up.
  spare = rng.below(1 + banks * outlines.sum(outline => outline.choices.alignment))
  var free = spare + outlines.sum(each => {
    each.rows * each.row_words + (each.rows - 1) * each.choices.least_padding
  })

  var holes = List<Hole>(), placed = List<Layout>(), start = 0
  while free > 0 {
    size = if holes.size == 2 or rng.below(2) == 0 { free } else { rng.between(1, free) }
    holes.push(Hole { start, end: start + size })
    other = samples.layout(edit rng, samples.shape(edit rng, 3), word_bytes, 0)
    placed.push(Layout { ..other, start_word: start + size, padding_words: rng.below(3) })
    (start, free) = (placed[placed.size - 1].end_word(), free - size)
  }

  memory = Memory { words: start, banks, word_bytes }
  existing = placed[..rng.below(2)].map(each => Array(0, 0, each, 0))
  sweeps = samples.short_sweeps(edit rng, shapes, existing)
  expect_as_modeled(shapes, outlines, sweeps, holes, placed, memory)
}

fn expect_as_modeled(
  shapes: [Shape],
  outlines: [Outline],
  sweeps: [Sweep],
  holes: [Hole],
  placed: [Layout],
  memory: Memory,
) {
  allowances = outlines.map(outline => Int(outline.choices.most_padding))
  alignments = outlines.map(outline => Int(outline.choices.alignment))
  expected = model.best_layouts(shapes, allowances, alignments, sweeps, memory, placed)
  found = best(outlines, check(sweeps, shapes, _ => true), holes, memory)
  expect found.map(each => List.filled_by(shapes.size, n => [each.starts[n], each.paddings[n]]))
    == expected.map(layouts => layouts.map(each => [Int(each.start_word), each.padding_words]))
}

test "two arrays in many banks agree with trying every arrangement" (seed: u64) {
  set_time_limit(120s)
  var rng = random.new(seed)
  compare_with_model(edit rng, 2, rng.between(1, 16), allowance: 4)
}

test "three arrays agree with trying every arrangement" (seed: u64) {
  set_time_limit(120s)
  var rng = random.new(seed)
  compare_with_model(edit rng, 3, rng.between(2, 6), allowance: 2)
}

test "four arrays agree with trying every arrangement" (seed: u64) {
  set_time_limit(120s)
  var rng = random.new(seed)
  compare_with_model(edit rng, 4, rng.between(2, 4), allowance: 1)
}

test "aligned arrays agree with trying every arrangement" (seed: u64) {
  set_time_limit(120s)
  var rng = random.new(seed)
  (count, max_banks, allowance) = each((2, 16, 3), (3, 6, 1), (4, 4, 1))

  // They may have a factor in common with each other, with the banks, or with neither.
  alignments =
    rng.choice([[2, 2, 2], [2, 4, 6], [1, 2, 3], [1, 4, 5], [3, 3, 6]]) else panic("there are five")
  compare_with_model(edit rng, count, rng.between(2, max_banks), allowance, alignments)
}

// Arrays of one shape and sweeps of one step make for close calls, and for ties that only the
// starts or the paddings break. Most of the holes are too small for some of the paddings.
test "arrays of one shape among many holes agree with trying every arrangement" (seed: u64) {
  set_time_limit(120s)
  var rng = random.new(seed)
  shape = Shape { rows: 2, columns: rng.between(1, 2), element_bytes: 1 }
  var holes = List<Hole>(), placed = List<Layout>(), start = 0
  for index in 0..rng.between(2, 8) {
    end = start + 2 * shape.columns + rng.below(1 + index / 2 + Int(rng.below(4) == 0))
    holes.push(Hole { start, end })
    placed.push(Layout {
      shape,
      word_bytes: 1,
      start_word: end,
      row_words: shape.columns,
      padding_words: rng.below(2),
    })

    start = placed[index].end_word()
  }

  sweeps = List.filled_by(rng.between(1, 5), _ => {
    reads = List.filled_by(rng.between(2, 3), _ => {
      Read { position: rng.below(2), row: rng.below(2), column: rng.below(shape.columns) }
    })

    Sweep { reads, steps: 1 }
  })

  memory = Memory { words: start, banks: rng.between(2, 3), word_bytes: 1 }
  choices = Choices { alignment: 1, least_padding: 0, most_padding: 2 }
  outline = Outline { rows: 2, row_words: shape.columns, choices }
  expect_as_modeled([shape, shape], [outline, outline], sweeps, holes, placed, memory)
}

// Twins have the same outline and are read alike. They often win with unlike paddings, if the holes
// are too tight for both to have the best.
test "twins agree with trying every arrangement" (seed: u64) {
  set_time_limit(120s)
  var rng = random.new(seed)
  (count, max_banks, allowance) = each((2, 12, 5), (3, 6, 2), (4, 4, 1))
  shape = Shape { rows: 2, columns: rng.between(1, 2), element_bytes: 1 }
  shapes = List.filled(count, shape)
  sweeps = List
    .filled_by(rng.between(1, 3), _ => samples.sweep(edit rng, shape, [], 2))
    .map(sweep => {
      reads = List.filled_by(count, at => sweep.reads.map(access => access.in_new(at))).join([])
      Sweep { ..sweep, reads }
    })

  // One of them may be read in a sweep of its own too.
  odd_one = rng.below(count)
  extra =
    List.filled(rng.below(2), Sweep { reads: [Read { position: odd_one, height: 2 }], steps: 1 })

  words = count * 2 * shape.columns + rng.below(count + 2)
  memory = Memory { words, banks: rng.between(2, max_banks), word_bytes: 1 }
  choices = Choices { alignment: 1, least_padding: 0, most_padding: allowance }
  outlines = List.filled(count, Outline { rows: 2, row_words: shape.columns, choices })
  expect_as_modeled(shapes, outlines, sweeps + extra, [Hole { start: 0, end: words }], [], memory)
}

// Paddings of 0 and 2 for the twins can't start as low as 1 and 1 do, but 2 and 0 start lower.
test "twins' paddings aren't ruled out by their starts before they've been swapped" {
  shape = Shape { rows: 2, columns: 2, element_bytes: 1 }
  (right, below, last) = (Read { column: 1 }, Read { row: 1 }, Read { row: 1, column: 1 })
  sweeps = [
    Sweep { reads: [right, right.in_new(1), Read {}.in_new(2)], steps: 1 },
    Sweep {
      reads: [Read {}, last, Read {}.in_new(1), last.in_new(1), Read {}.in_new(2)],
      steps: 1,
    },
    Sweep { reads: [below, below.in_new(1), below.in_new(2)], steps: 1 },
  ]

  choices = Choices { alignment: 1, least_padding: 0, most_padding: 2 }
  outlines = List.filled(3, Outline { rows: 2, row_words: 2, choices })
  holes = [Hole { start: 0, end: 7 }, Hole { start: 8, end: 17 }]
  walks = check(sweeps, [shape, shape, shape], _ => true)
  memory = Memory { words: 17, banks: 3, word_bytes: 1 }
  expected = Arrangement { starts: [0, 13, 9, 0], paddings: [2, 0, 0, 0] }
  expect best(outlines, walks, holes, memory) == expected

  var overlaps = Overlaps(walks, [1; max_arrays], memory)
  search = Search(outlines, walks, holes, memory, edit overlaps)
  expect search.choose_paddings([0; max_arrays], words: 12, edit overlaps)
    == Best { cost: Cost { stalls: 2, words: 14 }, found: expected }
}
