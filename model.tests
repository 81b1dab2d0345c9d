// The spec, done the slow and plain way. It reads the package's records, and calls none of its
// code.

import ./layout { Layout, Memory, Shape }
import ./refusal { Refusal }
import ./sweep { Sweep }

// Steps through a sweep byte by byte, and returns the different words that each step reads.
pub fn words_by_step(sweep: Sweep, new_arrays: [Layout], memory: Memory) -> List<List<Int>> {
  var steps = List<List<Int>>()
  for _ in 0..sweep.repeats {
    for pass in 0..sweep.passes {
      for step in 0..sweep.steps { steps.push(words_at(sweep, pass, step, new_arrays, memory)) }
    }
  }

  steps
}

fn words_at(sweep: Sweep, pass: Int, step: Int, new_arrays: [Layout], memory: Memory) -> List<Int> {
  var words = List<Int>()
  for access in sweep.reads {
    target = access.array?.layout else new_arrays[access.position]
    element_bytes = target.shape.element_bytes
    top = access.row + pass * access.each_pass.down + step * access.each_step.down
    left = access.column + pass * access.each_pass.right + step * access.each_step.right
    for row in top..top + access.height {
      row_start = target.start_word + row * (target.row_words + target.padding_words)
      for byte in left * element_bytes..(left + access.width) * element_bytes {
        words.push_unique(row_start + byte / memory.word_bytes)
      }
    }
  }

  words
}

// A word stalls if an earlier word of its step is in the same bank.
pub fn stalls(sweeps: [Sweep], new_arrays: [Layout], memory: Memory) -> Int {
  var total = 0
  for each in sweeps {
    for words in words_by_step(each, new_arrays, memory) {
      for index, word in words {
        if words[..index].any(other => other % memory.banks == word % memory.banks) { total += 1 }
      }
    }
  }

  total
}

fn words_taken(of: Layout) -> Int {
  of.shape.rows * of.row_words + (of.shape.rows - 1) * of.padding_words
}

// Says for each word of the memory whether it's free.
pub fn free_words(memory: Memory, placed: [Layout]) -> List<Bool> {
  List.filled_by(memory.words, word => {
    not placed.any(each => each.start_word <= word < each.start_word + words_taken(each))
  })
}

// Steps through the sweeps at every start and padding that fits, and returns the best of them.
pub fn best_layout(
  shape: Shape,
  sweeps: [Sweep],
  max_padding_words: Int,
  memory: Memory,
  placed: [Layout],
  alignment: Int = 1,
) -> Layout? {
  fitting_layouts(shape, max_padding_words, alignment, memory, placed).min_by(each => {
    (stalls(sweeps, [each], memory), words_taken(each) * memory.word_bytes, each.start_word)
  })
}

fn words_in_row(shape: Shape, memory: Memory) -> Int {
  var words = 1
  while words * memory.word_bytes < shape.columns * shape.element_bytes { words += 1 }
  words
}

fn rows_are_aligned(rows: Int, start: Int, pitch: Int, alignment: Int) -> Bool {
  for row in 0..rows {
    if (start + row * pitch) % alignment != 0 { return false }
  }

  true
}

// Why arrays for which there's no layout are refused, if their sweeps are good.
pub fn why_refused(
  shapes: [Shape],
  allowances: [Int],
  alignments: [Int],
  memory: Memory,
) -> Refusal {
  if shapes.any(shape => shape.rows * words_in_row(shape, memory) > memory.words) {
    return :no_room
  }

  for at, shape in shapes {
    pitches = List.filled_by(allowances[at] + 1, padding => words_in_row(shape, memory) + padding)
    if not pitches.any(pitch => rows_are_aligned(shape.rows, 0, pitch, alignments[at])) {
      return :cannot_align
    }
  }

  :no_room
}

fn fitting_layouts(
  shape: Shape,
  max_padding_words: Int,
  alignment: Int,
  memory: Memory,
  placed: [Layout],
) -> List<Layout> {
  is_free = free_words(memory, placed)
  (word_bytes, row_words) = (memory.word_bytes, words_in_row(shape, memory))
  var fitting = List<Layout>()
  for start_word in 0..memory.words {
    for padding_words in 0..=max_padding_words {
      if not rows_are_aligned(shape.rows, start_word, row_words + padding_words, alignment) {
        continue
      }

      candidate = Layout { shape, word_bytes, start_word, row_words, padding_words }
      end = start_word + words_taken(candidate)
      if end <= memory.words and not is_free[start_word..end].has(false) { fitting.push(candidate) }
    }
  }

  fitting
}

// Tries every arrangement of several arrays that fits, and returns the best of them.
pub fn best_layouts(
  shapes: [Shape],
  allowances: [Int],
  alignments: [Int],
  sweeps: [Sweep],
  memory: Memory,
  placed: [Layout],
) -> List<Layout>? {
  var arrangements: List<List<Layout>> = [[]]
  for position, shape in shapes {
    candidates = fitting_layouts(shape, allowances[position], alignments[position], memory, placed)
    arrangements = arrangements.flat_map(earlier => {
      candidates
        .filter(next => earlier.all(each => are_apart(each, next)))
        .map(next => earlier + [next])
    })
  }

  // Stepping is slow, so it's done once for the arrangements whose rows begin in the same banks.
  var counted = Map<List<(Int, Size)>, Int>()
  ranks = arrangements.map(layouts => {
    banks = layouts.map(each => (each.start_word % memory.banks, each.padding_words))
    (
      counted.get_or_insert_by(banks, () => stalls(sweeps, layouts, memory)),
      layouts.sum(each => words_taken(each) * memory.word_bytes),
      layouts.map(each => each.start_word),
      layouts.map(each => each.padding_words),
    )
  })

  arrangements[try ranks.find_min_by(rank => rank)]
}

fn are_apart(a: Layout, b: Layout) -> Bool {
  a.start_word + words_taken(a) <= b.start_word or b.start_word + words_taken(b) <= a.start_word
}
