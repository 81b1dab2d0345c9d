// Times requests for four planes of 1080 rows, in 32 banks of 16-byte words with an allowance of 3.
// It prints each stage's milliseconds, name and stalls. With an argument, it goes on to the slow
// ones.
import ../../scratchpad { Alignment, Memory, NewArray, Read, Scratchpad, Shape, Sweep }
import ../reads { across, of_each, window }

const memory = Memory { words: 4_000_000, banks: 32, word_bytes: 16 }
const plane = Shape { rows: 1080, columns: 1920, element_bytes: 1 }

fn wide(columns: Int) -> Shape { Shape { ..plane, columns } }
fn deep(element_bytes: Int) -> Shape { Shape { ..plane, element_bytes } }

fn time_stage(
  name: Str,
  before: Scratchpad,
  shapes: [Shape],
  sweeps: [Sweep],
  allowance: Size = 3,
  alignments: [Alignment] = [1, 1, 1, 1],
) {
  wanted = List.filled_by(4, at => {
    NewArray { shape: shapes[at], max_padding_words: allowance, alignment: alignments[at] }
  })

  var pad = copy before
  start = Clock.monotonic()
  found = pad.allocate_together(wanted, sweeps)
  Console.print("{(Clock.monotonic() - start).ms()} ms: {name}, {found.stalls} stalls")
  _ = Stdout.flush()
}

fn rows(count: Int) -> Read { Read.along_rows(0, count) }
fn square(reads: [Read]) -> Sweep { Sweep { reads, steps: 1072, passes: 1072 } }

// A memory whose holes have these sizes.
fn with_holes(sizes: [Int]) -> Scratchpad {
  var pad = Scratchpad(Memory { ..memory, words: sizes.sum() + sizes.size })
  gaps = sizes.map(columns => {
    gap = pad.allocate(Shape { rows: 1, columns, element_bytes: memory.word_bytes })
    _ = pad.allocate(Shape { rows: 1, columns: 1, element_bytes: 1 })
    gap
  })

  for gap in gaps { pad.free(gap) }
  pad
}

const alike = [plane, plane, plane, plane]
const unlike_widths = [plane, wide(2048), wide(2200), wide(2400)]
const unlike_depths = [plane, plane, deep(2), deep(2)]
const all_depths = [plane, deep(2), deep(3), deep(4)]

fn time_usual_stages() {
  empty = Scratchpad(memory)
  for count in [1, 3, 5, 7, 8, 9] {
    sweep = across(plane, of_each(rows(count)))
    time_stage("{count} rows", empty, alike, [sweep])
    time_stage("{count} rows, of different widths", empty, unlike_widths, [sweep])
    time_stage("{count} rows, of 1 and 2 bytes", empty, unlike_depths, [sweep])
    time_stage("{count} rows, in a tight memory", with_holes([4 * 130_679]), alike, [sweep])

    fragmented = with_holes(List.filled_by(20_000, n => if n % 1000 == 999 {
      130_679 + n / 1000
    } else {
      1 + n % 40
    }))

    time_stage("{count} rows, among 20,000 holes", fragmented, alike, [sweep])

    for columns in [1920, 2048, 2200] {
      var pad = Scratchpad(memory)
      beside =
        across(plane, of_each(rows(count)) + [rows(count).in_array(pad.allocate(wide(columns)))])
      time_stage("{count} rows, beside an existing plane {columns} wide", pad, alike, [beside])
    }

    time_stage("{count} x {count} windows", empty, alike, [across(plane, of_each(window(count)))])

    turned = of_each(rows(count))[..3] + [Read.down_columns(0).in_new(3)]
    time_stage("{count} rows, and a column of the last", empty, alike, [square(turned)])
    time_stage("{count} rows, and then columns", empty, alike, [
      sweep,
      square(of_each(Read.down_columns(0, count))),
    ])
    time_stage("{count} rows, with any padding", empty, alike, [sweep], allowance: 31)

    for step in [2, 3, 4, 32] {
      aligned = List.filled(4, Alignment(step))
      time_stage("{count} rows, aligned to {step}", empty, alike, [copy sweep], 31, aligned)
    }

    time_stage("{count} rows, aligned to 1, 2, 4 and 8", empty, alike, [sweep], 15, [1, 2, 4, 8])
  }
}

// In these the arrays drift past each other whatever their paddings are, so that most arrangements
// stall about as much as the best, and few can be ruled out early.
fn time_drifting_stages() {
  empty = Scratchpad(memory)
  three_rows = across(plane, of_each(rows(3)))
  time_stage("3 rows, of 1, 2, 3 and 4 bytes", empty, all_depths, [three_rows])
  time_stage(
    "3 rows, of 1 and 2 bytes, with an allowance of 7",
    empty,
    unlike_depths,
    [three_rows],
    7,
  )
  time_stage(
    "3 rows, of 1 and 2 bytes, in 64 banks",
    Scratchpad(Memory { ..memory, banks: 64 }),
    unlike_depths,
    [three_rows],
  )

  three_columns = of_each(Read.down_columns(0, 3))
  crossed = three_rows.reads[..2] + three_columns[2..]
  time_stage("3 rows of two, and 3 columns of two", empty, alike, [square(crossed)])

  var pad = Scratchpad(memory)
  other = rows(3).in_array(pad.allocate(wide(2200)))
  beside = across(plane, three_rows.reads + [other])
  time_stage("3 rows, of 1 and 2 bytes, beside an existing plane", pad, unlike_depths, [beside])
  time_stage(
    "3 rows of two and 3 columns of two, of different widths, beside an existing plane",
    pad,
    unlike_widths,
    [square(crossed + [other])],
  )
  time_stage("3 rows and 3 columns of each", empty, alike, [
    square(three_rows.reads + three_columns),
  ])
}

// In these the planes are alike and keep in step, but each has its own alignment and many paddings.
fn time_unlike_alignments() {
  empty = Scratchpad(memory)
  sweep = across(plane, of_each(rows(9)))
  powers = "9 rows, aligned to 1, 2, 4 and 8, with any padding"
  time_stage(powers, empty, alike, [sweep], 31, [1, 2, 4, 8])
  odd = "9 rows, aligned to 5, 7, 9 and 33, with any padding"
  time_stage(odd, empty, alike, [sweep], 1 << 56, [5, 7, 9, 33])
}

fn main() {
  time_usual_stages()
  if Env.args().is_empty() { return }
  time_drifting_stages()
  time_unlike_alignments()
}
