import ./scratchpad { Memory, Read, Scratchpad, Shape, Sweep }

const memory = Memory { words: 1024, banks: 8, word_bytes: 4 }
const square = Shape { rows: 4, columns: 4, element_bytes: 4 }

test "a label is any whole number, and is kept" {
  label = each(Int.min_value(), -1, 0, 1, Int.max_value())
  var pad = Scratchpad(memory, label)
  pad.free(pad.allocate(square))
  expect pad.label == label
}

test "without a label, it's 0" { expect Scratchpad(memory).label == 0 }

test "README.md's example is laid out the same under a label" {
  var pad = Scratchpad(Memory { words: 8192, banks: 8, word_bytes: 4 }, label: 7)
  tile = Shape { rows: 64, columns: 64, element_bytes: 2 }
  filter = Sweep { reads: [Read.along_rows(0, count: 3)], steps: 64, passes: 62 }
  raw = pad.allocate(tile, [filter], max_padding_words: 4)
  expect raw.layout.padding_words == 1 and raw.stalls == 0

  both = Sweep { reads: [Read.along_rows(0), Read.along_rows(7).in_array(raw)], steps: 64 }
  expect pad.allocate(tile, [both]).layout.byte_address(0, 1) == 8450
}
