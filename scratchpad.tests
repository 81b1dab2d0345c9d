fn four_banks(words: Size) -> Scratchpad { Scratchpad(Memory { words, banks: 4, word_bytes: 4 }) }

// An array with one element in each word.
fn grid(rows: Int, columns: Int) -> Shape { Shape { rows, columns, element_bytes: 4 } }

test "arrays fill the memory to its last word" {
  var pad = four_banks(10)
  expect pad.allocate(grid(2, 3)).layout.start_word == 0
  expect pad.allocate(grid(1, 5)) fails :no_room
  expect pad.allocate(grid(1, 4)).layout.start_word == 6
  expect pad.holes().is_empty()
}

test "arrays aren't moved to make room" {
  var pad = four_banks(9)
  left = pad.allocate(grid(1, 4))
  middle = pad.allocate(grid(1, 1))
  pad.free(left)
  expect pad.allocate(grid(1, 5)) fails :no_room
  pad.free(middle)
  expect pad.allocate(grid(3, 3)).layout.start_word == 0
}

test "freeing an array twice doesn't free the one that took its place" {
  var pad = four_banks(4)
  first = pad.allocate(grid(1, 4))
  pad.free(first)
  second = pad.allocate(grid(1, 4))
  expect pad.free(first) fails :unknown_array
  expect pad.has(second) and pad.holes().is_empty()
}

test "another scratchpad's array isn't freed" {
  var pad = four_banks(8), other = four_banks(8)
  _ = pad.allocate(grid(1, 4))
  expect pad.free(other.allocate(grid(1, 8))) fails :unknown_array
}
