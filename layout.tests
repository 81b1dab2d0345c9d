const memory = Memory { words: 100, banks: 4, word_bytes: 4 }

test "a row is rounded up to whole words" {
  expect row_words(Shape { rows: 1, columns: 4, element_bytes: 3 }, memory) == 3
  expect row_words(Shape { rows: 1, columns: 5, element_bytes: 3 }, memory) == 4
}

test "an array may fill the memory, but no more" {
  expect row_words(Shape { rows: 10, columns: 40, element_bytes: 1 }, memory) == 10
  expect row_words(Shape { rows: 10, columns: 41, element_bytes: 1 }, memory) is none
  expect row_words(Shape { rows: 1, columns: 1 << 56, element_bytes: 1 << 56 }, memory) is none
}

test "padding follows each row but the last" {
  shape = Shape { rows: 3, columns: 5, element_bytes: 3 }
  layout = Layout { shape, word_bytes: 4, start_word: 10, row_words: 4, padding_words: 1 }
  expect layout.bytes() == 56 and layout.end_word() == 24
  expect layout.byte_address(0, 0) == 40 and layout.byte_address(2, 4) == 92
}
