// The memory, the shape of an array, and where an array's elements lie.

pub type Count = Size where it >= 1

// A set of banks is kept in the bits of a u64.
pub const max_banks = 64

pub type BankCount = Int where 1 <= it <= max_banks

// Word number n of the memory is in bank n % banks.
pub data Memory { words: Size, banks: BankCount, word_bytes: Count }
  where words <= (1 << 56) / word_bytes  // Every byte's address is a Size.

pub data Shape { rows: Count, columns: Count, element_bytes: Count }

// Whether each byte of a row has an address.
pub spec fn Shape.has_addresses(self) -> Bool { @columns * @element_bytes <= 1 << 56 }

pub spec fn Shape.words_per_row(self, memory: Memory) -> Int {
  (@columns * @element_bytes).ceil_div(memory.word_bytes)
}

pub spec fn Shape.unpadded_words(self, memory: Memory) -> Int { @rows * @words_per_row(memory) }

// Returns how many words a row fills, or none if the array is larger than the whole memory.
pub fn row_words(shape: Shape, memory: Memory) -> Count? {
  claim (result is none) == (shape.unpadded_words(memory) > memory.words)
  claim if result is some(words) { words == shape.words_per_row(memory) }
  claim if result is some(words) { shape.rows * words * memory.word_bytes <= 1 << 56 }

  row_bytes = try shape.columns.checked_mul(shape.element_bytes)
  words = row_bytes.ceil_div(memory.word_bytes)
  if words <= memory.words / shape.rows { words } else { none }
}

// Returns how many words an array takes with this padding, or none if no memory has that many.
pub inline fn padded_words(rows: Count, row_words: Count, padding: Size) -> Count? {
  spec words = rows * row_words + (rows - 1) * padding
  claim (result is none) == (words > 1 << 56)
  claim if result is some(count) { count == words }

  all_but_last = try Size.of(try (rows - 1).checked_mul(row_words + padding))
  Count.of(all_but_last + row_words)
}

// Where an array lies. Each row begins on a word boundary, and its elements are packed together.
pub data Layout {
  shape: Shape,
  word_bytes: Count,
  start_word: Size,
  row_words: Count,
  padding_words: Size,  // These follow each row but the last.
}
  where shape.columns * shape.element_bytes <= row_words * word_bytes,
    // Every address is an Int. The first of these keeps the second within 128 bits.
    start_word + shape.rows * (row_words + padding_words) <= Int.max_value(),
    (start_word + shape.rows * (row_words + padding_words)) * word_bytes <= Int.max_value()

// The distance from the start of one row to the start of the next.
pub fn Layout.pitch_words(self) -> Int { @row_words + @padding_words }

// The words that the array takes, with its padding.
pub fn Layout.words(self) -> Int { (@shape.rows - 1) * @pitch_words() + @row_words }

// The bytes that the array takes, with its padding.
pub fn Layout.bytes(self) -> Int {
  claim result == (@end() - @start_word) * @word_bytes

  @words() * @word_bytes
}

// The first word after the array.
pub fn Layout.end_word(self) -> Int { @start_word + @words() }

// The address of an element's first byte, counted from the start of the memory.
pub fn Layout.byte_address(self, row: Size, column: Size) -> Int {
  require row < @shape.rows, column < @shape.columns
  claim @start_word * @word_bytes <= result <= @end() * @word_bytes - @shape.element_bytes

  (@start_word + row * @pitch_words()) * @word_bytes + column * @shape.element_bytes
}

// An element ends before any later one begins.
pub proof fn Layout.keeps_elements_apart(self, a: (Size, Size), b: (Size, Size)) {
  require a.0 < @shape.rows, a.1 < @shape.columns, b.0 < @shape.rows, b.1 < @shape.columns
  claim if a.0 < b.0 or (a.0 == b.0 and a.1 < b.1) {
    @byte_address(a.0, a.1) + @shape.element_bytes <= @byte_address(b.0, b.1)
  }

  prove (a.1 + 1) * @shape.element_bytes <= @row_words * @word_bytes <= @pitch_words() * @word_bytes
  prove if a.0 < b.0 {
    (a.0 + 1) * @pitch_words() * @word_bytes <= b.0 * @pitch_words() * @word_bytes
  }
}

// The same as end_word, for claims, where nothing can overflow.
pub spec fn Layout.end(self) -> Int {
  claim result > @start_word

  @start_word + @shape.rows * @row_words + (@shape.rows - 1) * @padding_words
}

pub spec fn Layout.covers(self, word: Int) -> Bool { @start_word <= word < @end() }

// Whether this lays out the shape in the memory's words, with no more padding than is allowed.
pub spec fn Layout.is_for(self, shape: Shape, memory: Memory, max_padding_words: Int) -> Bool {
  @shape == shape
    and @word_bytes == memory.word_bytes
    and @row_words == shape.words_per_row(memory)
    and @padding_words <= if shape.rows > 1 { max_padding_words } else { 0 }
}

// Whether the first row begins at a multiple of the alignment, and so does the second if there is
// one.
pub spec fn Layout.is_aligned(self, alignment: Count) -> Bool {
  @start_word % alignment == 0
    and (@shape.rows == 1 or (@row_words + @padding_words) % alignment == 0)
}
