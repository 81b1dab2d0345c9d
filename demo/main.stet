// Lays out the buffers of a camera's pipeline, once without padding and once with it.
import ../scratchpad { Array, Memory, Read, Scratchpad, Shape, Sweep }

fn print_array(name: Str, array: Array) {
  layout = array.layout
  place = "start {layout.start_word}, padding {layout.padding_words}"
  Console.print("  {name}: {place}, {layout.bytes()} bytes, {array.stalls} stalls")
}

fn lay_out(max_padding_words: Size) {
  Console.print("With up to {max_padding_words} words of padding:")
  var pad = Scratchpad(Memory { words: 4608, banks: 8, word_bytes: 4 })

  // A filter reads three rows of the sensor's 16-bit pixels at a time.
  filter = Sweep { reads: [Read.along_rows(0, count: 3)], steps: 64, passes: 62 }
  tile = Shape { rows: 64, columns: 64, element_bytes: 2 }
  raw = pad.allocate(tile, [filter], max_padding_words)
  print_array("raw", raw)

  // Each pixel of the dark frame is read with the raw pixel that it's subtracted from.
  pixel = Read.along_rows(0)
  subtract = Sweep { reads: [pixel, pixel.in_array(raw)], steps: 64, passes: 64 }
  dark = pad.allocate(tile, [subtract], max_padding_words)
  print_array("dark", dark)
  pad.free(raw)

  // The encoder reads a whole row of a block in one step, and later a whole column.
  by_row = Sweep { reads: [Read.down_columns(0, count: 8)], steps: 8, repeats: 64 }
  by_column = Sweep { reads: [Read.along_rows(0, count: 8)], steps: 8, repeats: 64 }
  block = Shape { rows: 8, columns: 8, element_bytes: 4 }
  print_array("block", pad.allocate(block, [by_row, by_column], max_padding_words))
}

fn main() {
  lay_out(0)
  lay_out(4)
}
