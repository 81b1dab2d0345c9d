# scratchpad

An allocator for scratch memory whose consecutive words rotate among several banks. You ask for an
array and say what will be read together. It picks a start and a row padding among the free holes,
and returns the layout with the stalls to expect. The fewest stalls wins, then the fewest bytes,
then the lowest address. It hands out addresses, and holds none of the data.

In one step, the first word read from a bank is free, and each further word from that bank costs a
cycle. Reading the same word twice costs nothing.

## Using it

Add the package with `stet add DIR camera/scratchpad`, where DIR is this folder.

```stet
import camera/scratchpad { Memory, Read, Scratchpad, Shape, Sweep }

fn main() {
  var pad = Scratchpad(Memory { words: 8192, banks: 8, word_bytes: 4 })
  tile = Shape { rows: 64, columns: 64, element_bytes: 2 }

  // Three rows are read together, in 64 steps from left to right, and 62 passes down the tile.
  filter = Sweep { reads: [Read.along_rows(0, count: 3)], steps: 64, passes: 62 }
  raw = pad.allocate(tile, [filter], max_padding_words: 4)
  Console.print("padding {raw.layout.padding_words}, {raw.stalls} stalls")  // padding 1, 0 stalls

  // Row 0 of a new tile is read together with row 7 of the first.
  both = Sweep { reads: [Read.along_rows(0), Read.along_rows(7).in_array(raw)], steps: 64 }
  dark = pad.allocate(tile, [both])
  Console.print("pixel (0, 1) is at byte {dark.layout.byte_address(0, 1)}")  // 8450

  pad.free(raw)
}
```

demo/main.stet is a longer example. Build it with `stet build demo/main.stet -o tmp/demo`.

| Call | What it does |
|-|-|
| `Scratchpad(memory)` | Starts with every word free. A memory has 1 to 64 banks, and up to 2^56 bytes. |
| `allocate(shape, sweeps, max_padding_words)` | Returns an `Array`, with its `layout` and `stalls`. By default there are no sweeps and no padding. |
| `free(array)` | Gives the array's words back. |
| `has(array)`, `holes()` | Say whether an array is still allocated, and which words are free. |

A `Layout` has `start_word`, `padding_words`, `pitch_words()`, `bytes()` and
`byte_address(row, column)`. Each row begins on a word boundary. Elements may be of any size, so
they can share a word or straddle two.

A **sweep** is a loop of `steps` inside a loop of `passes`, all run `repeats` times. Its reads
happen together at each step, and separate sweeps never clash. A **read** is a block of elements
that makes one fixed move with each step, and another with each pass.

| To read | Write |
|-|-|
| Rows 4 to 6, left to right | `Read.along_rows(4, count: 3)` |
| Columns 0 and 8, top to bottom | `Read.down_columns(0), Read.down_columns(8)` |
| A row of an existing array | `Read.along_rows(0).in_array(raw)` |
| Each 2 x 2 block in turn | `Read { height: 2, width: 2, each_step: Move { right: 2 }, each_pass: Move { down: 2 } }` |
| The same element at every step | `Read { row: 1, column: 5 }` |

A call fails with a `Refusal`: `no_room`, `unknown_array`, `out_of_bounds` if a read leaves its
array, or `too_many_reads` if the sweeps read 2^63 bytes or more.

## Speed

Stalls are the words read less the banks kept busy. The words don't depend on the placement, so
they're counted once. The banks repeat, so just one period is evaluated for each padding, and that
serves every start. These times for one `allocate` of a 4096 x 4096 image are from bench/main.stet.

| Read together | 8 banks, 4-byte words | 64 banks, 16-byte words |
|-|-|-|
| Five rows, and a row of another array | 1 us | 9 us |
| A row, and a column of another array | 60 us | 0.5 s |
| Four rows and four columns of one array | 1.2 ms | 0.5 s |
| 16 rows, and 16 columns of another array, as 32 reads | 0.7 ms | 9 s |

Reads that go different ways have the longest period, of up to `banks * word_bytes` steps in as many
passes. If reads of one array move differently from pass to pass, their words are counted for each
pass.

## What's proved

These hold for every call that doesn't panic.
- Every array lies inside the memory, and shares no word with another array or a hole.
- Allocating or freeing one array leaves every other where it is. A refused call changes nothing.
- An array has the shape that was asked for, and no more padding than was allowed. Each element's
  address is inside the array.
- `no_room` means that no hole can hold the array, even unpadded.
- Allocating takes exactly the array's words. Freeing gives exactly those back, joined to the holes
  beside them.

## What's only tested

- The predicted stalls equal the count from stepping through the reads byte by byte.
- The chosen placement is the one found by trying every start and padding. Both of these compare
  the package with model.tests, on generated requests.
- A sweep is refused just when it should be, and the largest sizes don't overflow.

A number outside its type's range, such as 65 banks or 0 rows, is checked at run time and panics, as
does asking for the address of an element outside the array.
