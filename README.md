# scratchpad

An allocator for scratch memory whose consecutive words rotate among several banks. You ask for an
array, or up to four at once, and say what will be read together. It picks a start and a row padding
among the free holes, and returns the layout with the stalls to expect. The fewest stalls wins, then
the fewest bytes, then the lowest address. It hands out addresses, and holds none of the data.

In one step, the first word read from a bank is free, and each further word from that bank costs a
cycle. Reading the same word twice costs nothing.

## Using it

Add the package with `stet add DIR camera/scratchpad`, where DIR is this folder. **With nothing
cached, that and your first `stet build` take 33 to 53 s on 4 cores,** nearly all of it in
`stet add`. Later builds take from under a second to about 6 s. Your first `stet release` or
`stet prove` takes 4 to 7 minutes more, since it proves the claims that your program relies on.

`stet add` doesn't prove the package's claims, so it reports "1 loop that may not terminate", and
some 130 unproved guards. But `allocate`, `allocate_together` and `free` are proved to end, and the
only ways to panic are those under "What's checked at run time".

```stet
import camera/scratchpad { Memory, Read, Scratchpad, Shape, Sweep }

fn main() {
  var pad = Scratchpad(Memory { words: 8192, banks: 8, word_bytes: 4 })
  tile = Shape { rows: 64, columns: 64, element_bytes: 2 }

  // Three rows are read together, in 64 steps from left to right, and 62 passes down the tile.
  filter = Sweep { reads: [Read.along_rows(0, count: 3)], steps: 64, passes: 62 }
  raw = pad.allocate(tile, [filter], max_padding_words: 4)
  Console.print("padding {raw.layout.padding_words}, {raw.stalls} stalls")  // padding 1, 0 stalls

  // Row 0 of a new tile is read together with row 7 of the first.
  both = Sweep { reads: [Read.along_rows(0), Read.along_rows(7).in_array(raw)], steps: 64 }
  dark = pad.allocate(tile, [both])
  Console.print("pixel (0, 1) is at byte {dark.layout.byte_address(0, 1)}")  // 8450

  pad.free(raw)
}
```

If a stage reads several new arrays together, ask for them in one request, so that none is placed
blind:

```stet
import camera/scratchpad { Memory, NewArray, Read, Scratchpad, Shape, Sweep }

fn main() {
  var pad = Scratchpad(Memory { words: 8192, banks: 8, word_bytes: 4 })
  tile = NewArray { shape: Shape { rows: 64, columns: 64, element_bytes: 2 }, max_padding_words: 3 }

  // One row of the first array is read with three rows of each of the others.
  three_rows = Read.along_rows(0, count: 3)
  reads = [Read.along_rows(0).in_new(0), three_rows.in_new(1), three_rows.in_new(2)]
  stage = pad.allocate_together([tile, tile, tile], [Sweep { reads, steps: 64, passes: 62 }])
  Console.print("starts {stage.arrays.map(array => array.layout.start_word)}")  // [0, 2113, 4228]

  // An empty list places nothing, and tells the stalls of sweeps over existing arrays.
  (first, second) = (stage.arrays[0], stage.arrays[1])
  pair = [Read.along_rows(1).in_array(first), Read.along_rows(0).in_array(second)]
  later = pad.allocate_together([], [Sweep { reads: pair, steps: 64, passes: 63 }])
  Console.print("stalls {stage.sweep_stalls}, then {later.sweep_stalls}")  // [0], then [4032]

  for array in stage.arrays { pad.free(array) }
}
```

All the arrays are placed, or none. They may share a hole, and lie in any order. The fewest stalls
in total wins, then the fewest bytes, then the lowest start for the first array, for the second and
so on, and then likewise the least padding.

If rows have to begin at round addresses, give an array an **alignment, in words**, from 1 to 4096.
Each of its rows then begins at a word whose number is a multiple of that:

```stet
import camera/scratchpad { Memory, NewArray, Scratchpad, Shape }

fn main() {
  var pad = Scratchpad(Memory { words: 8192, banks: 8, word_bytes: 4 })
  table = Shape { rows: 3, columns: 5, element_bytes: 4 }

  // A row fills 5 words, so it takes 3 words of padding to begin every 16 bytes.
  one = pad.allocate(table, max_padding_words: 3, alignment: 4)
  Console.print("padding {one.layout.padding_words}, {one.layout.bytes()} bytes")  // 3, 84

  // Each array in a list has its own alignment. A single row needs no allowance.
  line = NewArray { shape: Shape { ..table, rows: 1 }, alignment: 32 }
  pair = NewArray { shape: table, max_padding_words: 1, alignment: 2 }
  stage = pad.allocate_together([line, pair])
  Console.print("starts {stage.arrays.map(array => array.layout.start_word)}")  // [32, 38]
}
```

The padding that this takes counts against your allowance, and in the array's bytes. An allowance of
one less than the alignment is always enough. Words that are skipped before the array stay free. An
alignment that shares a factor with the number of banks leaves fewer banks for rows to begin in, so
it can cost stalls.

demo/main.stet is a longer example. Build it with `stet build demo/main.stet -o tmp/demo`.

| Call | What it does |
|-|-|
| `Scratchpad(memory, label)` | Starts with every word free. A memory has 1 to 64 banks, and up to 2^56 bytes. The label is any Int, and is 0 by default. `pad.label` reads it back. |
| `allocate(shape, sweeps, max_padding_words, alignment)` | Returns an `Array`, with its `layout` and `stalls`. By default there are no sweeps and no padding, and the alignment is 1. |
| `allocate_together(wanted, sweeps)` | Places a list of up to four `NewArray`s. Returns an `Allocation`, with the `arrays` and the `sweep_stalls` in your order, and the total `stalls`, which is also each array's. |
| `free(array)` | Gives the array's words back. |
| `has(array)`, `holes()` | Say whether an array is still allocated, and which words are free. |

A `Layout` has `start_word`, `padding_words`, `pitch_words()`, `bytes()` and
`byte_address(row, column)`. Each row begins on a word boundary. Elements may be of any size, so
they can share a word or straddle two.

A **sweep** is a loop of `steps` inside a loop of `passes`, all run `repeats` times. Its reads
happen together at each step, and separate sweeps never clash. A **read** is a block of elements
that makes one fixed move with each step, and another with each pass.

| To read | Write |
|-|-|
| Rows 4 to 6, left to right | `Read.along_rows(4, count: 3)` |
| Columns 0 and 8, top to bottom | `Read.down_columns(0), Read.down_columns(8)` |
| A row of an existing array | `Read.along_rows(0).in_array(raw)` |
| A row of the second new array in the list | `Read.along_rows(0).in_new(1)`. A read that names no array means position 0. |
| Each 2 x 2 block in turn | `Read { height: 2, width: 2, each_step: Move { right: 2 }, each_pass: Move { down: 2 } }` |
| The same element at every step | `Read { row: 1, column: 5 }` |

A call fails with a `Refusal`, and reports the first of these that applies:
1. `too_many_arrays`, if there are more than four.
2. `no_room`, if an array is larger than the whole memory, even without padding.
3. `cannot_align`, if no padding within an array's allowance aligns its rows.
4. For the first bad read: `unknown_array` if its array isn't allocated or its position isn't in the
   list, `out_of_bounds` if it leaves its array, or `too_many_reads` if it brings the request's
   sweeps to 2^63 bytes or more.
5. `no_room`, if no aligned arrangement of the arrays fits the holes.

**If you have several scratchpads, give each its own label.** A scratchpad treats an array from
another label as it does a freed one: `has` says no, and `free` fails with `unknown_array`, as does
a request if a read names it. The label has no effect on layouts or stalls.

```stet
var left = Scratchpad(memory, label: 1), right = Scratchpad(memory, label: 2)
raw = left.allocate(tile)
right.free(raw)  // This fails with unknown_array, whatever right holds.
```

Scratchpads with the same label may still mistake each other's arrays, so that one frees its own
when it's given the other's. That includes any two with no label, and copies. A copy keeps its
label, and accepts the arrays that the original held.

## Speed

bench/modes/main.stet lays out a camera's pipeline, with 2,000 allocations in each of three memories
of 8 to 32 banks. That takes 10 ms in all, and the program peaks at 0.5 MB.

The banks repeat, so just one period is evaluated. Neighboring reads that move together, such as the
elements of a window, are first joined into a block. A sweep of one block or two is then counted for
every padding and start at once, if:
- the memory has 4, 8, 16, 32 or 64 banks, and its words are a power of two up to 64 bytes;
- `steps * passes * repeats` is at most 2^30, and the request's pairs of blocks can't clash 2^32
  times;
- where there are two blocks, each goes along rows or down columns. If both are in the new array,
  there has to be one of each kind, or both have to be in the same single row.

Other sweeps get the same exact answer, but most are counted for one padding at a time. These times
for one `allocate` of a 4096 x 4096 image are from bench/main.stet. The last row and the last column
are counted that slower way.

| Read together | 8 banks, 4-byte words | 64 banks, 16-byte words | 12 banks, 3-byte words |
|-|-|-|-|
| Two rows | 0.1 us | 0.2 us | 0.4 us |
| Five rows, and a row of another array | 0.4 us | 2 us | 1.7 us |
| A row, and a column of another array | 0.2 us | 3 us | 30 us |
| Four rows and four columns of one array | 0.8 us | 8 us | 40 us |
| 16 separate rows, and 16 columns of another array | 0.2 ms | 0.4 s | 0.4 ms |

The slower way takes longest on reads that go different ways, whose period is up to
`banks * word_bytes` steps in as many passes. It merges the steps that the banks can't tell apart,
and likewise the passes, but these are still slow:
- Rows and columns of two arrays, all four read together, may leave nothing to merge. One of each
  takes 0.15 s in 32 banks of 16-byte words, and 13 s in 64 banks of 64-byte words. Reads that move
  within a word in both loops merge little too.
- Reads of one array that move differently are stepped through where they cross, which takes long if
  they're thousands of elements wide. Their period also grows with the size of their steps.

### Several arrays at once

A list of one uses the search above. For more, paddings and then start banks are chosen one array at
a time. The most promising paddings are followed up first, and a choice is dropped as soon as it
can't win. These times for one `allocate_together` are from bench/stages/main.stet. Unless they say
otherwise, they're for four planes of 1080 x 1920 bytes with an allowance of 3, in 32 banks of
16-byte words. Each is the longest for 1 to 9 rows.

| Read together | Time |
|-|-|
| Rows of each, with an allowance of 3 or 31 | under 1 ms |
| The same, and then columns of each in a second sweep | under 1 ms |
| A square window of each | under 1 ms |
| Rows of each, all aligned to 2, 3, 4 or 32, with an allowance of 31 | 2 ms |
| Rows of planes aligned to 1, 2, 4 and 8, with an allowance of 15 | 2 ms |
| Rows of each, among 20,000 holes | 2 ms |
| Rows of each, and of an existing plane | 3 ms |
| Rows of each, in a memory that's too tight for the best paddings | 10 ms |
| Rows of three, and a column of the fourth | 10 ms |
| Rows of planes of 1 and 2 bytes per pixel | 20 ms |
| Rows of planes of four different widths | 30 ms |

It's slower when arrays drift past each other whatever their paddings are, as rows and columns do,
or pixels of different sizes, or a table that's read at every step. Most arrangements then stall
about as much as the best, so few are dropped early. Nothing in these two tables takes over 15 MB.

| Three rows or columns of each | Time |
|-|-|
| Rows of two, and columns of two | 0.1 s |
| The same, of four widths and beside an existing plane | 0.1 s |
| Rows of 1 and 2 bytes per pixel, beside an existing plane or in 64 banks | 0.1 s |
| Rows of 1 and 2 bytes per pixel, with an allowance of 7 | 0.2 s |
| Rows of 1, 2, 3 and 4 bytes per pixel | 0.2 s |
| Both rows and columns of each | 0.5 s |

bench/hard/main.stet has requests with large allowances or wide words. Each figure is the most for
any order of the list, and the memory is the whole program's. Words are of 16 bytes unless it says.

| Case | Read together | Banks | Allowance | Time | Memory |
|-|-|-|-|-|-|
| 1 | A row and a column of each of four 3000 x 4000 planes, in 64-byte words | 64 | 0 | 3 s | 35 MB |
| 2 | The same, with three rows and three columns of each | 64 | 0 | 9 s | 40 MB |
| 3 | Two transposes that share no array | 32 | 31 | 0.5 s | 5 MB |
| 4 | The same, in a tight memory | 32 | 31 | 30 ms | 2 MB |
| 5 | 3 x 3 windows of three planes, and a table of weights | 32 | 31 | 1 s | 3 MB |
| 6 | 7 x 7 windows of four planes, and of an existing one | 64 | 15 | 0.4 s | 2 MB |
| 7 | Windows of 3, 9, 9 and 7 | 32 | 31 | 3 ms | 2 MB |
| 8 | Three rows of four planes, one of them aligned | 64 | 63 | 25 ms | 2 MB |

Of 200 requests like cases 3 to 8, with other sizes, windows, banks and allowances, the slowest took
6 s. **These kinds are still slow:**
- Three or four arrays that drift past each other, if they're read in several different ways, have
  several sizes of pixel, or drift in several sweeps. The time grows with the product of their
  numbers of paddings, and steeply with the banks and beside an existing array. It can reach
  minutes, so keep those allowances small.
- Cases 1 and 2 with an allowance, since each way to pad the four takes as long again. An allowance
  of 1 makes case 1 take a minute.
- The same with many rows and columns of each, since the time grows with the fourth power of their
  number. Nine of each take 10 s and 85 MB even in 16-byte words, and minutes in 64-byte words.
- Four drifting arrays beside an existing one in 64 banks, which is also the only kind that's been
  seen to pass 100 MB. Case 1 beside a row of an existing plane takes 45 s and 210 MB.

## What's proved

- Every array lies inside the memory, and shares no word with another array or a hole. No two
  elements share a byte, and every word is either free or in an array.
- Allocating or freeing arrays leaves every other where it is. A refused call changes nothing,
  and a freed array is never accepted again.
- A scratchpad's label never changes. It never has, frees or reads an array that was allocated under
  another label, and arrays from different labels are never equal.
- An array has the shape that was asked for, rows of as few words as will hold them, and no more
  padding than was allowed. `byte_address` puts each element in the banks where its stalls are
  counted.
- Every row of an array begins at a multiple of its alignment.
- Allocating takes exactly the array's words. Freeing gives exactly those back, joined to the holes
  beside them.
- A request is accepted if all of these hold, and refused otherwise:
  - It has at most four arrays.
  - They can all fit in the holes, aligned and within their padding allowances.
  - Each read is of an allocated array or one in the request, and stays inside it at every step.
  - The reads come to under 2^63 bytes.
- A refusal's reason is true, and `out_of_bounds` names a read that does leave its array.
  `cannot_align` is reported whenever no allowed padding aligns one of the arrays, unless there are
  too many arrays or one is larger than the memory.
- `allocate_together` places all of its arrays or none, and returns them in the list's order. It
  reports the five kinds of fault in the order above. It gives a count for each sweep, and the total
  and each array's stalls are their sum.
- **If the stalls are counted exactly, `allocate`'s placement is the best.** No other aligned start
  and allowed padding that fits has fewer stalls, or as few in fewer bytes, or ties on both at a
  lower address. The array's `stalls` are then those that you'd count by stepping through its reads.
- `allocate`, `allocate_together` and `free` always end, though the proof doesn't say how soon.
- No index or conversion is out of range and nothing overflows, apart from the cases under "What's
  checked at run time".

**No proof says that the stalls are counted exactly,** or that `allocate_together` picks the best
arrangement, even for a list of one. Both are only tested.

## What's only tested

- **That the counts are exact.** They're compared with model.tests, which steps through the reads
  byte by byte, for 1 to 64 banks, words of 1 to 128 bytes, and arrays, moves and repeats of every
  magnitude. A `tested claim` in scratchpad.tests also compares every count of a small request with
  stepping.stet, which is what the proofs mean by stalls.
- Sweeps that are too long to step through are checked by counting them both ways, at up to 2^30
  steps, and on a few cases that were worked out by hand, up to 2^63 - 1 bytes.
- That the whole of `allocate` agrees with trying every start and padding, in up to 64 banks, with
  alignments of up to 64. Larger ones are checked on a few cases that were worked out by hand.
- **That `allocate_together`'s arrangement is the best, and that each sweep's stalls are exact.**
  It's compared with trying every arrangement and stepping through it, for small arrays: two in up
  to 16 banks, three in up to 6, and four in up to 4, with alignments of up to 6. Its counts are
  compared with stepping in up to 64.
- That the stages in the first table for several arrays take under two seconds.
- That cases 1 to 8 take under 100 MB and 10 s, or a minute for case 2, in every order, and that 62
  drawn requests like them take under 100 MB and 20 s. slow/hard_requests.sh has the slower orders.
- That `allocate` answers long sweeps quickly, apart from the slow cases above, and gives the same
  array with their steps and passes swapped.
- That the label has no effect on a layout or its stalls.
- Which read is reported when several are bad, and the order of `allocate`'s other faults.

## What's checked at run time

Apart from running out of memory or stack, these are the only ways to panic:
- Making a value outside its type's range, such as 65 banks, 0 rows, an alignment of 4097, or a
  `Layout` of your own whose addresses don't fit an Int, or asking for the address of an element
  outside the array.
- A total of words, banks or stalls that doesn't fit an Int, or negative stalls from the slower way
  of counting, or a bank or a byte that's out of range as several arrays' steps are listed. Only a
  miscount should cause that, but that isn't proved.
- Allocating 2^63 arrays from one scratchpad.
