# scratchpad

This package decides where arrays go in a signal processor's scratch memory, so that reading them
wastes as few cycles as it can.

Consecutive words of that memory rotate among several banks. In one step, the first word that's read
from each bank is free, and each further word costs a cycle, which is called a **stall**. So three
words in one bank cost two stalls, and so do two words in each of two banks. Reading the same word
twice costs nothing.

You ask for an array, or up to four at once, and say what will be read together. The package picks a
start among the free holes, and a padding to go after each row. It returns that layout with the
stalls to expect. The fewest stalls wins, then the fewest bytes, then the lowest address. It only
hands out addresses, and holds none of your data.

## Placing an array

Add the package to your project with `stet add DIR camera/scratchpad`, where DIR is this folder.
Then put this in src/main.stet, build it with `stet build`, and run tmp/main.

```stet
import camera/scratchpad { Memory, Read, Scratchpad, Shape, Sweep }

fn main() {
  var pad = Scratchpad(Memory { words: 8192, banks: 8, word_bytes: 4 })
  tile = Shape { rows: 64, columns: 64, element_bytes: 2 }

  // Three rows are read together, in 64 steps from left to right, and 62 passes down the tile.
  filter = Sweep { reads: [Read.along_rows(0, count: 3)], steps: 64, passes: 62 }
  raw = pad.allocate(tile, [filter], max_padding_words: 4)
  Console.print("padding {raw.layout.padding_words}, {raw.stalls} stalls")

  // Row 0 of a new tile is read together with row 7 of the first.
  both = Sweep { reads: [Read.along_rows(0), Read.along_rows(7).in_array(raw)], steps: 64 }
  dark = pad.allocate(tile, [both])
  Console.print("pixel (0, 1) is at byte {dark.layout.byte_address(0, 1)}")

  pad.free(raw)
}
```

It prints:

```text
padding 1, 0 stalls
pixel (0, 1) is at byte 8450
```

`max_padding_words` is your **allowance**, which is the most words that may be left unused after
each row. Without it, the filter's three rows would all be in one bank. The second tile needs no
padding, since it can start in a bank that row 7 of the first isn't using.

## Placing several arrays together

If a stage reads several new arrays together, ask for them in one request, so that none is placed
blind:

```stet
import camera/scratchpad { Memory, NewArray, Read, Scratchpad, Shape, Sweep }

fn main() {
  var pad = Scratchpad(Memory { words: 8192, banks: 8, word_bytes: 4 })
  tile = NewArray { shape: Shape { rows: 64, columns: 64, element_bytes: 2 }, max_padding_words: 3 }

  // One row of the first array is read with three rows of each of the others.
  three_rows = Read.along_rows(0, count: 3)
  reads = [Read.along_rows(0).in_new(0), three_rows.in_new(1), three_rows.in_new(2)]
  stage = pad.allocate_together([tile, tile, tile], [Sweep { reads, steps: 64, passes: 62 }])
  Console.print("starts {stage.arrays.map(array => array.layout.start_word)}")  // [0, 2113, 4228]

  // An empty list places nothing, and tells the stalls of sweeps over existing arrays.
  (first, second) = (stage.arrays[0], stage.arrays[1])
  pair = [Read.along_rows(1).in_array(first), Read.along_rows(0).in_array(second)]
  later = pad.allocate_together([], [Sweep { reads: pair, steps: 64, passes: 63 }])
  Console.print("stalls {stage.sweep_stalls}, then {later.sweep_stalls}")  // [0], then [4032]

  for array in stage.arrays { pad.free(array) }
}
```

All the arrays are placed, or none. They may share a hole, and lie in any order. The fewest stalls
in total wins, then the fewest bytes, then the lowest start for the first array, for the second and
so on, and then likewise the least padding.

## Aligning rows

If rows have to begin at round addresses, give an array an **alignment, in words**, from 1 to 4096.
Each of its rows then begins at a word whose number is a multiple of that:

```stet
import camera/scratchpad { Memory, NewArray, Scratchpad, Shape }

fn main() {
  var pad = Scratchpad(Memory { words: 8192, banks: 8, word_bytes: 4 })
  table = Shape { rows: 3, columns: 5, element_bytes: 4 }

  // A row fills 5 words, so it takes 3 words of padding to begin every 16 bytes.
  one = pad.allocate(table, max_padding_words: 3, alignment: 4)
  Console.print("padding {one.layout.padding_words}, {one.layout.bytes()} bytes")  // 3, 84

  // Each array in a list has its own alignment. A single row needs no allowance.
  line = NewArray { shape: Shape { ..table, rows: 1 }, alignment: 32 }
  pair = NewArray { shape: table, max_padding_words: 1, alignment: 2 }
  stage = pad.allocate_together([line, pair])
  Console.print("starts {stage.arrays.map(array => array.layout.start_word)}")  // [32, 38]
}
```

The padding that this takes counts against your allowance, and in the array's bytes. An allowance of
one less than the alignment is always enough. Words that are skipped before the array stay free. An
alignment that shares a factor with the number of banks leaves fewer banks for rows to begin in, so
it can cost stalls.

demo/main.stet is a longer example. Build it with `stet build demo/main.stet -o tmp/demo`.

## Calls, sweeps and refusals

| Call | What it does |
|-|-|
| `Scratchpad(memory, label)` | Starts with every word free. A memory has 1 to 64 banks, and up to 2^56 bytes. The label is any Int, and is 0 by default. `pad.label` reads it back. |
| `allocate(shape, sweeps, max_padding_words, alignment)` | Returns an `Array`, with its `layout` and `stalls`. By default there are no sweeps and no padding, and the alignment is 1. |
| `allocate_together(wanted, sweeps)` | Places a list of up to four `NewArray`s. Returns an `Allocation`, with the `arrays` and the `sweep_stalls` in your order, and the total `stalls`, which is also each array's. |
| `free(array)` | Gives the array's words back. |
| `has(array)`, `holes()` | Say whether an array is still allocated, and which words are free. |

A `Layout` has `start_word`, `padding_words`, `pitch_words()`, `bytes()` and
`byte_address(row, column)`. Each row begins on a word boundary. Elements may be of any size, so
they can share a word or straddle two.

A **sweep** is a loop of `steps` inside a loop of `passes`, all run `repeats` times. Its reads
happen together at each step, and separate sweeps never clash. A **read** is a block of elements
that makes one fixed move with each step, and another with each pass.

| To read | Write |
|-|-|
| Rows 4 to 6, left to right | `Read.along_rows(4, count: 3)` |
| Columns 0 and 8, top to bottom | `Read.down_columns(0), Read.down_columns(8)` |
| A row of an existing array | `Read.along_rows(0).in_array(raw)` |
| A row of the second new array in the list | `Read.along_rows(0).in_new(1)`. A read that names no array means position 0. |
| Each 2 x 2 block in turn | `Read { height: 2, width: 2, each_step: Move { right: 2 }, each_pass: Move { down: 2 } }` |
| The same element at every step | `Read { row: 1, column: 5 }` |

A call fails with a `Refusal`, and reports the first of these that applies:
1. `too_many_arrays`, if there are more than four.
2. `no_room`, if an array is larger than the whole memory, even without padding.
3. `cannot_align`, if no padding within an array's allowance aligns its rows.
4. For the first bad read: `unknown_array` if its array isn't allocated or its position isn't in the
   list, `out_of_bounds` if it leaves its array, or `too_many_reads` if it brings the request's
   sweeps to 2^63 bytes or more.
5. `no_room`, if no aligned arrangement of the arrays fits the holes.

**If you have several scratchpads, give each its own label.** A scratchpad treats an array from
another label as it does a freed one: `has` says no, and `free` fails with `unknown_array`, as does
a request if a read names it. The label has no effect on layouts or stalls.

Scratchpads with the same label may still mistake each other's arrays, so that one frees its own
when it's given the other's. That includes any two with no label, and copies. A copy keeps its
label, and accepts the arrays that the original held.

## Speed

The banks repeat, so a long sweep usually takes no longer than a short one. There's no limit on
work, so a slow request still gets its exact answer, however long that takes.

**Most requests are quick.** One `allocate` usually takes microseconds, even for a 4096 x 4096
image. It's quickest for a sweep of one or two reads, if the memory has 4, 8, 16, 32 or 64 banks and
its words are a power of two up to 64 bytes. Neighboring reads that move together count as one.

One `allocate_together` for four planes of 1080 x 1920 pixels, in 32 banks, takes a few milliseconds
if it reads rows or windows of planes that are alike. Arrays **drift** if they move through the
banks at different speeds, as rows and columns do, or pixels of different sizes, or a plane and a
table that's read at every step. Four that drift take up to about half a second with an allowance
of 3.

These hard requests are tested in every order of their lists. Words are of 16 bytes unless the table
says otherwise, and none of them takes more than 40 MB.

| Name in bench/hard | What's read together | Banks | Allowance | Time |
|-|-|-|-|-|
| `row_and_column` | A row and a column of each of four 3000 x 4000 planes, in 64-byte words | 64 | 0 | 3 s |
| `three_rows_and_columns` | The same, with three rows and three columns of each | 64 | 0 | 9 s |
| `transposes` | Two transposes that share no array | 32 | 31 | 0.5 s |
| `tight_transposes` | The same, in a tight memory | 32 | 31 | 30 ms |
| `convolution` | 3 x 3 windows of three planes, and a table of weights | 32 | 31 | 1 s |
| `windows_beside_existing` | 7 x 7 windows of four planes, and of an existing one | 64 | 15 | 0.4 s |
| `unlike_windows` | Windows of 3, 9, 9 and 7 | 32 | 31 | 3 ms |
| `one_aligned` | Three rows of four planes, one of them aligned | 64 | 63 | 25 ms |

**These kinds of request are slow:**
- Three or four arrays that drift in several ways at once can take minutes. The time grows with the
  product of their numbers of paddings, so an allowance of 1 makes `row_and_column` take a minute.
- Many rows and columns of each array are slow even with no allowance. Nine of each take 10 s and
  85 MB in 16-byte words, and minutes in 64-byte words.
- Four drifting arrays beside an existing one, in 64 banks, are the only kind that's been seen to
  pass 100 MB. `row_and_column` beside a row of an existing plane takes 45 s and 210 MB.
- Even one `allocate` is slow if it reads both rows and columns of two arrays in many wide banks. It
  takes 0.15 s in 32 banks of 16-byte words, and 13 s in 64 banks of 64-byte words. Reads that move
  within a word in both loops are slow there too.
- Reads of one array that move differently are slow if they're thousands of elements wide, or take
  very large steps.

**If a request is too slow,** lower the allowances of the arrays that drift. If that isn't enough,
ask for fewer arrays at once, and name the earlier ones with `in_array`. Each request then gets its
own best answer, though together they may stall more. Put reads in one sweep only if they really
happen in the same step.

The programs in bench/ measure these times. Build them with `stet build`.

## What's proved

- Every array lies inside the memory, and shares no word with another array or a hole. No two
  elements share a byte, and every word is either free or in an array.
- Allocating or freeing arrays leaves every other where it is. A refused call changes nothing,
  and a freed array is never accepted again.
- A scratchpad's label never changes. It never has, frees or reads an array that was allocated under
  another label, and arrays from different labels are never equal.
- An array has the shape that was asked for, rows of as few words as will hold them, and no more
  padding than was allowed. `byte_address` puts each element in the banks where its stalls are
  counted.
- Every row of an array begins at a multiple of its alignment.
- Allocating takes exactly the array's words. Freeing gives exactly those back, joined to the holes
  beside them.
- A request is accepted if all of these hold, and refused otherwise:
  - It has at most four arrays.
  - They can all fit in the holes, aligned and within their padding allowances.
  - Each read is of an allocated array or one in the request, and stays inside it at every step.
  - The reads come to under 2^63 bytes.
- A refusal's reason is true, and `out_of_bounds` names a read that does leave its array.
  `cannot_align` is reported whenever no allowed padding aligns one of the arrays, unless there are
  too many arrays or one is larger than the memory.
- `allocate_together` places all of its arrays or none, and returns them in the list's order. It
  reports the five kinds of fault in the order above. It gives a count for each sweep, and the total
  and each array's stalls are their sum.
- **If the stalls are counted exactly, `allocate`'s placement is the best.** No other aligned start
  and allowed padding that fits has fewer stalls, or as few in fewer bytes, or ties on both at a
  lower address. The array's `stalls` are then those that you'd count by stepping through its reads.
- `allocate`, `allocate_together` and `free` always end, though the proof doesn't say how soon.
- No index or conversion is out of range, and nothing overflows, apart from the cases under "What's
  checked at run time" and the counts that wrap on purpose, which are described below.

**No proof says that the stalls are counted exactly,** or that `allocate_together` picks the best
arrangement, even for a list of one. Both are only tested.

**The proofs of `allocate_together` assume one thing about Stet's standard library.** It's that
`sort_by` and `sort_with` call the function that they're given only on items of the list that
they're sorting. The library states that without a proof, and `order_of_choice` in arrangement.stet
relies on it to keep its indexes in range. That's the "unproved library code" that your release
reports if you use `allocate_together`.

## What's only tested

- **That the counts are exact.** They're compared with model.tests, which steps through the reads
  byte by byte, for 1 to 64 banks, words of 1 to 128 bytes, and arrays, moves and repeats of every
  magnitude. A `tested claim` in scratchpad.tests also compares every count of a small request with
  stepping.stet, which is what the proofs mean by stalls.
- Sweeps that are too long to step through are checked by counting them both ways, at up to 2^30
  steps, and on a few cases that were worked out by hand, up to 2^63 - 1 bytes.
- That the whole of `allocate` agrees with trying every start and padding, in up to 64 banks, with
  alignments of up to 64. Larger ones are checked on a few cases that were worked out by hand.
- **That `allocate_together`'s arrangement is the best, and that each sweep's stalls are exact.**
  It's compared with trying every arrangement and stepping through it, for small arrays: two in up
  to 16 banks, three in up to 6, and four in up to 4, with alignments of up to 6. Its counts are
  compared with stepping in up to 64.
- **That the counts in patterns.stet and slots.stet come out right.** They wrap modulo 2^64 on
  purpose, since a part of a count may not fit an Int even though the total does. No proof or
  run-time check would notice a wrong wrap, so only tests check them. They guide the choice of
  `allocate_together`, and the stalls that you're told are counted afresh without them.
- That the usual stages in bench/stages/main.stet take under two seconds.
- That the hard requests take under 100 MB and 10 s in every order, or a minute for
  `three_rows_and_columns`, and that 62 drawn requests like them take under 100 MB and 20 s.
  slow/hard_requests.sh has the slower orders.
- That `allocate` answers long sweeps quickly, apart from the slow cases above, and gives the same
  array with their steps and passes swapped.
- That the label has no effect on a layout or its stalls.
- Which read is reported when several are bad, and the order of `allocate`'s other faults.

## What's checked at run time

Apart from running out of memory or stack, these are the only ways to panic:
- Making a value outside its type's range, such as 65 banks, 0 rows, an alignment of 4097, or a
  `Layout` of your own whose addresses don't fit an Int, or asking for the address of an element
  outside the array.
- A total of words, banks or stalls that doesn't fit an Int, or negative stalls from the slower way
  of counting. Only a miscount should cause that, but that isn't proved.
- Allocating 2^63 arrays from one scratchpad.

## Your first build and release

With nothing cached, `stet add` and your first `stet build` take up to a minute on 4 cores, and
later builds take a few seconds. Your first `stet release` or `stet prove` takes 2 to 7 minutes
more, since it proves the claims that your program relies on.

`stet add` doesn't prove the package's claims, so it reports "1 loop that may not terminate", and
some 130 unproved guards. The proofs above cover those: `allocate`, `allocate_together` and `free`
always end, and the only ways to panic are those that are checked at run time.
