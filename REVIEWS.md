# Reviews

## 2027-01-08, of fc171b2

I found no wrong answer, and no panic on input that's allowed. I found two kinds of request that
take minutes. Times are from `stet build`, on 4 cores that were running up to four jobs.

### What I tried
- About 150,000 random requests for 0 to 4 arrays, between frees, against a separate model that
  steps through the reads. For all but a few hundred, it also tried every padding, start bank and
  order. They had 1 to 64 banks, words of 1 to 128 bytes, alignments up to 4096, tight and
  fragmented memories, identical arrays, backward and diagonal reads, and up to 2^63 - 1 bytes read.
  Every layout, stall count, refusal and hole agreed.
- README.md's first table for several arrays, but for its row of 20,000 holes, with each of 1 to 9
  rows. Its times hold.
- 12,000 timed stages of 2 to 4 planes with pixels of one size, each sweep reading them all the same
  way. I stopped 31 of them at 20 s, and narrowed those down by changing one argument at a time.

### Bugs

**1. Aligning one of four like planes turns 2 ms into two or three minutes.**

```stet
var pad = Scratchpad(Memory { words: 4_000_000, banks: 64, word_bytes: 16 })
shape = Shape { rows: 1080, columns: 1920, element_bytes: 4 }
plane = NewArray { shape, max_padding_words: 63 }
reads = List.filled_by(4, at => Read.along_rows(0, count: 3).in_new(at))
stage = pad.allocate_together(
  [plane, plane, plane, NewArray { ..plane, alignment: 2 }],
  [Sweep { reads, steps: 1912, passes: 1072 }],
)
```

The right answer is 0 stalls, with padding 2 for each and starts of 0, 520558, 1041116 and 1561674,
in about a second at most. SPEC.md says that the choice is quick, and README.md gives 0.8 s for
unlike alignments with any padding allowed. Aligning all four gets that very answer in 3 ms.

The program gave the right answer after 129 s in one run, and 180 s in another. The time depends on
where the aligned plane is in the list, though the answer doesn't:

| Alignments | 1, 1, 1, 1 | 2, 2, 2, 2 | 2, 1, 1, 1 | 1, 2, 1, 1 | 1, 1, 2, 1 | 1, 1, 1, 2 |
|-|-|-|-|-|-|-|
| Time | 2 ms | 3 ms | 1.8 s | 69 s | 41 s | 129 s |

It takes 5.7 s with an allowance of 15, and 26 s with 31. In README.md's own 32 banks, with an
allowance of 31, it takes 4 s. With 1-byte pixels, which the benchmarks of alignments all use, it's
under 0.1 s.

**2. Square windows of like planes can take minutes, with no alignment.**

```stet
var pad = Scratchpad(Memory { words: 40_000_000, banks: 64, word_bytes: 16 })
shape = Shape { rows: 1080, columns: 1920, element_bytes: 4 }
raw = pad.allocate(shape)
window = Read { ..Read.along_rows(0, count: 7), width: 7 }
reads = List.filled_by(4, at => window.in_new(at)) + [window.in_array(raw)]
stage = pad.allocate_together(
  List.filled(4, NewArray { shape, max_padding_words: 15 }),
  [Sweep { reads, steps: 1912, passes: 1072 }],
)
```

It should take seconds at most. All five planes have one shape and move together, so this is none of
the slow cases in README.md, which gives 9 ms for windows and 60 ms beside an existing plane.

The program took 197 s, and gave 55,845,696 stalls with padding 9. It takes 1.3 s with an allowance
of 3, and 16 s with 7. With 5 x 5 windows it takes 5 ms, and without `raw` 3.6 s.

Windows of different sizes are slow too. Take four planes of 1080 x 1920 bytes in 32 banks of
16-byte words, with an allowance of 31 and the same steps and passes. Windows of 3, 9, 9 and 7 take
about 50 s, the same windows in the order 9, 9, 7, 3 take 2.5 s, and four of 9 take 5 ms.

### Known gaps, for the owner to decide
- **Two scratchpads with no label can free each other's arrays.** `left` and `right` each allocate
  an 8 x 8 x 4 array. `right.free` of left's array succeeds, and frees right's own, whose words then
  go to the next request while it's still in use. README.md warns of this, and labels prevent it,
  but the default is the unsafe way.
- **A call has no limit on its work, and the slow cases get much slower than README.md's tables
  show.** Its "Both rows and columns of each" (13 s) took 276 s with an allowance of 7 in place of
  3. I stopped its "Rows of 1 and 2 bytes per pixel" at 300 s with an allowance of 31. A caller
  can't tell beforehand, or ask for the best answer within some time.
