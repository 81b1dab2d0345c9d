# Reviews

## 2027-01-08, of 337f569

This review looks where the one of fc171b2 didn't. I found no wrong answer or panic. I found one
request that takes gigabytes, and two more that take minutes. All three are in `allocate_together`,
on arrays that drift past each other. README.md warns that those are slow, but not by this much, and
gives no warning about memory. Times are from `stet build`, on 4 cores running up to four jobs.

### What I tried
- 3,500 random long sweeps against a separate model in C that steps through the reads. They had up
  to 30,000 steps or 7,000 passes, 2 to 8 reads that cross, and words of up to 1024 bytes. Every
  count agreed, and none of three random rivals beat any placement.
- Times of a single `allocate`, on 84 real loops (LU, block matching, autocorrelation, rotation in
  place, a sweep for each row) and 2,000 random ones. The real ones took 14 s at most. I stopped 17
  random ones at 12 s, all in 64 banks of 64-byte words with reads that go different ways.
- Time and memory of about 1,900 lists whose arrays are each read in their own way.
- Times of 180,000 lists of like arrays, with up to three sweeps over some of them, in roomy, tight
  and fragmented memories. One took 6 s, and the rest under 5 s.
- 15,000 of those with no alignment, against 08ee421, from before alignments. The answers were the
  same, in 43 s against 41 s. A caller that I wrote for that version still builds.
- slow/new_caller.sh, which passes.

### Bugs

**1. Four 12-megapixel planes take 6 GB to over 12 GB of the caller's memory, with no allowance.**

```stet
var pad = Scratchpad(Memory { words: 4_000_000, banks: 64, word_bytes: 64 })
planes = List.filled_by(4, at => {
  NewArray { shape: Shape { rows: 3000, columns: 4000, element_bytes: at + 1 } }
})
rows = List.filled_by(4, at => Read.along_rows(0).in_new(at))
columns = List.filled_by(4, at => Read.down_columns(0).in_new(at))
stage = pad.allocate_together(planes, [Sweep { reads: rows + columns, steps: 3000, passes: 3000 }])
```

It should take megabytes, and seconds. The planes themselves come to 120 MB, and the package holds
none of their data. README.md's only figure for slow stages is "None of these takes over 25 MB", and
its only advice is to keep allowances small, which here are 0.

The program gave 3,855,739 stalls, which is the right count for its layouts, after 58 s and a peak
of 6.4 GB. With three rows and three columns of each, in 2998 steps and passes, **it passed 12 GB in
32 s, and I stopped it** to spare the machine. The caller gets no refusal that it could handle.

With enough 16-byte words, the first request takes 204 MB, or 27 MB in 32 banks. It isn't a lone
case: of 1,762 random lists with no allowance, in 16 to 64 banks, 21 passed 1 GB within 12 s.

**2. Two transposes that share no array take over nine minutes in one request, and 0.09 s in two.**

```stet
var pad = Scratchpad(Memory { words: 4_000_000, banks: 32, word_bytes: 16 })
shape = Shape { rows: 1080, columns: 1080, element_bytes: 1 }
sweeps = [0, 2].map(at => {
  reads = [Read.along_rows(0).in_new(at), Read.down_columns(0).in_new(at + 1)]
  Sweep { reads, steps: 1080, passes: 1080 }
})
stage = pad.allocate_together(List.filled(4, NewArray { shape, max_padding_words: 31 }), sweeps)
```

The right answer is 72,704 stalls, with padding 4 for each and starts of 0, 77756, 155512 and
233268, in well under a second. Separate sweeps never clash, and the memory has room to spare, so
neither pair affects the other's stalls. Asking for each pair in turn gets those layouts in 44 ms a
call.

I stopped the program after 560 s with no answer. It gives that same answer in 67 s with an
allowance of 15, and in 4 s with 7.

**3. A 3 x 3 table of weights beside three like planes takes four and a half minutes.**

```stet
var pad = Scratchpad(Memory { words: 4_000_000, banks: 32, word_bytes: 16 })
shape = Shape { rows: 1080, columns: 1920, element_bytes: 1 }
plane = NewArray { shape, max_padding_words: 31 }
weights = NewArray { ..plane, shape: Shape { rows: 3, columns: 3, element_bytes: 2 } }
window = Read { ..Read.along_rows(0, count: 3), width: 3 }
reads = List.filled_by(3, at => window.in_new(at)) + [Read { height: 3, width: 3 }.in_new(3)]
sweep = Sweep { reads, steps: 1912, passes: 1072 }
stage = pad.allocate_together([plane, plane, plane, weights], [sweep])
```

It should take seconds at most. It's an ordinary convolution in README.md's own memory, which gives
9 ms for windows, and doesn't name a read that stays still among its slow cases.

The program gave 1,934,424 stalls, with padding 1 for the table and none for the planes, after 270 s
in one run and 281 s in another. Allowances of 3 get the same answer in 0.14 s. It takes 46 s with
the table first in the list, and 11 s if the table has no allowance.

### Known gaps, for the owner to decide
- **After going back to a copy of a scratchpad, a stale array frees a live one, even with a label.**
  Run `saved = copy pad`, `tried = pad.allocate(tile)`, `pad = saved` and
  `kept = pad.allocate(tile)`. Then `pad.free(tried)` succeeds and frees `kept`, whose words go to
  the next request. README.md warns about copies, but its cure is a label, and a copy can't be given
  another.
- **A program that matches every `Refusal` with no `else` no longer builds.** One with the five old
  arms builds against 08ee421, and now fails with `match-gap`, though the ticket says that existing
  programs still build. That's the open question in NOTES.md.

## 2027-01-08, of fc171b2

I found no wrong answer, and no panic on input that's allowed. I found two kinds of request that
take minutes. Times are from `stet build`, on 4 cores that were running up to four jobs.

### What I tried
- About 150,000 random requests for 0 to 4 arrays, between frees, against a separate model that
  steps through the reads. For all but a few hundred, it also tried every padding, start bank and
  order. They had 1 to 64 banks, words of 1 to 128 bytes, alignments up to 4096, tight and
  fragmented memories, identical arrays, backward and diagonal reads, and up to 2^63 - 1 bytes read.
  Every layout, stall count, refusal and hole agreed.
- README.md's first table for several arrays, but for its row of 20,000 holes, with each of 1 to 9
  rows. Its times hold.
- 12,000 timed stages of 2 to 4 planes with pixels of one size, each sweep reading them all the same
  way. I stopped 31 of them at 20 s, and narrowed those down by changing one argument at a time.

### Bugs

**1. Aligning one of four like planes turns 2 ms into two or three minutes.**

```stet
var pad = Scratchpad(Memory { words: 4_000_000, banks: 64, word_bytes: 16 })
shape = Shape { rows: 1080, columns: 1920, element_bytes: 4 }
plane = NewArray { shape, max_padding_words: 63 }
reads = List.filled_by(4, at => Read.along_rows(0, count: 3).in_new(at))
stage = pad.allocate_together(
  [plane, plane, plane, NewArray { ..plane, alignment: 2 }],
  [Sweep { reads, steps: 1912, passes: 1072 }],
)
```

The right answer is 0 stalls, with padding 2 for each and starts of 0, 520558, 1041116 and 1561674,
in about a second at most. SPEC.md says that the choice is quick, and README.md gives 0.8 s for
unlike alignments with any padding allowed. Aligning all four gets that very answer in 3 ms.

The program gave the right answer after 129 s in one run, and 180 s in another. The time depends on
where the aligned plane is in the list, though the answer doesn't:

| Alignments | 1, 1, 1, 1 | 2, 2, 2, 2 | 2, 1, 1, 1 | 1, 2, 1, 1 | 1, 1, 2, 1 | 1, 1, 1, 2 |
|-|-|-|-|-|-|-|
| Time | 2 ms | 3 ms | 1.8 s | 69 s | 41 s | 129 s |

It takes 5.7 s with an allowance of 15, and 26 s with 31. In README.md's own 32 banks, with an
allowance of 31, it takes 4 s. With 1-byte pixels, which the benchmarks of alignments all use, it's
under 0.1 s.

**2. Square windows of like planes can take minutes, with no alignment.**

```stet
var pad = Scratchpad(Memory { words: 40_000_000, banks: 64, word_bytes: 16 })
shape = Shape { rows: 1080, columns: 1920, element_bytes: 4 }
raw = pad.allocate(shape)
window = Read { ..Read.along_rows(0, count: 7), width: 7 }
reads = List.filled_by(4, at => window.in_new(at)) + [window.in_array(raw)]
stage = pad.allocate_together(
  List.filled(4, NewArray { shape, max_padding_words: 15 }),
  [Sweep { reads, steps: 1912, passes: 1072 }],
)
```

It should take seconds at most. All five planes have one shape and move together, so this is none of
the slow cases in README.md, which gives 9 ms for windows and 60 ms beside an existing plane.

The program took 197 s, and gave 55,845,696 stalls with padding 9. It takes 1.3 s with an allowance
of 3, and 16 s with 7. With 5 x 5 windows it takes 5 ms, and without `raw` 3.6 s.

Windows of different sizes are slow too. Take four planes of 1080 x 1920 bytes in 32 banks of
16-byte words, with an allowance of 31 and the same steps and passes. Windows of 3, 9, 9 and 7 take
about 50 s, the same windows in the order 9, 9, 7, 3 take 2.5 s, and four of 9 take 5 ms.

### Known gaps, for the owner to decide
- **Two scratchpads with no label can free each other's arrays.** `left` and `right` each allocate
  an 8 x 8 x 4 array. `right.free` of left's array succeeds, and frees right's own, whose words then
  go to the next request while it's still in use. README.md warns of this, and labels prevent it,
  but the default is the unsafe way.
- **A call has no limit on its work, and the slow cases get much slower than README.md's tables
  show.** Its "Both rows and columns of each" (13 s) took 276 s with an allowance of 7 in place of
  3. I stopped its "Rows of 1 and 2 bytes per pixel" at 300 s with an allowance of 31. A caller
  can't tell beforehand, or ask for the best answer within some time.
