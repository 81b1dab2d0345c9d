# Notes

## Rules that must always hold
1. My array lies inside the memory, and shares no word with another.
2. My array never moves, whatever is allocated, refused or freed later.
3. The stalls that I'm told, in total and for each sweep, are the stalls that I'd count by stepping
   through my accesses.
4. No arrangement of my arrays that fits, with my alignments and within my padding allowances, has
   fewer stalls in total, or as few in fewer bytes.
5. I'm told that there's no room only if no arrangement of my arrays fits the holes, and what I free
   can be used again.
6. A request places all of its arrays or none, and a call that's refused changes nothing.
7. A scratchpad never frees, reads or says that it has an array that was allocated under another
   label. Arrays from different labels are never equal.
8. A scratchpad's label has no effect on its layouts, its stalls or its speed.
9. Every row of my array begins at a multiple of the alignment that I asked for.
10. A request with no alignment, or an alignment of 1, gets the layouts and stalls that it did
    before there were alignments, as quickly.
11. The requests in README.md's table of cases take under 100 MB and 10 s, or a minute for case 2,
    whatever the order of their lists.

## Other rules
- Each further word in a bank costs a cycle, and different banks' costs add up: three words in one
  bank cost 2, and so do two words in each of two banks.
- A memory has 1 to 64 banks, and an alignment is 1 to 4096 words.
- The padding allowance is in whole words after each row. The unused bytes in a row's last word
  don't count against it.
- An array's bytes run from its first word to its last, and the last row has no padding. Words that
  are skipped to reach a better bank or an aligned start stay free.
- `cannot_align` depends only on an array's shape, allowance and alignment. If the padding that
  aligns it is allowed, but makes it larger than the memory, it's an array that doesn't fit the
  holes.
- There's no limit on work. The slow cases under "Speed" in README.md get their exact answers,
  however long that takes, and never a refusal or a second-best answer.
- An array's stalls are those of all the sweeps in its request, including those that don't read it,
  and clashes among existing arrays, which no placement can avoid. Earlier requests' sweeps aren't
  counted again.
- A read that has both an existing array and a position reads the existing array.
- An empty list has no position 0, so each of its reads has to name an existing array.
- An array of one row gets no padding, so its `pitch_words()` needn't be a multiple of its
  alignment.
- A sweep with no steps, passes or repeats reads nothing, so it can't be out of bounds, and has 0
  stalls. Its arrays must still be allocated, and its positions must be in the list.
- Of several faults, the first of these is reported: more than four new arrays, an array that's
  larger than the whole memory without its padding, an array that no allowed padding aligns, a bad
  sweep, and arrays that don't fit the holes.
- Of several bad reads, the first in the request is the one that's reported.
