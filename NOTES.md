# Notes

## Rules that must always hold
1. My array lies inside the memory, shares no word with another, and never moves. Each of its rows
   begins at a multiple of the alignment that I asked for.
2. The stalls that I'm told, in total and for each sweep, are the stalls that I'd count by stepping
   through my accesses.
3. No arrangement of my arrays that fits, with my alignments and within my padding allowances, has
   fewer stalls in total, or as few in fewer bytes. There's no limit on work, so even a slow request
   gets that answer, and never a refusal or a second best.
4. I'm told that there's no room only if no arrangement of my arrays fits the holes, and what I free
   can be used again.
5. A request places all of its arrays or none, and a call that's refused changes nothing.
6. A scratchpad never frees, reads or says that it has an array that was allocated under another
   label, and arrays from different labels are never equal. A label has no effect on layouts, stalls
   or speed.
7. Each of the hard requests that README.md lists takes under 100 MB, whatever the order of its
   list. It takes under 10 s, or under a minute for three rows and three columns of each plane.

## Other rules
- The unused bytes in a row's last word don't count against the padding allowance.
- An array's bytes run from its first word to its last, so its last row has no padding. An array of
  one row therefore has none, and its `pitch_words()` needn't be a multiple of its alignment.
- Words that are skipped to reach a better bank stay free.
- If the padding that aligns an array is allowed, but makes it larger than the memory, it's refused
  as an array that doesn't fit the holes, and not with `cannot_align`.
- An array's stalls are those of all the sweeps in its request, including those that don't read it,
  and clashes among existing arrays, which no placement can avoid. Earlier requests' sweeps aren't
  counted again.
- A read that has both an existing array and a position reads the existing array.
- An empty list has no position 0, so each of its reads has to name an existing array.
- A sweep with no steps, passes or repeats reads nothing, so it can't be out of bounds, and has 0
  stalls. Its arrays must still be allocated, and its positions must be in the list.
