# Notes

## Rules that must always hold
1. My array lies inside the memory, and shares no word with another.
2. My array never moves, whatever is allocated, refused or freed later.
3. The stalls that I'm told are the stalls that I'd count by stepping through my accesses.
4. No placement that fits, within my padding allowance, has fewer stalls, or as few in fewer bytes.
5. I'm told that there's no room only if no hole can hold my array, and what I free can be used again.
6. A call that's refused changes nothing.
7. A scratchpad never frees, reads or says that it has an array that was allocated under another
   label. Arrays from different labels are never equal.
8. A scratchpad's label has no effect on its layouts, its stalls or its speed.

## Other rules
- Each further word in a bank costs a cycle, and different banks' costs add up: three words in one
  bank cost 2, and so do two words in each of two banks.
- A memory has 1 to 64 banks.
- The padding allowance is in whole words after each row. The unused bytes in a row's last word don't
  count against it.
- An array's bytes run from its first word to its last, and the last row has no padding. Words that
  are skipped to reach a better bank stay free.
- There's no limit on work. The slow cases under "Speed" in README.md get their exact answers,
  however long that takes.
- An array's stalls are those of all the sweeps in its request, including clashes among existing
  arrays, which no placement can avoid. Earlier requests' sweeps aren't counted again.
- An array of one row gets no padding.
- A sweep with no steps, passes or repeats reads nothing, so it can't be out of bounds. Its arrays
  must still be allocated.
- An array that's larger than the whole memory gets `no_room` before its sweeps are looked at.
  Otherwise a bad sweep is reported first.
- Of several bad reads, the first in the request is the one that's reported.
