# Notes

## Open questions about the spec
- **What do several clashes in one step cost?** The spec prices only two words in one bank. Here each
  further word in a bank costs a cycle, and the banks' costs add up: three words in one bank cost 2,
  and so do two words in each of two banks. A processor that settled different banks' clashes at the
  same time would charge 1 for the latter, and the prediction would be an upper bound for it.
- **How many banks are "several"?** Any number from 1 to 64, so that a set of banks fits a register.
- **What is the padding allowance measured in?** Whole words after each row. Every row begins on a
  word boundary, and the unused bytes in a row's last word don't count against the allowance.
- **Which bytes count towards "fewest"?** Those from an array's first word to its last. The last row
  has no padding, and words that are skipped to reach a better bank stay free.
- **Must one scratchpad always refuse another's array?** It doesn't today if it holds a twin, with
  the same layout, stalls and number of allocations before it. The first arrays of one shape in two
  scratchpads are twins, so `y.free(array_of_x)` silently frees y's own, whose words are then handed
  out again. To tell them apart, callers would have to name each scratchpad, or grant the package
  random numbers.
- **How quick is "quick" in the widest memories?** The slow cases under "Speed" in README.md take
  seconds in 64 banks of 64-byte words. They get their exact answer however long it takes. The
  alternative is a limit on work, with a new refusal.

## Rules that must always hold
1. My array lies inside the memory, and shares no word with another.
2. My array never moves, whatever is allocated, refused or freed later.
3. The stalls that I'm told are the stalls that I'd count by stepping through my accesses.
4. No placement that fits, within my padding allowance, has fewer stalls, or as few in fewer bytes.
5. I'm told that there's no room only if no hole can hold my array, and what I free can be used again.
6. A call that's refused changes nothing.

## Other rules
- An array's stalls are those of all the sweeps in its request, including clashes among existing
  arrays, which no placement can avoid. Earlier requests' sweeps aren't counted again.
- An array of one row gets no padding.
- A sweep with no steps, passes or repeats reads nothing, so it can't be out of bounds. Its arrays
  must still be allocated.
- An array that's larger than the whole memory gets `no_room` before its sweeps are looked at.
  Otherwise a bad sweep is reported first.
- Of several bad reads, the first in the request is the one that's reported.
- A copy of a scratchpad accepts the arrays that the original held when it was copied.
