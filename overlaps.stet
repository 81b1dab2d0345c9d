// Bounds the stalls of several arrays by looking at them two at a time, wherever they start.
//
// Two arrays' overlap is the fewest slots that they could both read. If the arrays are laid down
// one by one, each fills at most its own slots, less its overlap with any one before it. So between
// them they lose at least the overlaps along any tree that joins them. There are far fewer pairs of
// pitches than ways to pad four arrays, and each pair is counted once, when it's first needed.

import ./bank_set { Bank }
import ./busy_banks { Pitches, Tally }
import ./layout { BankCount, Memory, max_banks }
import ./phases
import ./slots { Spacings }
import ./totals
import ./walk { Position, Track, Walk, max_arrays }
import ./words

// A party is a new array's position, or `existing` for all the existing arrays together.
const existing = max_arrays
const parties = max_arrays + 1

type Party = Int where 0 <= it < parties

fn party_of(track: Track) -> Party {
  if track.array is none { track.position } else { existing }
}

// Some of a request's steps, which are bounded by themselves.
data Share {
  words: Int = 0,
  bound_to_stall: Int = 0,
  most_fills: [Int; max_arrays] = [0; max_arrays],
}

// What one party or two read in a walk.
data Excerpt { walk: Walk, share: Size }

spec fn are_excerpts(excerpts: [List<Excerpt>], shares: Int) -> Bool {
  excerpts.size == parties * parties and every list in excerpts {
    every excerpt in list { excerpt.share < shares }
  }
}

pub type Overlaps {
  memory: Memory,
  spacings: Spacings,

  // The first is the whole request, and the others divide it up. They may each have their own tree,
  // but also their own best banks, so either they or the whole may give the better bound.
  shares: List<Share>,
  excerpts: List<List<Excerpt>>,  // By the pair of parties, with the earlier one first.

  // For two parties and their pitches, where their overlap in each share is among the counts. A
  // party's overlap with itself is all the slots that it reads.
  known: Map<Int, Size> = Map(),
  counts: List<Int>,
}
  claim 0 < @shares.size <= @counts.size and are_excerpts(@excerpts, @shares.size)
  claim every _, at in @known { at + @shares.size <= @counts.size }
  claim every method {
    @shares.size == old @shares.size and @counts.size >= old @counts.size
  }

// The spacings are those of the banks that the arrays can start in, counted from bank 0.
pub fn Overlaps.new(walks: [Walk], spacings: Spacings, memory: Memory) -> Overlaps {
  var shares: List<Share> = [Share {}], excerpts = List.filled(parties * parties, List<Excerpt>())
  divided = walks.flat_map(walk => phases.of(walk, memory))
  for _, alike in divided.group_by(phase => (parties_in(phase.walk), phase.words)) {
    invariant shares.size > 0 and are_excerpts(excerpts, shares.size)

    var share = Share {}
    for phase in alike {
      invariant are_excerpts(excerpts, shares.size + 1)

      walk = phase.walk
      totals.add(edit share.words, words.count(walk, memory.word_bytes))
      totals.add(edit share.bound_to_stall, bound_to_stall(walk, spacings, memory))
      add_excerpts(edit excerpts, walk, shares.size)
    }

    totals.add(edit shares[0].words, share.words)
    shares.push(share)
  }

  Overlaps { memory, spacings, counts: List.filled(shares.size, 0), shares, excerpts }
}

fn parties_in(walk: Walk) -> [Bool; parties] {
  var is_read = [false; parties]
  for track in walk.tracks { is_read[party_of(track)] = true }
  is_read
}

fn add_excerpts(edit excerpts: [List<Excerpt>], walk: Walk, share: Size) {
  proved require are_excerpts(excerpts, share + 1)
  claim are_excerpts(excerpts, share + 1)

  is_read = parties_in(walk)
  for a in 0..parties {
    for b in a..parties {
      if not (is_read[a] and is_read[b]) { continue }
      both = walk.only(track => party_of(track) == a or party_of(track) == b) else continue
      excerpts[a * parties + b].push(Excerpt { walk: both, share })
    }
  }
}

// The words that a walk reads beyond one for each slot that they can reach.
fn bound_to_stall(walk: Walk, spacings: Spacings, memory: Memory) -> Int {
  var different: List<BankCount> = [1]
  for spacing in spacings { different.push_unique(spacing) }
  different.map(spacing => beyond_reach(walk, spacing, spacings, memory)).max() else 0
}

// The same, for just the arrays whose rows are a multiple of `spacing` apart. However those are
// placed, each word's bank is the same modulo the spacing.
fn beyond_reach(walk: Walk, spacing: BankCount, spacings: Spacings, memory: Memory) -> Int {
  confined = walk.only(
    track => (track.array?.pitch_words else spacings[track.position]) % spacing == 0
  ) else return 0
  reached = if spacing == 1 {
    walk.total_steps()
  } else {
    busy_banks.count([confined], [0; max_arrays], none, Memory { ..memory, banks: spacing }).apart
  }

  slots = reached.checked_mul(memory.banks / spacing) else return 0
  max(totals.difference(words.count(confined, memory.word_bytes), slots), 0)
}

pub fn Overlaps.words_read(self) -> Int { @shares[0].words }

// How many slots the existing arrays keep busy.
pub fn Overlaps.already_busy(edit self) -> Int {
  at = @find(existing, 0, existing, 0)
  @counts[at]
}

// Takes note of a pitch that an array may have, and returns the most slots that it could then fill.
pub fn Overlaps.allow(edit self, position: Position, pitch: Bank) -> Int {
  (own, lost) = (@find(position, pitch, position, pitch), @find(position, pitch, existing, 0))
  for index, edit share in @shares {
    fills = totals.difference(@counts[own + index], @counts[lost + index])
    share.most_fills[position] = max(share.most_fills[position], fills)
  }

  totals.difference(@counts[own], @counts[lost])
}

// The most slots that an array could fill with this pitch, after the others that have one.
pub fn Overlaps.most_added(edit self, others: Pitches, position: Position, pitch: Bank) -> Int {
  (own, with_existing) =
    (@find(position, pitch, position, pitch), @find(position, pitch, existing, 0))
  var lost = @counts[with_existing]
  for other, its_pitch in others {
    known = its_pitch else continue
    at = if other < position {
      @find(other, known, position, pitch)
    } else {
      @find(position, pitch, other, known)
    }

    lost = max(lost, @counts[at])
  }

  totals.difference(@counts[own], lost)
}

// No arrangement with these pitches has fewer stalls. An array that has none here may have any that
// has been allowed.
pub fn Overlaps.fewest_stalls(edit self, pitches: Pitches) -> Int {
  var places = List<Size>()
  for pair in 0..parties * parties {
    invariant places.size == pair and every at in places { at + @shares.size <= @counts.size }

    (a, b) = (pair / parties, pair % parties)
    places.push(match (pitch_of(a, pitches), pitch_of(b, pitches)) {
      (some(a_pitch), some(b_pitch)) if a <= b => @find(a, a_pitch, b, b_pitch)
      else => 0
    })
  }

  var of_whole = 0, of_shares = 0
  for index, share in @shares {
    var busy = most_busy((a, b) => @counts[places[min(a, b) * parties + max(a, b)] + index])
    for position, pitch in pitches {
      if pitch is none { totals.add(edit busy, share.most_fills[position]) }
    }

    stalls = max(totals.difference(share.words, busy), share.bound_to_stall)
    if index == 0 { of_whole = stalls } else { totals.add(edit of_shares, stalls) }
  }

  max(of_whole, of_shares)
}

fn pitch_of(party: Party, pitches: Pitches) -> Bank? {
  if party == existing { 0 } else { pitches[party] }
}

// The parties' own slots, less the overlaps along the heaviest tree. That's grown by always adding
// the party that overlaps most with one that's in it.
inline fn most_busy(overlap: fn(Party, Party) -> Int) -> Int {
  var busy = 0, lost = [0; parties], is_in = [false; parties], next: Party = existing
  for _ in 0..parties {
    added = next
    is_in[added] = true
    totals.add(edit busy, totals.difference(overlap(added, added), lost[added]))
    for other in 0..parties {
      if is_in[other] { continue }
      lost[other] = max(lost[other], overlap(added, other))
      if is_in[next] or lost[other] > lost[next] { next = other }
    }
  }

  busy
}

// Where two parties' overlaps are among the counts, which begin with zeros for those that have
// none.
inline fn Overlaps.find(edit self, a: Party, a_pitch: Bank, b: Party, b_pitch: Bank) -> Size {
  claim result + @shares.size <= @counts.size

  pair = a * parties + b
  if @excerpts[pair].is_empty() { return 0 }

  key = (pair * max_banks + a_pitch) * max_banks + b_pitch
  if @known.get(key) is some(at) { return at }

  at = @counts.size
  @counts.extend(@count(a, a_pitch, b, b_pitch))
  @known[key] = at
  at
}

// The steps of two windows recur often, and this limits the memory that merging them takes.
const max_merged = 4096

fn Overlaps.count(self, a: Party, a_pitch: Bank, b: Party, b_pitch: Bank) -> List<Int> {
  claim result.size == @shares.size

  // The distance between their starts is a multiple of this spacing.
  var pitches: Pitches = [none; max_arrays], spacing = @memory.banks
  for (party, pitch) in [(a, a_pitch), (b, b_pitch)] {
    if party != existing {
      (pitches[party], spacing) = (pitch, spacing.gcd(@spacings[party]))
    }
  }

  moved = if a == b { none } else { Position.of(a) }
  var tallies = List.filled(@shares.size, Tally())
  for excerpt in @excerpts[a * parties + b] {
    tally = busy_banks.count([excerpt.walk], pitches, moved, @memory, max_merged)
    for share in [0, excerpt.share] { tallies[share].add(tally, @memory.banks) }
  }

  tallies.map(tally => if a == b {
    tally.apart
  } else {
    tally.least_in_both(spacing, @memory.banks)
  })
}
