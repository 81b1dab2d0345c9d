// Fits several arrays into the holes, at the lowest aligned starts in the banks chosen for them.
//
// Once it's settled in which order the arrays lie, it never hurts to put each as low as it will go
// after the one before. So only the orders are tried.

part proofs/packing

import ./alignment { Alignment, banks_between, first_in_bank, round_up }
import ./bank_set { Bank, BankSet }
import ./holes { Hole, any_holds, are_in_order }
import ./layout { BankCount, Count }
import ./walk { Position, max_arrays }

// An array's size and alignment, and the bank that it has to start in, if that's been chosen.
pub data Piece { words: Count, alignment: Alignment = 1, bank: Bank? = none }

pub spec fn Piece.fits_at(self, start: Int, holes: [Hole]) -> Bool {
  start % @alignment == 0 and any_holds(holes, start, start + @words)
}

// A start for each piece, and 0 for the rest. Of two, the lower is the one that's lower for the
// first piece, then for the second, and so on.
pub type Starts = [Size; max_arrays]

// Whether each piece is aligned and lies in a hole, and no two share a word.
pub spec fn fits(pieces: [Piece], starts: Starts, holes: [Hole]) -> Bool {
  fits_from(pieces, starts, holes, _ => true)
}

// The same, for just the pieces at some indexes.
spec fn fits_from(pieces: [Piece], starts: Starts, holes: [Hole], counts: fn(Int) -> Bool) -> Bool {
  pieces.size <= max_arrays and every a in 0..pieces.size {
    if counts(a) {
      pieces[a].fits_at(starts[a], holes) and every b in 0..pieces.size {
        if counts(b) and a != b {
          starts[a] + pieces[a].words <= starts[b] or starts[b] + pieces[b].words <= starts[a]
        }
      }
    }
  }
}

// Returns the lowest starts at which all the pieces fit, if there are any. If they may rotate,
// their banks may all be moved on by the same distance.
pub fn lowest(
  pieces: [Piece],
  holes: [Hole],
  banks: BankCount,
  may_rotate: Bool = false,
) -> Starts? {
  require pieces.size <= max_arrays
  claim if result is some(starts) { fits(pieces, starts, holes) }
  claim if result is none and are_in_order(holes) and have_no_banks(pieces) {
    every rival: Starts { not fits(pieces, rival, holes) }
  }

  rotations = if may_rotate and pieces.any(piece => piece.bank is not none) { banks } else { 1 }
  var best: Starts? = none
  for rotation in 0..rotations {
    room = Room { holes, banks, rotation }
    room.place_rest(edit best, pieces, [0; max_arrays], after: 0, waiting: pieces.size)
  }

  best
}

pub spec fn have_no_banks(pieces: [Piece]) -> Bool {
  every piece in pieces { piece.bank is none }
}

// The holes, in which each piece starts `rotation` banks on from its own.
data Room { holes: [Hole], banks: BankCount, rotation: Bank } where rotation < banks

// The pieces that are placed end by `after`. Those that are waiting have that as their start, which
// is the lowest that they could get.
fn Room.place_rest(
  self,
  edit best: Starts?,
  pieces: [Piece],
  starts: Starts,
  after: Size,
  waiting: Size,
) {
  require waiting <= pieces.size <= max_arrays
  proved require is_partial(pieces, starts, after, waiting, @holes)
  claim best == old best or (best is some(found) and fits(pieces, found, @holes))
  claim if best is none and are_in_order(@holes) and have_no_banks(pieces) {
    every rival: Starts { not places_rest(rival, pieces, starts, after, @holes) }
  }

  decreases waiting

  if waiting == 0 {
    best = starts
    return
  }

  for index, piece in pieces {
    invariant if best is none and are_in_order(@holes) and have_no_banks(pieces) {
      every rival: Starts {
        every tried in 0..index {
          not (places_rest(rival, pieces, starts, after, @holes)
            and goes_next(tried, rival, pieces, starts, after))
        }
      }
    }

    if starts[index] < after { continue }

    // If there's no room for a piece now, there won't be after another.
    start = @first_start(piece, after) else return
    end = start + piece.words
    next = with_placed(starts, index, start, end, after, pieces.size)
    if best is some(kept) and kept <= next { continue }
    @place_rest(edit best, pieces, next, end, waiting - 1)
    prove every rival: Starts {
      if are_in_order(@holes)
          and have_no_banks(pieces)
          and places_rest(rival, pieces, starts, after, @holes)
          and goes_next(index, rival, pieces, starts, after) {
        places_rest(rival, pieces, next, end, @holes)
      }
    }
  }

  // Every rival puts one of the pieces next, so none has been missed.
  prove every rival: Starts {
    goes_next(0, rival, pieces, starts, after)
      or goes_next(1, rival, pieces, starts, after)
      or goes_next(2, rival, pieces, starts, after)
      or goes_next(3, rival, pieces, starts, after)
  }
}

// Gives one of the waiting pieces its start, and has the others wait until its end.
inline fn with_placed(
  starts: Starts,
  index: Position,
  start: Size,
  end: Size,
  after: Size,
  count: Size,
) -> Starts {
  require count <= max_arrays
  claim every at in 0..count {
    result[at] == if at == index { start } else if starts[at] == after { end } else { starts[at] }
  }

  var next = starts
  for other in 0..count {
    if starts[other] == after { next[other] = end }
  }

  next[index] = start
  next
}

fn Room.first_start(self, piece: Piece, after: Size) -> Size? {
  claim if result is some(start) { start >= after and piece.fits_at(start, @holes) }

  claim if piece.bank is none and are_in_order(@holes) {
    every rival: Size {
      if rival >= after and piece.fits_at(rival, @holes) {
        result is some(start) and start <= rival
      }
    }
  }

  for index, hole in @holes {
    // No earlier hole has room at an aligned start.
    invariant if piece.bank is none {
      every earlier in @holes[..index] {
        every rival in max(earlier.start, after)..earlier.end - piece.words + 1 {
          rival % piece.alignment != 0
        }
      }
    }

    first = max(hole.start, after)
    if hole.end - first < piece.words { continue }
    start = if piece.bank is some(bank) {
      try first_in_bank(first, bank + @rotation, piece.alignment, @banks)
    } else {
      round_up(first, piece.alignment)
    }

    if hole.end - start >= piece.words { return start }
  }

  none
}

// Returns the holes in which any of these pieces could have its lowest start. A piece has no
// use for a hole if enough earlier ones offer the same banks that the other pieces can't fill them.
pub fn useful_holes(holes: [Hole], pieces: [Piece], banks: BankCount) -> List<Hole> {
  claim every hole in result { holes.has(hole) }

  // For each piece, the banks that at least one hole has offered, those that two have, and so on.
  var offered = List.filled(pieces.size, [BankSet(0); max_arrays]), useful = List<Hole>()
  for hole in holes {
    var is_useful = false
    for index, piece in pieces {
      last = hole.end - piece.words
      if last < hole.start { continue }

      var left = banks_between(hole.start, last, piece.alignment, banks)
      for edit seen in offered[index] {
        is_useful = is_useful or (left & ~seen) != 0
        (seen, left) = (seen | left, seen & left)
      }
    }

    if is_useful { useful.push(hole) }
  }

  useful
}
