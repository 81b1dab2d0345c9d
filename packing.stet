// Fits several arrays into the holes, at the lowest starts that are in the banks chosen for them.
//
// Once it's settled in which order the arrays lie, it never hurts to put each as low as it will go
// after the one before. So only the orders are tried.

import ./bank_set { Bank, BankSet, of_first_words, rotated }
import ./holes { Hole }
import ./layout { BankCount, Count }
import ./walk { max_arrays }

// An array's size, and the bank that it has to start in, if that's been chosen.
pub data Piece { words: Count, bank: Bank? = none }

// A start for each piece, and 0 for the rest. Of two, the lower is the one that's lower for the
// first piece, then for the second, and so on.
pub type Starts = [Size; max_arrays]

// Returns the lowest starts at which all the pieces fit, if there are any. If they may rotate,
// their banks may all be moved on by the same distance.
pub fn lowest(
  pieces: [Piece],
  holes: [Hole],
  banks: BankCount,
  may_rotate: Bool = false,
) -> Starts? {
  require pieces.size <= max_arrays

  var best: Starts? = none
  for rotation in 0..if may_rotate and pieces.any(piece => piece.bank is not none) {
    banks
  } else {
    1
  } {
    room = Room { holes, banks, rotation }
    room.place_rest(edit best, pieces, [0; max_arrays], after: 0, waiting: pieces.size)
  }

  best
}

// The holes, in which each piece starts `rotation` banks on from its own.
data Room { holes: [Hole], banks: BankCount, rotation: Bank } where rotation < banks

// The pieces that are placed end by `after`. Those that are waiting have that as their start, which
// is the lowest that they could get.
fn Room.place_rest(
  self,
  edit best: Starts?,
  pieces: [Piece],
  starts: Starts,
  after: Size,
  waiting: Size,
) {
  require waiting <= pieces.size <= max_arrays
  decreases waiting

  if waiting == 0 {
    best = starts
    return
  }

  for index, piece in pieces {
    if starts[index] < after { continue }

    // If there's no room for a piece now, there won't be after another.
    start = @first_start(piece, after) else return
    end = start + piece.words
    var next = starts
    for other in 0..pieces.size {
      if starts[other] == after {
        next[other] = if other == index { start } else { end }
      }
    }

    if best is some(kept) and kept <= next { continue }
    @place_rest(edit best, pieces, next, end, waiting - 1)
  }
}

fn Room.first_start(self, piece: Piece, after: Size) -> Size? {
  for hole in @holes {
    first = max(hole.start, after)
    if hole.end - first < piece.words { continue }
    skipped = if piece.bank is some(bank) {
      (bank + @rotation - first).floor_mod(@banks)
    } else {
      0
    }

    if hole.end - first - skipped >= piece.words { return first + skipped }
  }

  none
}

// Returns the holes in which pieces of these sizes could have their lowest starts. A piece has no
// use for a hole if enough earlier ones offer the same banks that the other pieces can't fill them.
pub fn useful_holes(holes: [Hole], sizes: [Count], banks: BankCount) -> List<Hole> {
  // For each size, the banks that at least one hole has offered, those that two have, and so on.
  var offered = List.filled(sizes.size, [BankSet(0); max_arrays]), useful = List<Hole>()
  for hole in holes {
    var is_useful = false
    for index, words in sizes {
      spare = hole.end - hole.start - words
      if spare < 0 { continue }

      var left = rotated(of_first_words(spare + 1, banks), hole.start % banks, banks)
      for edit seen in offered[index] {
        is_useful = is_useful or (left & ~seen) != 0
        (seen, left) = (seen | left, seen & left)
      }
    }

    if is_useful { useful.push(hole) }
  }

  useful
}
