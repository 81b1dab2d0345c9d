// Why trying each order finds room if there is any. Whichever waiting piece a rival arrangement
// puts first, it goes no higher when it's tried next, so the rival still has room for the rest.

part of packing

// Whether the pieces that are placed fit, and this many are waiting.
spec fn is_partial(
  pieces: [Piece],
  starts: Starts,
  after: Int,
  waiting: Int,
  holes: [Hole],
) -> Bool {
  fits_from(pieces, starts, holes, at => starts[at] != after)
    and waiting == count_waiting(starts, after, pieces.size)
    and every at in 0..pieces.size {
      starts[at] == after or starts[at] + pieces[at].words <= after
    }
}

spec fn count_waiting(starts: Starts, after: Int, count: Int) -> Int {
  Int(count > 0 and starts[0] == after)
    + Int(count > 1 and starts[1] == after)
    + Int(count > 2 and starts[2] == after)
    + Int(count > 3 and starts[3] == after)
}

// Whether a rival fits the waiting pieces in after those that are placed.
spec fn places_rest(
  rival: Starts,
  pieces: [Piece],
  starts: Starts,
  after: Int,
  holes: [Hole],
) -> Bool {
  fits_from(pieces, rival, holes, at => starts[at] == after) and every at in 0..pieces.size {
    if starts[at] == after { rival[at] >= after }
  }
}

// Whether a piece is waiting, and the rival puts no other that's waiting before it.
spec fn goes_next(index: Int, rival: Starts, pieces: [Piece], starts: Starts, after: Int) -> Bool {
  0 <= index < pieces.size <= max_arrays and starts[index] == after and every at in 0..pieces.size {
    if starts[at] == after { rival[index] <= rival[at] }
  }
}
