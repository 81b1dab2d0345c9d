import random { Rng }

fn unpinned(sizes: [Count]) -> List<Piece> { sizes.map(words => Piece { words }) }

const two_holes = [Hole { start: 0, end: 10 }, Hole { start: 14, end: 20 }]

test "pieces fit even where taking them in order into the lowest hole would fail" {
  expect lowest(unpinned([6, 5, 5]), two_holes, 4) == [14, 0, 5, 0]
  expect lowest(unpinned([7, 4, 4]), two_holes, 4) is none
}

test "a later piece may use the words that an earlier one skips" {
  pieces = [Piece { words: 2, bank: 3 }, Piece { words: 3 }]
  expect lowest(pieces, two_holes, 4) == [3, 0, 0, 0]
}

test "an aligned piece starts in its bank only if that has an aligned word" {
  expect lowest([Piece { words: 2, alignment: 3, bank: 1 }], two_holes, 4) is none
  expect lowest([Piece { words: 2, alignment: 3, bank: 2 }], two_holes, 4) == [6, 0, 0, 0]
  expect lowest([Piece { words: 1, alignment: 2, bank: 1 }], two_holes, 4) is none
}

test "no pieces fit in no holes" { expect lowest([], [], 1) == [0, 0, 0, 0] }

fn some_holes(edit rng: Rng, count: Int, max_words: Int) -> List<Hole> {
  var holes = List<Hole>(), start = rng.below(5)
  for _ in 0..count {
    end = start + rng.between(1, max_words)
    holes.push(Hole { start, end })
    start = end + rng.between(1, 5)
  }

  holes
}

fn some_pieces(edit rng: Rng, banks: BankCount, max_words: Int) -> List<Piece> {
  max_alignment = if rng.below(2) == 0 { 1 } else { rng.between(2, 7) }
  List.filled_by(rng.between(1, max_arrays), _ => {
    bank: Bank? = if rng.below(4) == 0 { none } else { rng.below(banks) }
    Piece { words: rng.between(1, max_words), alignment: rng.between(1, max_alignment), bank }
  })
}

// Tries every start for each piece in turn, lowest first.
fn first_that_fits(pieces: [Piece], holes: [Hole], banks: Int, taken: [Hole]) -> List<Int>? {
  piece = pieces.get(taken.size) else return taken.map(range => range.start)
  for hole in holes {
    for start in hole.start..hole.end - piece.words + 1 {
      end = start + piece.words
      if start % piece.alignment != 0 { continue }
      if piece.bank is some(bank) and start % banks != bank { continue }
      if taken.any(range => range.start < end and start < range.end) { continue }
      found = first_that_fits(pieces, holes, banks, taken + [Hole { start, end }])
      if found is not none { return found }
    }
  }

  none
}

test "the lowest starts are those from trying every one" (seed: u64) {
  var rng = random.new(seed)
  for _ in 0..20 {
    banks = rng.between(1, 6)
    holes = some_holes(edit rng, rng.between(1, 3), 16)
    pieces = some_pieces(edit rng, banks, 6)
    found = lowest(pieces, holes, banks).map(starts => List.filled_by(pieces.size, n => starts[n]))
    expect found == first_that_fits(pieces, holes, banks, [])
  }
}

test "pieces that may rotate get the lowest starts of any rotation" (seed: u64) {
  var rng = random.new(seed)
  banks = rng.between(1, 8)
  holes = some_holes(edit rng, rng.between(1, 3), 20)
  pieces = some_pieces(edit rng, banks, 6)
  each_rotation = List.filled_by(banks, by => {
    rotated_pieces =
      pieces.map(piece => Piece { ..piece, bank: piece.bank.map(b => (b + by) % banks) })
    lowest(rotated_pieces, holes, banks)
  })

  expect lowest(pieces, holes, banks, may_rotate: true)
    == each_rotation.filter_map(each => each).min()
}

test "the useful holes give the same starts as all of them" (seed: u64) {
  var rng = random.new(seed)
  for _ in 0..20 {
    banks = rng.between(1, 1 << rng.below(7))
    holes = some_holes(edit rng, 60, 8)
    var pieces = some_pieces(edit rng, banks, 8)
    if rng.below(2) == 0 { pieces = List.filled(max_arrays, pieces[0]) }

    useful = useful_holes(holes, pieces, banks)
    expect lowest(pieces, useful, banks) == lowest(pieces, holes, banks)
  }
}

test "of many like holes, only one for each piece is useful" {
  holes = List.filled_by(1000, n => Hole { start: 8 * n, end: 8 * n + 6 })
  expect useful_holes(holes, unpinned([2, 7]), 4) == holes[..max_arrays]
}
