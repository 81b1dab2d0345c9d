fn Holes.ranges(self) -> List<(Int, Int)> { @list.map(hole => (Int(hole.start), Int(hole.end))) }

test "occupying words splits, trims or removes their hole" {
  var holes = Holes(10)
  holes.occupy(0, 4, 6)
  expect holes.ranges() == [(0, 4), (6, 10)]
  holes.occupy(0, 0, 1)
  holes.occupy(1, 9, 10)
  expect holes.ranges() == [(1, 4), (6, 9)]
  holes.occupy(0, 1, 4)
  expect holes.ranges() == [(6, 9)]
}

test "freed words join the holes that they touch" {
  var holes = Holes(10)
  holes.occupy(0, 0, 10)
  holes.release(Hole { start: 7, end: 8 })
  holes.release(Hole { start: 2, end: 3 })
  expect holes.ranges() == [(2, 3), (7, 8)]
  holes.release(Hole { start: 0, end: 2 })
  holes.release(Hole { start: 8, end: 10 })
  expect holes.ranges() == [(0, 3), (7, 10)]
  holes.release(Hole { start: 3, end: 7 })
  expect holes.ranges() == [(0, 10)]
}

expect Holes(0).list.is_empty()
