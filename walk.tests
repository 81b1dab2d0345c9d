import ./sweep { Move }

const shape = Shape { rows: 4, columns: 6, element_bytes: 2 }

fn checked(access: Read, steps: Size, passes: Size = 1) -> List<Walk> {
  check([Sweep { reads: [access], steps, passes }], [shape], _ => true)
}

test "columns are restated as bytes" {
  track = checked(Read.down_columns(1, count: 3), 4, 2)[0].tracks[0]
  expect track.rows == Span { first: 0, size: 1, per_step: 1, per_pass: 0 }
  expect track.bytes == Span { first: 2, size: 6, per_step: 0, per_pass: 2 }
}

test "a read may reach each edge, but not cross it" {
  expect checked(Read.along_rows(0, count: 3), 6, 2).size == 1
  expect checked(Read.along_rows(0, count: 3), 7, 2) fails :out_of_bounds(_)
  expect checked(Read.along_rows(0, count: 3), 6, 3) fails :out_of_bounds(_)

  backward = Read { row: 3, column: 5, each_step: Move { right: -1 }, each_pass: Move { down: -1 } }
  expect checked(backward, 6, 4).size == 1
  expect checked(backward, 7, 4) fails :out_of_bounds(_)
  expect checked(backward, 6, 5) fails :out_of_bounds(_)
}

test "a refusal names the read" {
  good = Sweep { reads: [Read.along_rows(0)], steps: 6 }
  bad = Sweep { reads: [Read.along_rows(0), Read.along_rows(3), Read.along_rows(4)], steps: 6 }
  expect check([good, bad], [shape], _ => true) fails :out_of_bounds(ReadIndex {
    sweep: 1,
    read: 2,
  })
}

test "a huge move matters only if it's made" {
  far = each(Int.min_value(), Int.max_value())
  leap = Read { each_step: Move { right: far }, each_pass: Move { down: far } }
  expect checked(leap, 1, 1).size == 1
  expect checked(leap, 1 << 56, 1 << 56) fails :out_of_bounds(_)
}

test "a huge step is refused without overflowing" {
  leap = Read { each_step: Move { right: each(Int.min_value(), Int.max_value()) } }
  expect checked(leap, each(2, 3, 1 << 56)) fails :out_of_bounds(_)
}

test "a sweep with no steps reads nothing" {
  expect checked(Read.along_rows(99), 0).is_empty()
    and checked(Read.along_rows(99), 1, 0).is_empty()
}

test "the bytes of all the sweeps have to fit an Int" {
  half = Sweep { reads: [Read {}], steps: 1 << 30, passes: 1 << 30, repeats: 2 }
  expect check([half], [shape], _ => true).size == 1
  expect check([half, half], [shape], _ => true) fails :too_many_reads
  expect checked(Read {}, 1 << 56, 1 << 56) fails :too_many_reads
}

fn window(side: Int) -> List<Read> {
  List.filled_by(side * side, n => Read { ..Read.along_rows(n / side), column: n % side })
}

test "a window's reads become one track, by rows or by columns" {
  reads = each(window(3), window(3).sorted_by(access => access.column))
  block = Read { ..Read.along_rows(0), height: 3, width: 3 }
  expect check([Sweep { reads, steps: 4, passes: 2 }], [shape], _ => true) == checked(block, 4, 2)
}

test "a refusal names the first bad read of a run" {
  too_far = Sweep { reads: window(3), steps: 6 }
  expect check([too_far], [shape], _ => true) fails :out_of_bounds(ReadIndex { sweep: 0, read: 1 })

  too_wide = Sweep { reads: [Read {}, Read { column: 1, width: 1 << 56 }], steps: 1 }
  expect check([too_wide], [shape], _ => true) fails :out_of_bounds(ReadIndex { sweep: 0, read: 1 })

  too_long = Sweep { ..too_wide, steps: 1 << 56, passes: 1 << 56 }
  expect check([too_long], [shape], _ => true) fails :too_many_reads
}

// Every byte that some reads cover, with how it moves.
fn bytes_covered(reads: [Read]) -> List<[Int; 6]> {
  var covered = List<[Int; 6]>()
  sweep = Sweep { reads, steps: 2, passes: 2 }
  for track in check([sweep], [Shape { ..shape, rows: 6 }], _ => true)[0].tracks {
    Track { rows, bytes, .. } = track
    for row in rows.first..rows.first + rows.size {
      for byte in bytes.first..bytes.first + bytes.size {
        covered.push([row, byte, rows.per_step, rows.per_pass, bytes.per_step, bytes.per_pass])
      }
    }
  }

  covered.sorted()
}

test "a window with one odd read covers just what its reads do" {
  var reads = window(3)
  edit odd = reads[each(0..9)]
  match each(0..6) {
    0 => odd.row += 1
    1 => odd.column += 1
    2 => odd.height += 1
    3 => odd.width += 1
    4 => odd.each_step.down += 1
    else => odd.each_pass.right += 1
  }

  expect bytes_covered(reads) == reads.flat_map(access => bytes_covered([access])).sorted()
}

test "each read is judged against the array at its position" {
  shapes = [shape, Shape { ..shape, columns: 3 }]
  reads = [Read.along_rows(0), Read.along_rows(0).in_new(1)]
  expect check([Sweep { reads, steps: 3 }], shapes, _ => true).size == 1
  expect check([Sweep { reads, steps: 4 }], shapes, _ => true) fails :out_of_bounds(ReadIndex {
    sweep: 0,
    read: 1,
  })
}

test "a position that isn't in the list is unknown, even in a sweep with no steps" {
  position = each(Int.min_value(), -1, 1, 4, Int.max_value())
  expect checked(Read {}.in_new(position), each(0, 1)) fails :unknown_array
  expect check([Sweep { reads: [Read {}], steps: 0 }], [], _ => true) fails :unknown_array
}

test "neighboring reads of different new arrays aren't joined" {
  reads = [Read {}, each(Read { row: 1 }, Read { column: 1 }).in_new(1)]
  tracks = check([Sweep { reads, steps: 1 }], [shape, shape], _ => true)[0].tracks
  expect tracks.map(track => track.position) == [0, 1]
}
