// The free words of the memory.

// The free words from start up to, but not including, end.
pub data Hole { start: Size, end: Size } where start < end

pub type Holes { pub readonly list: List<Hole> }
  // The holes are in order, and no two touch, so each is as large as it can be.
  claim every later in 0..@list.size {
    every earlier in 0..later { @list[earlier].end < @list[later].start }
  }

// Whether one of the holes has all the words from start up to end.
pub spec fn any_holds(holes: [Hole], start: Int, end: Int) -> Bool {
  any hole in holes { hole.start <= start and end <= hole.end }
}

pub spec fn are_in_order(holes: [Hole]) -> Bool {
  every later in 0..holes.size {
    every earlier in 0..later { holes[earlier].end < holes[later].start }
  }
}

pub spec fn Holes.is_free(self, word: Int) -> Bool {
  any hole in @list { hole.start <= word < hole.end }
}

pub spec fn Holes.are_free(self, start: Int, end: Int) -> Bool {
  every word in start..end { @is_free(word) }
}

// Free words that are next to each other are all in one hole.
pub proof fn in_one_hole(holes: Holes, start: Int, end: Int) {
  require start < end, holes.are_free(start, end)
  claim any hole in holes.list { hole.start <= start and end <= hole.end }

  prove every hole in holes.list {
    if hole.start <= start < hole.end { end <= hole.end }
  }
}

pub fn Holes.new(words: Size) -> Holes {
  claim every word: Int { result.is_free(word) == (0 <= word < words) }

  Holes { list: if words == 0 { [] } else { [Hole { start: 0, end: words }] } }
}

// The index of the hole that a free word is in.
pub fn Holes.index_of(self, word: Size) -> Size {
  proved require @is_free(word)
  claim result < @list.size and @list[result].start <= word < @list[result].end

  @list.partition_point(hole => hole.end <= word)
}

// Takes the words from start up to end out of the hole at this index.
pub fn Holes.occupy(edit self, index: Size, start: Size, end: Size) {
  require index < @list.size, @list[index].start <= start < end <= @list[index].end
  claim every word: Int {
    @is_free(word) == ((old self).is_free(word) and not (start <= word < end))
  }

  hole = @list[index]
  if hole.start < start {
    @list[index] = Hole { start: hole.start, end: start }
    if end < hole.end { @list.insert(index + 1, Hole { start: end, end: hole.end }) }
  } else if end < hole.end {
    @list[index] = Hole { start: end, end: hole.end }
  } else {
    _ = @list.remove(index)
  }
}

// Frees words that were all occupied, and joins them to the holes on either side.
pub fn Holes.release(edit self, freed: Hole) {
  proved require every hole in @list { hole.end <= freed.start or freed.end <= hole.start }
  claim every word: Int {
    @is_free(word) == ((old self).is_free(word) or freed.start <= word < freed.end)
  }

  next = @list.partition_point(hole => hole.start < freed.start)
  joins_previous = next > 0 and @list[next - 1].end == freed.start
  joins_next = next < @list.size and @list[next].start == freed.end
  end = if joins_next { @list[next].end } else { freed.end }
  if joins_previous {
    @list[next - 1] = Hole { start: @list[next - 1].start, end }
    if joins_next { _ = @list.remove(next) }
  } else if joins_next {
    @list[next] = Hole { start: freed.start, end }
  } else {
    @list.insert(next, freed)
  }
}
