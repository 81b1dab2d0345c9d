// Counts busy banks for several new arrays, as their start banks are chosen one after another.
//
// It begins with the histograms of patterns.stet, which count idle slots. Choosing a start bank for
// the first array fills some of those, and then the patterns that differ only for that array merge.
// So each later choice has fewer to look at, and the last usually has just one.

import ./bank_set { Bank, BankSet, distance, is_of, rotated }
import ./layout { BankCount, max_banks }
import ./patterns { Histograms, Pattern, are_of, is_numbered, no_reads, number_pattern }
import ./totals
import ./walk { Position, max_arrays }

// The patterns that are left when it's one array's turn. The sizes are how many patterns this level
// and the next have.
type Level { families: List<Family>, size: Size, next_size: Size }

spec fn Level.is_linked(self, banks: BankCount) -> Bool {
  every family in @families {
    is_of(family.banks, banks)
      and every link in family.links { link.is_between(@size, @next_size, banks) }
  }
}

// The patterns in which this level's array reads the same banks.
data Family { banks: BankSet, links: List<Link> }

// A pattern's number, and that of the one that it's rotated into in the next level, if a later
// array is read.
data Link { number: Size, next_number: Size?, rotation: Bank }

spec fn Link.is_between(self, size: Int, next_size: Int, banks: Int) -> Bool {
  @number < size
    and @rotation < banks
    and if @next_number is some(next) { next < next_size } else { true }
}

pub type Slots {
  pub readonly banks: BankCount,
  levels: List<Level>,
  pub readonly idle: List<Int>,  // The first level's histograms, before any bank is chosen.
  pub readonly busy: Int,        // How many slots are busy then.
  pub readonly most_busy: Int,   // No choice of banks makes more than this busy.
}
  claim @levels.size == max_arrays and @idle.size == @levels[0].size * @banks
  claim every level in @levels { level.is_linked(@banks) and level.next_size <= 1 << 48 }
  claim every at in 1..@levels.size { @levels[at].size == @levels[at - 1].next_size }

// Whether these could be the histograms that are left when it's this position's turn.
pub spec fn Slots.are_histograms(self, position: Int, idle: [Int]) -> Bool {
  if 0 <= position < max_arrays { idle.size == @levels[position].size * @banks } else { true }
}

pub fn Slots.new(take first: Histograms) -> Slots {
  claim result.banks == first.banks and result.are_histograms(0, result.idle)

  var left = first.numbers.keys(), levels = List<Level>()
  for position in 0..max_arrays {
    invariant left.size
      == if position == 0 { first.numbers.size } else { levels[position - 1].next_size }
    invariant position == 0 or levels[0].size == first.numbers.size

    levels.push(next_level(edit left, position, first.banks))
  }

  Slots {
    banks: first.banks,
    levels,
    busy: first.busy,
    most_busy: first.most_busy,
    idle: first.idle,
  }
}

// Makes an array's level from its patterns, and leaves the next level's in their place.
fn next_level(edit patterns: List<Pattern>, position: Position, banks: BankCount) -> Level {
  proved require every pattern in patterns { are_of(pattern, banks) }
  claim every pattern in patterns { are_of(pattern, banks) }
  claim result.is_linked(banks) and result.size == old patterns.size
  claim result.next_size == patterns.size

  var families = Map<BankSet, List<Link>>(), next_numbers = Map<Pattern, Size>()
  for number, pattern in patterns {
    invariant is_numbered(next_numbers, banks)
    invariant every set, links in families {
      is_of(set, banks)
        and every link in links { link.is_between(patterns.size, next_numbers.size, banks) }
    }

    var rest = copy pattern, link = Link { number, next_number: none, rotation: 0 }
    rest[position] = 0
    if rest != no_reads {
      (link.next_number, link.rotation) = number_pattern(edit next_numbers, rest, banks)
    }

    families.get_or_insert(pattern[position], []).push(link)
  }

  size = replace(edit patterns, next_numbers.keys()).size
  Level {
    families: families.map((set, links) => Family { banks: set, links }),
    size,
    next_size: patterns.size,
  }
}

// What one array could do to the idle slots.
pub data Outlook {
  filled: List<Int>,     // How many it fills from each start bank.
  passed_on: List<Int>,  // The next level's histograms, if it filled none.
}

pub spec fn Slots.is_passed_on(self, position: Position, outlook: Outlook) -> Bool {
  outlook.passed_on.size == @levels[position].next_size * @banks
}

pub fn Slots.outlook(self, position: Position, idle: [Int]) -> Outlook {
  proved require @are_histograms(position, idle)
  claim result.filled.size == @banks and @are_histograms(position + 1, result.passed_on)
  claim @is_passed_on(position, result)

  (level, banks) = (@levels[position], @banks)
  var filled = List.filled(banks, 0), passed_on = List.filled(level.next_size * banks, 0)
  for family in level.families {
    var in_family = [0; max_banks]
    for link in family.links {
      histogram = idle[link.number * banks..][..banks]
      add_histogram(edit in_family[..banks], histogram)
      if link.next_number is some(next) {
        add_rotated(edit passed_on[next * banks..][..banks], histogram, link.rotation)
      }
    }

    bank_set.for_each(family.banks, bank => {
      add_rotated(edit filled, in_family[..banks], distance(bank, 0, banks))
    })
  }

  Outlook { filled, passed_on }
}

inline fn add_histogram(edit total: [Int], histogram: [Int]) {
  require total.size == histogram.size

  for at, count in histogram { total[at] = total[at] +% count }
}

inline fn add_rotated(edit total: [Int], histogram: [Int], by: Bank) {
  require by < total.size == histogram.size

  add_histogram(edit total[by..], histogram[..histogram.size - by])
  add_histogram(edit total[..by], histogram[histogram.size - by..])
}

// The next level's histograms, once this array starts in the given bank.
pub fn Slots.left_idle(
  self,
  position: Position,
  idle: [Int],
  outlook: Outlook,
  start: Bank,
) -> List<Int> {
  proved require @are_histograms(position, idle), @is_passed_on(position, outlook), start < @banks
  claim @are_histograms(position + 1, result)

  banks = @banks
  var left = copy outlook.passed_on
  for family in @levels[position].families {
    bank_set.for_each(rotated(family.banks, start, banks), bank => {
      for link in family.links {
        next = link.next_number else continue
        moved = bank + link.rotation
        at = next * banks + if moved < banks { moved } else { moved - banks }
        left[at] = left[at] -% idle[link.number * banks + bank]
      }
    })
  }

  left
}

// For each array, what the number of its start bank has to be a multiple of.
pub type Spacings = [BankCount; max_arrays]

// The arrays from this position on can't fill more than this between them, since each fills the
// most when no other is in its way.
pub fn Slots.most_filled(self, first: Size, idle: [Int], spacings: Spacings) -> Int {
  proved require @are_histograms(first, idle)

  if idle.is_empty() { return 0 }

  var left = copy idle, most = 0
  for position in first..max_arrays {
    Outlook { filled, passed_on } = @outlook(position, left)
    var fills = 0
    for bank in 0..@banks by spacings[position] { fills = max(fills, filled[bank]) }
    totals.add(edit most, fills)
    left = passed_on
  }

  most
}
