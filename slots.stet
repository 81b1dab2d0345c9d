// Counts busy banks for several new arrays, as their start banks are chosen one after another.
//
// It begins with the rows of patterns.stet, which count idle slots. Choosing a start bank for the
// first array fills some of those, and then the patterns that differ only for that array merge. So
// each later choice has fewer to look at, and the last usually has just one.

import ./bank_set { Bank, BankSet, distance, is_of, rotated }
import ./layout { BankCount, max_banks }
import ./patterns { Pattern, Rows, are_of, find_row, is_numbered, no_reads }
import ./totals
import ./walk { Position, max_arrays }

// The patterns that are left when it's one array's turn.
type Level { families: List<Family>, rows: Size, next_rows: Size }

spec fn Level.is_linked(self, banks: BankCount) -> Bool {
  every family in @families {
    is_of(family.banks, banks)
      and every link in family.links { link.is_between(@rows, @next_rows, banks) }
  }
}

// The patterns in which this level's array reads the same banks.
data Family { banks: BankSet, links: List<Link> }

// A pattern's row, and the row that it's rotated into in the next level, if a later array is read.
data Link { row: Size, next_row: Size?, rotation: Bank }

spec fn Link.is_between(self, rows: Int, next_rows: Int, banks: Int) -> Bool {
  @row < rows
    and @rotation < banks
    and if @next_row is some(next) { next < next_rows } else { true }
}

pub type Slots {
  pub readonly banks: BankCount,
  levels: List<Level>,
  pub readonly idle: List<Int>,  // The first level's rows, before any bank is chosen.
  pub readonly busy: Int,        // How many slots are busy then.
  pub readonly most_busy: Int,   // No choice of banks makes more than this busy.
}
  claim @levels.size == max_arrays and @idle.size == @levels[0].rows * @banks
  claim every level in @levels { level.is_linked(@banks) and level.next_rows <= 1 << 48 }
  claim every at in 1..@levels.size { @levels[at].rows == @levels[at - 1].next_rows }

// Whether these could be the rows that are left when it's this position's turn.
pub spec fn Slots.are_rows(self, position: Int, idle: [Int]) -> Bool {
  if 0 <= position < max_arrays { idle.size == @levels[position].rows * @banks } else { true }
}

pub fn Slots.new(take rows: Rows) -> Slots {
  claim result.banks == rows.banks and result.are_rows(0, result.idle)

  var left = rows.numbers.keys(), levels = List<Level>()
  for position in 0..max_arrays {
    invariant left.size
      == if position == 0 { rows.numbers.size } else { levels[position - 1].next_rows }
    invariant position == 0 or levels[0].rows == rows.numbers.size

    levels.push(next_level(edit left, position, rows.banks))
  }

  Slots { banks: rows.banks, levels, busy: rows.busy, most_busy: rows.most_busy, idle: rows.idle }
}

// Makes an array's level from its patterns, and leaves the next level's in their place.
fn next_level(edit patterns: List<Pattern>, position: Position, banks: BankCount) -> Level {
  proved require every pattern in patterns { are_of(pattern, banks) }
  claim every pattern in patterns { are_of(pattern, banks) }
  claim result.is_linked(banks) and result.rows == old patterns.size
  claim result.next_rows == patterns.size

  var families = Map<BankSet, List<Link>>(), next_rows = Map<Pattern, Size>()
  for row, pattern in patterns {
    invariant is_numbered(next_rows, banks)
    invariant every set, links in families {
      is_of(set, banks)
        and every link in links { link.is_between(patterns.size, next_rows.size, banks) }
    }

    var rest = copy pattern, link = Link { row, next_row: none, rotation: 0 }
    rest[position] = 0
    if rest != no_reads {
      (link.next_row, link.rotation) = find_row(edit next_rows, rest, banks)
    }

    families.get_or_insert(pattern[position], []).push(link)
  }

  rows = replace(edit patterns, next_rows.keys()).size
  Level {
    families: families.map((set, links) => Family { banks: set, links }),
    rows,
    next_rows: patterns.size,
  }
}

// What one array could do to the idle slots.
pub data Outlook {
  filled: List<Int>,     // How many it fills from each start bank.
  passed_on: List<Int>,  // The next level's rows, if it filled none.
}

pub spec fn Slots.is_passed_on(self, position: Position, outlook: Outlook) -> Bool {
  outlook.passed_on.size == @levels[position].next_rows * @banks
}

pub fn Slots.outlook(self, position: Position, idle: [Int]) -> Outlook {
  proved require @are_rows(position, idle)
  claim result.filled.size == @banks and @are_rows(position + 1, result.passed_on)
  claim @is_passed_on(position, result)

  (level, banks) = (@levels[position], @banks)
  var filled = List.filled(banks, 0), passed_on = List.filled(level.next_rows * banks, 0)
  for family in level.families {
    var in_family = [0; max_banks]
    for link in family.links {
      row = idle[link.row * banks..][..banks]
      add_row(edit in_family[..banks], row)
      if link.next_row is some(next) {
        add_rotated(edit passed_on[next * banks..][..banks], row, link.rotation)
      }
    }

    bank_set.for_each(family.banks, bank => {
      add_rotated(edit filled, in_family[..banks], distance(bank, 0, banks))
    })
  }

  Outlook { filled, passed_on }
}

inline fn add_row(edit total: [Int], row: [Int]) {
  require total.size == row.size

  for at, count in row { total[at] = total[at] +% count }
}

inline fn add_rotated(edit total: [Int], row: [Int], by: Bank) {
  require by < total.size == row.size

  add_row(edit total[by..], row[..row.size - by])
  add_row(edit total[..by], row[row.size - by..])
}

// The next level's rows, once this array starts in the given bank.
pub fn Slots.left_idle(
  self,
  position: Position,
  idle: [Int],
  outlook: Outlook,
  start: Bank,
) -> List<Int> {
  proved require @are_rows(position, idle), @is_passed_on(position, outlook), start < @banks
  claim @are_rows(position + 1, result)

  banks = @banks
  var left = copy outlook.passed_on
  for family in @levels[position].families {
    bank_set.for_each(rotated(family.banks, start, banks), bank => {
      for link in family.links {
        next = link.next_row else continue
        moved = bank + link.rotation
        at = next * banks + if moved < banks { moved } else { moved - banks }
        left[at] = left[at] -% idle[link.row * banks + bank]
      }
    })
  }

  left
}

// For each array, what the number of its start bank has to be a multiple of.
pub type Spacings = [BankCount; max_arrays]

// The arrays from this position on can't fill more than this between them, since each fills the
// most when no other is in its way.
pub fn Slots.most_filled(self, first: Size, idle: [Int], spacings: Spacings) -> Int {
  proved require @are_rows(first, idle)

  if idle.is_empty() { return 0 }

  var left = copy idle, most = 0
  for position in first..max_arrays {
    Outlook { filled, passed_on } = @outlook(position, left)
    var fills = 0
    for bank in 0..@banks by spacings[position] { fills = max(fills, filled[bank]) }
    totals.add(edit most, fills)
    left = passed_on
  }

  most
}
