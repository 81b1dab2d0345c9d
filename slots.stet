// Counts busy banks for several new arrays, as their start banks are chosen one after another.
//
// A slot is one bank in one step. All that matters about it is which start banks would have each
// new array keep it busy, so slots that agree on that are one kind, which is weighed by how many
// they are. Choosing a bank for the first array fills some kinds, and the rest then merge with
// those that differ only for that array. So each later choice has fewer kinds to look at, and the
// last has very few, however long the walks' periods are.

import arrays
import ./bank_set { Bank, BankSet, mirrored, rotated }
import ./busy_banks { Step }
import ./layout { BankCount, Memory }
import ./totals
import ./walk { Position, Walk, max_arrays }

// For each new array, the start banks from which it keeps a slot busy.
type Kind = [BankSet; max_arrays]

// The kinds of slot that are left when it's one array's turn.
type Level { groups: List<Group>, kinds: Size, next_kinds: Size }

// The kinds that this level's array fills from the same start banks.
data Group { starts: BankSet, links: List<Link> }

// A kind, and the one that it becomes in the next level, unless no later array could fill it.
data Link { kind: Size, next: Size? }

pub type Slots {
  banks: BankCount,
  levels: List<Level>,
  pub readonly idle: List<Int>,  // How many of each kind there are before any bank is chosen.
  pub readonly busy: Int,        // How many slots are busy then.
  pub readonly most_busy: Int,   // No choice of banks makes more than this busy.
}

// Counts the reads of existing arrays, and of the new ones that have a pitch. If it's `anchored`,
// the first new array starts in bank 0, and counts as an existing one.
pub fn Slots.new(
  walks: [Walk],
  pitches: [Size?; max_arrays],
  anchored: Bool,
  memory: Memory,
) -> Slots {
  banks = memory.banks
  var weights = Map<Kind, Int>(), busy = 0, most_busy = 0
  for step, times in busy_banks.list_steps(walks, pitches, memory) {
    var Step { existing, new } = copy step
    if anchored { existing |= replace(edit new[0], 0) }

    taken = existing.count_ones()
    totals.add(edit busy, taken, times)
    totals.add(edit most_busy, min(taken + new.sum(set => set.count_ones()), banks), times)
    if new == no_kind { continue }

    // An array keeps bank 0 busy from the starts that mirror its banks.
    of_bank_0 = arrays.map(new, set => mirrored(set, banks))
    bank_set.for_each(~existing & bank_set.of_first_words(banks, banks), bank => {
      kind = arrays.map(of_bank_0, starts => rotated(starts, bank, banks))
      totals.add(edit weights.get_or_insert(kind, 0), times)
    })
  }

  var kinds = weights.keys(), levels = List<Level>()
  for position in 0..max_arrays { levels.push(next_level(edit kinds, position)) }
  Slots { banks, levels, idle: weights.values(), busy, most_busy }
}

const no_kind: Kind = [0; max_arrays]

// Makes an array's level from its kinds, and leaves the next level's in their place.
fn next_level(edit kinds: List<Kind>, position: Position) -> Level {
  var groups = Map<BankSet, List<Link>>(), numbers = Map<Kind, Size>()
  for kind, sets in kinds {
    var rest = copy sets
    rest[position] = 0
    next: Size? = if rest == no_kind { none } else { numbers.get_or_insert(rest, numbers.size) }
    groups.get_or_insert(sets[position], []).push(Link { kind, next })
  }

  level = Level {
    groups: groups.map((starts, links) => Group { starts, links }),
    kinds: kinds.size,
    next_kinds: numbers.size,
  }

  kinds = numbers.keys()
  level
}

// What one array could do to the idle slots.
pub data Outlook {
  filled: List<Int>,     // How many it fills from each start bank.
  passed_on: List<Int>,  // The next level's idle slots, if it filled none.
}

pub fn Slots.outlook(self, position: Position, idle: [Int]) -> Outlook {
  level = @levels[position]
  var filled = List.filled(@banks, 0), passed_on = List.filled(level.next_kinds, 0)
  for group in level.groups {
    var in_group = 0
    for link in group.links {
      if group.starts != 0 { totals.add(edit in_group, idle[link.kind]) }
      if link.next is some(next) { totals.add(edit passed_on[next], idle[link.kind]) }
    }

    bank_set.for_each(group.starts, bank => totals.add(edit filled[bank], in_group))
  }

  Outlook { filled, passed_on }
}

// The next level's idle slots, once this array starts in the given bank.
pub fn Slots.left_idle(
  self,
  position: Position,
  idle: [Int],
  outlook: Outlook,
  bank: Bank,
) -> List<Int> {
  var left = copy outlook.passed_on
  for group in @levels[position].groups {
    if ((group.starts >> bank) & 1) == 0 { continue }
    for link in group.links {
      if link.next is some(next) { left[next] = totals.difference(left[next], idle[link.kind]) }
    }
  }

  left
}

// The arrays from this position on can't fill more than this between them, since each fills the
// most when no other is in its way.
pub fn Slots.most_filled(self, first: Size, idle: [Int]) -> Int {
  var left = copy idle, most = 0
  for position in first..max_arrays {
    if left.is_empty() { break }

    Outlook { filled, passed_on } = @outlook(position, left)
    totals.add(edit most, filled.max() else 0)
    left = passed_on
  }

  most
}
