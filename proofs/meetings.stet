// Why no count of meetings passes the room that a chart has for it.
//
// In each step, a start gets at most one meeting for each bank of either block. So a pattern is
// limited both in its largest count, which the first block multiplies, and in the sum of its
// counts, which the second block has.

part of meetings

// Whether a table of this size has whole rows, for at most one rotation of paddings.
pub spec fn is_table(size: Int, n: Int, grid: Grid) -> Bool {
  is_ring_size(n) and grid.banks == n and size % n == 0 and size <= n * n
}

// What one turn can add to any one count, and to the sum of them all.
spec data Limit { peak: Int, mass: Int }

spec fn limit_of<n>(patterns: [Ring<n>; 2]) -> Limit {
  claim result.peak >= 0 and result.mass >= 0

  Limit {
    peak: max(patterns[0].peak(), patterns[1].peak()),
    mass: max(patterns[0].mass(), patterns[1].mass()),
  }
}

spec fn Limit.covers<n>(self, counts: Ring<n>, turns: Int) -> Bool {
  counts.peak() <= turns * @peak and counts.mass() <= turns * @mass
}

// What one turn can add to a count, once it's spread by the leg's first block.
spec fn Limit.gain(self, leg: Leg, n: BankCount) -> Int {
  min(leg.from.block.most_banks(n) * @peak, @mass)
}

spec fn mass_of<n>(gaps: [[[u32; n]; 2]; 2]) -> Int {
  gaps[0][0].sum() + gaps[0][1].sum() + gaps[1][0].sum() + gaps[1][1].sum()
}

// How many of a leg's turns are like one of the first `end` in a round.
spec fn turns_before(rounds: Rounds, end: Int) -> Int {
  end * rounds.count + min(end, rounds.left_over)
}

// How many of those show this spill of the first block.
spec fn turns_seen(leg: Leg, spill: Int, rounds: Rounds, end: Int, grid: Grid) -> Int {
  require 0 <= end <= max_word_bytes
  claim 0 <= result <= turns_before(rounds, end)

  if end == 0 { return 0 }
  is_seen = leg.from.block.spill_at(leg.mirrored_at(end - 1, grid), grid) == spill
  turns_seen(leg, spill, rounds, end - 1, grid)
    + if is_seen { rounds.count + Int(end - 1 < rounds.left_over) } else { 0 }
}

// At most this many of a leg's turns are counted for one spill of its first block.
spec fn turns_with(leg: Leg, spill: Spill, grid: Grid) -> Int {
  if not leg.from.is_main or leg.from.block.max_spill == 0 { return leg.turns }
  rounds = leg.rounds(grid)
  turns_seen(leg, spill, rounds, rounds.length, grid)
}

proof fn spills_share_turns(leg: Leg, grid: Grid) {
  spec rounds = leg.rounds(grid)

  claim 0 <= turns_with(leg, 0, grid) <= leg.turns and 0 <= turns_with(leg, 1, grid) <= leg.turns
  claim if leg.from.is_main and leg.from.block.max_spill == 1 {
    turns_with(leg, 0, grid) + turns_with(leg, 1, grid) <= leg.turns
  }

  claim every spill: Spill {
    turns_seen(leg, leg.from.seen(spill), rounds, rounds.length, grid)
      <= turns_with(leg, spill, grid)
  }

  spills_share_round(leg, rounds, rounds.length, grid)
}

proof fn spills_share_round(leg: Leg, rounds: Rounds, end: Int, grid: Grid) {
  require 0 <= end <= max_word_bytes
  claim turns_seen(leg, 0, rounds, end, grid) + turns_seen(leg, 1, rounds, end, grid)
    <= turns_before(rounds, end)

  if end > 0 { spills_share_round(leg, rounds, end - 1, grid) }
}

// At most this many of a walk's steps are counted for the first block's spills before this one.
spec fn steps_before<n>(
  spill: Int,
  gaps: [[[u32; n]; 2]; 2],
  level: Leg,
  other: Leg,
  grid: Grid,
) -> Int {
  opaque

  (plain, spilled) = (gaps[0], gaps[level.from.seen(1)])
  (if spill > 0 {
    (plain[0].sum() + plain[1].sum()) * turns_with(other, 0, grid)
  } else {
    0
  })
    + (if spill > 1 {
      (spilled[0].sum() + spilled[1].sum()) * turns_with(other, 1, grid)
    } else {
      0
    })
}

// One of the two legs says when the block spills, so no step is counted for both spills.
proof fn spills_share_steps<n>(
  gaps: [[[u32; n]; 2]; 2],
  level: Leg,
  other: Leg,
  repeats: u32,
  grid: Grid,
) {
  require are_a_pair(level, other, grid), mass_of(gaps) <= level.turns * repeats
  claim every spill in 0..level.from.block.max_spill + 2 {
    0 <= steps_before(spill, gaps, level, other, grid) <= level.turns * other.turns * repeats
  }

  claim turns_with(other, 0, grid) >= 0 and turns_with(other, 1, grid) >= 0

  spills_share_turns(other, grid)
  (plain, spilled) = (gaps[0][0].sum() + gaps[0][1].sum(), gaps[1][0].sum() + gaps[1][1].sum())
  (a, b) = (turns_with(other, 0, grid), turns_with(other, 1, grid))
  prove 0 <= plain * a <= plain * other.turns
    and 0 <= spilled * b <= spilled * other.turns
    and 0 <= plain * b
    and 0 <= spilled * other.turns
  prove if a + b <= other.turns { plain * a + plain * b <= plain * other.turns }
  prove plain * other.turns + spilled * other.turns <= level.turns * repeats * other.turns
}

proof fn gain_is_limited(
  limit: Limit,
  weight: Int,
  turns: Int,
  met: Int,
  total: Int,
  leg: Leg,
  n: BankCount,
) {
  require limit.peak <= weight, limit.mass <= weight * leg.to.block.most_banks(n)
  require turns >= 0, weight >= 0, met + weight * turns <= total

  spec at_once = most_at_once(leg, n)

  claim met * at_once + turns * limit.gain(leg, n)
    <= (met + weight * turns) * at_once
    <= total * at_once
}

proof fn limits_gain<n>(corners: Ring<n>, banks: Wheel, limit: Limit, turns: Int, leg: Leg) {
  require limit.covers(corners, turns),
    turns >= 0,
    bank_set.count(banks, n) <= leg.from.block.most_banks(n)
  claim min(bank_set.count(banks, n) * corners.peak(), corners.mass()) <= turns * limit.gain(leg, n)

  most = leg.from.block.most_banks(n)
  prove bank_set.count(banks, n) * corners.peak()
    <= most * corners.peak()
    <= most * (turns * limit.peak)
}

proof fn flat_gain_is_limited(
  per_bank: Int,
  banks: Int,
  limit: Limit,
  turns: Int,
  leg: Leg,
  n: BankCount,
) {
  require 0 <= per_bank <= turns * limit.peak, per_bank * n <= turns * limit.mass
  require 0 <= banks <= leg.from.block.most_banks(n)
  claim 0 <= per_bank * banks <= turns * limit.gain(leg, n)

  most = leg.from.block.most_banks(n)
  prove per_bank * banks <= per_bank * most <= turns * limit.peak * most
    and per_bank * banks <= per_bank * n
}

proof fn product_grows(factor: Int, small: Int, large: Int) {
  require factor >= 0, small <= large
  claim factor * small <= factor * large
}

proof fn limits_add(limit: Limit, a: Int, b: Int, turns: Int) {
  require limit.peak >= 0, limit.mass >= 0, a >= 0, b >= 0, a + b <= turns
  claim a * limit.peak >= 0
    and b * limit.peak >= 0
    and a * limit.peak + b * limit.peak <= turns * limit.peak
  claim a * limit.mass + b * limit.mass <= turns * limit.mass
}

proof fn limit_covers<n>(patterns: [Ring<n>; 2], spill: Spill, turns: Int) {
  require turns >= 0
  claim 0 <= turns * patterns[spill].peak() <= turns * limit_of(patterns).peak
  claim 0 <= turns * patterns[spill].mass() <= turns * limit_of(patterns).mass
}

proof fn turning_keeps_count(banks: Wheel, by: Int, n: BankCount, most: Int) {
  require 0 <= by < 64, has_at_most(banks, n, most)
  claim bank_set.count(banks.rotate_left(by), n) <= most
}

// Each series is followed by the one that has a round more.
spec fn are_totals<n>(totals: [Ring<n>; n], rounds: Rounds, limit: Limit) -> Bool {
  kinds = series.kinds_of_pitch<n>(rounds)
  every at in 0..n {
    if kinds <= at < 2 * kinds or 3 * kinds <= at {
      limit.covers(totals[at], rounds.count + 1)
    } else {
      limit.covers(totals[at], rounds.count)
    }
  }
}

proof fn kinds_have_room<n>(rounds: Rounds) {
  require is_ring_size(n)

  spec kinds = series.kinds_of_pitch<n>(rounds)

  claim kinds <= n and if rounds.rows % 4 == 0 { 4 * kinds <= n }
}

spec fn Taps.even(self) -> [Tap] { @list[..@even_end] }
spec fn Taps.odd(self) -> [Tap] { @list[@odd_start..] }

spec fn turns_of(taps: [Tap]) -> Int { taps.sum(tap => tap.turns) }

spec fn are_taps(taps: [Tap], rounds: Rounds, kinds: Int) -> Bool {
  every tap in taps {
    (tap.turns == rounds.count and (tap.first_total == 0 or tap.first_total == 2 * kinds))
      or (tap.turns == rounds.count + 1
        and (tap.first_total == kinds or tap.first_total == 3 * kinds))
  }
}

proof fn taps_find_totals<n>(
  taps: [Tap],
  totals: [Ring<n>; n],
  kind: Int,
  rounds: Rounds,
  limit: Limit,
) {
  spec kinds = series.kinds_of_pitch<n>(rounds)

  require is_ring_size(n), rounds.rows % 4 == 0, 0 <= kind < kinds
  require are_taps(taps, rounds, kinds), are_totals(totals, rounds, limit)

  claim kind < n and turns_of(taps) >= 0
  claim every tap in taps {
    tap.turns >= 0
      and kind + tap.first_total < n
      and limit.covers(totals[kind + tap.first_total], tap.turns)
  }

  kinds_have_room<n>(rounds)
}

proof fn tap_adds_turns(taps: [Tap], at: Int, limit: Limit) {
  require 0 <= at < taps.size, limit.peak >= 0, every tap in taps { tap.turns >= 0 }
  claim turns_of(taps[..at + 1]) == turns_of(taps[..at]) + taps[at].turns
  claim turns_of(taps[..at + 1]) * limit.peak <= turns_of(taps) * limit.peak
}
