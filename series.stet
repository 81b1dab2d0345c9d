// Adds up a pattern of counts over a leg's rounds, in each of which it's rotated a bit further.

import ./bank_set { Bank }
import ./grid { period_of }
import ./leg { Rounds }
import ./ring { Ring, sum }

// The total over the whole rounds, and the total with one round more, which is the one for a turn
// that's also among those left over.
pub const lengths = 2

// Two pitches rotate a round alike if they're equal modulo this.
pub inline fn kinds_of_pitch<n>(rounds: Rounds) -> Int { period_of(rounds.rows, n) }

// Leaves the total for each kind of pitch in `totals`, which has to start out empty. If any turns
// are left over, the totals with one round more come after those.
pub simd fn of_pattern<n>(edit totals: [Ring<n>], pattern: Ring<n>, rounds: Rounds) {
  kinds = kinds_of_pitch<n>(rounds)

  // The odd rounds add up to a rotation of the even ones. Those are a series of half the length
  // that rotates twice as fast, and so has half as many kinds. That makes about two sums a kind.
  for halvings in reverse 0..rounds.count.bit_width() {
    count = (rounds.count >> halvings) & (n - 1)
    speed = (1 << halvings) & (n - 1)
    last_kind = (kinds - 1) >> halvings
    for kind in reverse 0..last_kind + 1 {
      by = (rounds.words + rounds.rows * kind) * speed
      even = totals[kind & (last_kind >> 1)]
      var total = sum(even.get(), even.rotated(by))
      if count % 2 == 1 { total = sum(total, pattern.rotated(by * (count - 1))) }
      totals[kind].set(total)
    }
  }

  if rounds.left_over == 0 { return }
  for kind in 0..kinds {
    by = (rounds.words + rounds.rows * kind) * (rounds.count & (n - 1))
    totals[kinds + kind].set(sum(totals[kind].get(), pattern.rotated(by)))
  }
}

// How many of the first `count` multiples of a stride, from 0 on, are in each bank, times a weight.
pub inline fn of_multiples<n>(count: Size, stride: Bank, weight: u32) -> [u32; n] {
  // They're in every 2^gap_bits banks, and come round after 2^cycle_bits multiples.
  gap_bits = (stride | n).trailing_zeros()
  cycle_bits = n.trailing_zeros() - gap_bits
  fewer = u32(count >> cycle_bits) * weight
  more = fewer + weight
  reach = u32((count << gap_bits) & (n - 1))
  between = u32((1 << gap_bits) - 1)

  // This undoes multiplying by the stride's odd part, modulo 64, and so sorts the banks by visit.
  odd = stride >> gap_bits
  inverse = u32((odd * (2 - odd * odd)) & (n - 1))
  var counts = [u32(0); n], banks = [u32(0); n]
  for k in 0..n { banks[k] = u32(k) }
  for k in 0..n {
    is_early = (u32(banks[k]) * inverse) & u32(n - 1) < reach
    visits = if is_early { more } else { fewer }
    counts[k] = if banks[k] & between == 0 { visits } else { 0 }
  }

  counts
}
