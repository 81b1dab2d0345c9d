// Adds up a pattern of counts over a leg's rounds, in each of which it's rotated a bit further.

part proofs/series

import ./bank_set { Bank }
import ./grid { period_of }
import ./layout { BankCount }
import ./leg { Rounds }
import ./ring { Ring, sum }

// The total over the whole rounds, and the total with one round more, which is the one for a turn
// that's also among those left over.
pub const lengths = 2

// Two pitches rotate a round alike if they're equal modulo this.
pub inline fn kinds_of_pitch<n>(rounds: Rounds) -> BankCount { period_of(rounds.rows, n) }

// Whether a total is no more than so many times a pattern.
pub spec fn is_within<n>(total: Ring<n>, times: Int, pattern: Ring<n>) -> Bool {
  total.peak() <= times * pattern.peak() and total.mass() <= times * pattern.mass()
}

// Leaves the total for each kind of pitch in `totals`, which has to start out empty. If any turns
// are left over, the totals with one round more come after those.
pub simd fn of_pattern<n>(edit totals: [Ring<n>], pattern: Ring<n>, rounds: Rounds) {
  spec per_length = kinds_of_pitch<n>(rounds)
  spec used = if rounds.left_over == 0 { per_length } else { lengths * per_length }

  proved require used <= totals.size, every total in totals[..used] { total.mass() == 0 }
  proved require (rounds.count + 1) * pattern.peak() <= u32.max_value()
  claim every at in 0..totals.size {
    if at < used {
      is_within(totals[at], rounds.count + Int(at >= per_length), pattern)
    } else {
      totals[at] == (old totals)[at]
    }
  }

  kinds = kinds_of_pitch<n>(rounds)
  prove kinds == per_length and kinds <= used

  // The odd rounds add up to a rotation of the even ones. Those are a series of half the length
  // that rotates twice as fast, and so has half as many kinds. That makes about two sums a kind.
  for halvings in reverse 0..rounds.count.bit_width() {
    invariant every at in 0..kinds { is_within(totals[at], rounds.count >> halvings, pattern) }
    invariant every at in kinds..totals.size { totals[at] == (old totals)[at] }

    spec now = rounds.count >> halvings
    spec half = rounds.count >> (halvings + 1)
    count = (rounds.count >> halvings) & (n - 1)
    prove now == 2 * half + count % 2 and 0 <= half <= now <= rounds.count
    prove half * pattern.peak() <= now * pattern.peak() <= rounds.count * pattern.peak()
      and half * pattern.mass() <= now * pattern.mass()
    speed = (1 << halvings) & (n - 1)
    last_kind = (kinds - 1) >> halvings
    prove 0 <= last_kind < kinds <= totals.size
    for kind in reverse 0..last_kind + 1 {
      invariant every at in 0..kinds {
        is_within(totals[at], if at < kind { half } else { now }, pattern)
      }

      invariant every at in kinds..totals.size { totals[at] == (old totals)[at] }

      by = (rounds.words + rounds.rows * kind) * speed
      half_kind = kind & (last_kind >> 1)
      prove 0 <= half_kind <= kind < kinds and is_within(totals[half_kind], half, pattern)
      total = with_odd_rounds(totals[half_kind], pattern, by, count, proof_only(half))
      prove ring.peak(total) <= now * pattern.peak() and total.sum() <= now * pattern.mass()
      totals[kind].set(total)
    }
  }

  if rounds.left_over == 0 { return }
  for kind in 0..kinds {
    invariant every at in 0..kinds + kind {
      is_within(totals[at], rounds.count + Int(at >= kinds), pattern)
    }

    invariant every at in used..totals.size { totals[at] == (old totals)[at] }

    by = (rounds.words + rounds.rows * kind) * (rounds.count & (n - 1))
    totals[kinds + kind].set(sum(totals[kind].get(), pattern.rotated(by)))
  }
}

// Makes a series of `count` rounds, modulo n, from the total of `half` that are every other one.
inline fn with_odd_rounds<n>(
  even: Ring<n>,
  pattern: Ring<n>,
  by: Size,
  count: Bank,
  half: ProofOnly<Int>,
) -> [u32; n] {
  spec rounds = 2 * half + count % 2

  proved require is_within(even, half, pattern),
    rounds * pattern.peak() <= u32.max_value(),
    by < 1 << 20
  claim ring.peak(result) <= rounds * pattern.peak() and result.sum() <= rounds * pattern.mass()

  prove 2 * even.peak() + count % 2 * pattern.peak() <= rounds * pattern.peak()
  prove 2 * even.mass() + count % 2 * pattern.mass() <= rounds * pattern.mass()
  var total = sum(even.get(), even.rotated(by))
  if count % 2 == 1 { total = sum(total, pattern.rotated(by * (count - 1))) }
  total
}

// How many of the first `count` multiples of a stride, from 0 on, are in each bank, times a weight.
pub inline fn of_multiples<n>(count: Size, stride: Bank, weight: u32) -> [u32; n] {
  proved require ring.is_ring_size(n), (count + 1) * weight <= u32.max_value(), weight >= 1
  claim result.sum() <= count * weight

  // They're in every 2^gap_bits banks, and come round after 2^cycle_bits multiples.
  gap_bits = (stride | n).trailing_zeros()
  cycle_bits = n.trailing_zeros() - gap_bits
  spec cycles = count >> cycle_bits
  prove cycles <= count and cycles * weight <= count * weight and count <= u32.max_value()
  fewer = u32(count >> cycle_bits) * weight
  more = fewer + weight
  reach = u32((count << gap_bits) & (n - 1))
  between = u32((1 << gap_bits) - 1)

  // This undoes multiplying by the stride's odd part, modulo 64, and so sorts the banks by visit.
  odd = stride >> gap_bits
  inverse = u32((odd * (2 - odd * odd)) & (n - 1))
  var counts = [u32(0); n], banks = [u32(0); n]
  for k in 0..n { banks[k] = u32(k) }
  for k in 0..n {
    invariant counts[..k].sum()
      == visited(k, gap_bits, 0, 1, n) * fewer + visited(k, gap_bits, inverse, reach, n) * weight

    prove banks[k] == k and (banks[k] & between == 0) == is_visited(k, gap_bits, 0, 1, n)
    is_early = (u32(banks[k]) * inverse) & u32(n - 1) < reach
    prove (banks[k] & between == 0 and is_early) == is_visited(k, gap_bits, inverse, reach, n)
    visits = if is_early { more } else { fewer }
    counts[k] = if banks[k] & between == 0 { visits } else { 0 }
  }

  proof all_are_visited(gap_bits, n)
  proof early_are_few(gap_bits, inverse, reach, n)
  prove cycles * (n >> gap_bits) + (reach >> gap_bits) == count by { cases gap_bits }
  prove visited(n, gap_bits, inverse, reach, n) * weight <= (reach >> gap_bits) * weight
  counts
}
