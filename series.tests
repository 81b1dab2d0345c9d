import random

fn compare_multiples<n>() {
  for stride in 0..n {
    var plain = [u32(0); n]
    for count in 0..2 * n + 2 {
      expect of_multiples<n>(count, stride, 3) == plain
      plain[count * stride % n] += 3
    }
  }
}

test "multiples land where counting them one by one says" {
  compare_multiples<4>()
  compare_multiples<16>()
  compare_multiples<64>()
}

test "a series is the plain sum of its rounds, for every pitch" (seed: u64, count: u8) {
  var rng = random.new(seed), counts = [u32(0); 16], pattern = Ring<16>.empty()
  for edit each in counts { each = u32(rng.below(100)) }
  pattern.set(counts)

  rounds = Rounds { count, length: 4, left_over: 1, rows: rng.below(16), words: rng.below(16) }
  kinds = kinds_of_pitch<16>(rounds)
  var totals = [Ring<16>.empty(); 32]
  of_pattern(edit totals, pattern, rounds)
  for pitch in 0..16 {
    var plain = [u32(0); 16]
    by = rounds.words + rounds.rows * pitch
    for round in 0..rounds.count { plain = sum(plain, pattern.rotated(round * by)) }
    expect totals[pitch % kinds].get() == plain
    expect totals[kinds + pitch % kinds].get() == sum(plain, pattern.rotated(rounds.count * by))
  }
}
