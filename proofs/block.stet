// Why a block is in no more banks than it has words.

part of block

proof fn whole_moves_keep_place(first: Size, moves: Int, word_bytes: WordBytes) {
  require word_bytes.is_power_of_two(), Int.min_value() <= moves <= Int.max_value()

  spec unit = grain(moves, word_bytes)

  claim first & (unit - 1) < word_bytes
  claim if moves & (word_bytes - 1) == 0 {
    (first | -unit) & (word_bytes - 1) == first & (unit - 1)
  }

  prove unit <= word_bytes and if moves & (word_bytes - 1) == 0 { unit == word_bytes }

  prove (first | -word_bytes) & (word_bytes - 1) == first & (word_bytes - 1) by bits
}

proof fn row_has_its_width(width: Int, n: BankCount) {
  require 1 <= width <= n, n.is_power_of_two()

  spec row = Int(bank_set.of_first_words(width, n)) * Int(bank_zero[n.trailing_zeros()])

  claim row <= u64.max_value() and has_at_most(u64(row), n, width) by { cases n.trailing_zeros() }

  if n == 16 {
    prove has_at_most(bank_set.of_first_words(width, 16) * 0x1_0001_0001_0001, 16, width) by bits
  }

  if n == 32 {
    prove has_at_most(bank_set.of_first_words(width, 32) * 0x1_0000_0001, 32, width) by bits
  }

  if n == 64 {
    prove has_at_most(bank_set.of_first_words(width, 64), 64, width) by bits
  }
}

proof fn row_adds_its_width(
  row: Wheel,
  rest: Wheel,
  pitch: Int,
  n: BankCount,
  width: Int,
  most: Int,
) {
  require 0 <= pitch < 64, has_at_most(row, n, width), has_at_most(rest, n, most)
  claim has_at_most(row | rest.rotate_left(pitch), n, most + width)

  prove every by in 0..64 {
    bank_set.count((row | rest.rotate_left(pitch)).rotate_left(by), n) <= most + width
  } by {
    spec turned = rest.rotate_left((pitch + by) % 64)
    rotations_add(row, rest, pitch, by)
    union_is_no_larger(row.rotate_left(by), turned, n)
    turned_has_at_most(rest, (pitch + by) % 64, n, most)
  }
}

proof fn turned_has_at_most(wheel: Wheel, by: Int, n: BankCount, most: Int) {
  require 0 <= by < 64, has_at_most(wheel, n, most)
  claim bank_set.count(wheel.rotate_left(by), n) <= most
}

proof fn rotations_add(row: Wheel, rest: Wheel, pitch: Int, by: Int) {
  require 0 <= pitch < 64, 0 <= by < 64
  claim (row | rest.rotate_left(pitch)).rotate_left(by)
    == row.rotate_left(by) | rest.rotate_left((pitch + by) % 64)
}

proof fn union_is_no_larger(a: Wheel, b: Wheel, n: BankCount) {
  claim bank_set.count(a | b, n) <= bank_set.count(a, n) + bank_set.count(b, n)
}

proof fn is_within_most_banks(block: Block, spill: Spill, wheel: Wheel, n: BankCount) {
  require spill <= block.max_spill
  require has_at_most(wheel, n, min(block.rows, n) * min(block.words + spill, n))
  claim has_at_most(wheel, n, block.most_banks(n))
}
