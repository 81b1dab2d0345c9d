test "every bank rotates to the right place, for every number of banks" {
  for banks in 1..=max_banks {
    for bank in 0..banks {
      for by in 0..banks {
        expect rotated(u64(1) << bank, by, banks) == u64(1) << ((bank + by) % banks)
      }
    }
  }
}

expect of_first_words(3, 8) == 0b111 and of_first_words(100, 5) == 0b11111
