// These totals are from before there were charts, when every walk was tallied.
test "the modes are laid out as they were by tallying" {
  (banks, word_bytes, stalls, padding, starts) = each(
    (8, 4, 196_417_607, 3028, 229_028_082),
    (16, 8, 28_843_021, 7630, 112_955_491),
    (32, 16, 2_855_986, 16_879, 69_343_920),
  )

  expect lay_out(Memory { words: (16 << 20) / word_bytes, banks, word_bytes }, 2000)
    == "{stalls} stalls, {padding} words of padding, starts adding up to {starts}"
}
