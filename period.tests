test "shifts and masks agree with division" {
  for divisor in 1..=33 {
    for number in -70..70 {
      expect quotient(number, divisor) == number.floor_div(divisor)
      expect remainder(number, divisor) == number.floor_mod(divisor)
      expect of_stride(number, divisor) == divisor / divisor.gcd(number)
    }
  }
}

expect of_both(4, 6) == 12 and of_both(6, 4) == 12 and of_both(8, 2) == 8
