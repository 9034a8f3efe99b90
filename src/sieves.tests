const typed = Amount { digits: 0x405, is_negative: false }

test "a difference of 8.10 leaves swaps, odd shifts, a doubled 0 or 9, and the sign of 4.05" {
  expect for_change(typed, -8_10)
    == Sieve { ..everything, even_shifts: false, doubled_digits: 0b10_0000_0001 }
}

test "a multiple of 99 can't be a swap" {
  sieve = for_change(typed, 9_90)
  expect sieve.even_shifts and not sieve.swaps
}

test "a difference that 9 doesn't divide names the doubled digit" {
  expect for_change(typed, -110_00) == Sieve {
    swaps: false,
    odd_shifts: false,
    even_shifts: false,
    doubled_digits: 1 << 2,
    sign: false,
  }
}
