// Packed decimal: sixteen digits in one 64-bit word, four bits each, so that 1905 is 0x1905.
// A digit's place counts from the right, starting at 0. Moving digits about, as a typing slip
// does, then takes a few masks and shifts, and no division.
part proofs/packed

pub const max_digits = 16
pub const max_value = 9_999_999_999_999_999

pub type Digits = u64 where is_decimal(it)
pub type Digit = Int where 0 <= it <= 9
pub type DigitCount = Int where 0 <= it <= max_digits
pub type Place = Int where 0 <= it < max_digits

// The place of the right-hand digit of two neighbors.
pub type PairPlace = Int where 0 <= it < max_digits - 1

// A group of four bits is over 9 if it has the 8 bit, and the 4 bit or the 2 bit.
pub fn is_decimal(word: u64) -> Bool {
  (word >> 3) & ((word >> 2) | (word >> 1)) & 0x1111_1111_1111_1111 == 0
}

pub fn digit(digits: Digits, place: Place) -> Digit { Int((digits >> (4 * place)) & 0xf) }

// Returns the number of digits, without leading zeros.
pub fn width(digits: Digits) -> DigitCount {
  claim every at in 0..16 { at < result or digit(digits, at) == 0 } by bits
  claim result == 0 or digit(digits, result - 1) != 0 by bits

  (digits.bit_width() + 3) / 4
}

// Returns the number that the digits spell. Each step joins neighboring groups across the whole
// word at once: into twos, fours, eights and then all sixteen.
pub fn value(digits: Digits) -> Int {
  claim result == spelled(digits)
  claim 0 <= result <= max_value

  twos = digits - 6 * ((digits >> 4) & 0x0f0f_0f0f_0f0f_0f0f)
  fours = twos - (0x100 - 100) * ((twos >> 8) & 0x00ff_00ff_00ff_00ff)
  eights = fours - (0x1_0000 - 10_000) * ((fours >> 16) & 0x0000_ffff_0000_ffff)
  prove every i in 0..8 {
    (twos >> (8 * i)) & 0xff == digit(digits, 2 * i) + 10 * digit(digits, 2 * i + 1)
  } by bits

  prove every i in 0..4 {
    (fours >> (16 * i)) & 0xffff
      == ((twos >> (16 * i)) & 0xff) + 100 * ((twos >> (16 * i + 8)) & 0xff)
  } by bits

  prove eights & 0xffff_ffff == (fours & 0xffff) + 10_000 * ((fours >> 16) & 0xffff)
  prove eights >> 32 == ((fours >> 32) & 0xffff) + 10_000 * (fours >> 48)
  Int(eights >> 32) * 100_000_000 + Int(eights & 0xffff_ffff)
}

// The number that the digits spell, place by place.
pub spec fn spelled(digits: Digits) -> Int {
  opaque

  claim 0 <= result <= max_value

  four_digits(digits, 0)
    + 10_000 * four_digits(digits, 4)
    + 100_000_000 * four_digits(digits, 8)
    + 1_000_000_000_000 * four_digits(digits, 12)
}

spec fn four_digits(digits: Digits, from: Int) -> Int {
  require 0 <= from <= 12

  digit(digits, from)
    + 10 * digit(digits, from + 1)
    + 100 * digit(digits, from + 2)
    + 1000 * digit(digits, from + 3)
}

// Adds a digit on the right. Returns none if there's no room.
pub fn append(digits: Digits, last: Digit) -> Digits? {
  claim match result {
    some(longer) => spelled(longer) == 10 * spelled(digits) + last
    none => 10 * spelled(digits) > max_value
  }

  proof shift_multiplies(digits, 1)
  shifted = try shift_left(digits, 1)
  proof last_digit_adds(shifted, last)
  shifted | u64(last)
}

// Adds zeros on the right. Returns none if there's no room.
pub fn shift_left(digits: Digits, count: Place) -> Digits? {
  claim if result is some(shifted) {
    every at in 0..16 {
      digit(shifted, at) == if at < count { 0 } else { digit(digits, at - count) }
    }
  } by bits

  claim (result is not none)
    == every at in 0..16 { at + count < 16 or digit(digits, at) == 0 } by bits

  if width(digits) + count > max_digits { return none }
  digits << (4 * count)
}

// Drops zeros on the right. Returns none if there aren't that many.
pub fn shift_right(digits: Digits, count: Place) -> Digits? {
  claim if result is some(shifted) { shift_left(shifted, count) == digits } by bits
  claim (result is not none) == every at in 0..16 { at >= count or digit(digits, at) == 0 } by bits

  if digits & mask_below(count) != 0 { return none }
  digits >> (4 * count)
}

// Exchanges the digit at a place with the one on its left.
pub fn swap_pair(digits: Digits, place: PairPlace) -> Digits {
  claim every at in 0..16 {
    digit(result, at)
      == digit(digits, if at == place { at + 1 } else if at == place + 1 { place } else { at })
  } by bits

  differing = (digits ^ (digits >> 4)) & (u64(0xf) << (4 * place))
  digits ^ differing ^ (differing << 4)
}

// Exchanges the sixteenth digit with a zero on its left. The result is a plain number, since it
// may have seventeen digits.
pub fn swap_past_end(digits: Digits) -> Int {
  value(digits) + 9 * 1_000_000_000_000_000 * digit(digits, max_digits - 1)
}

// Removes a digit, and closes the gap by moving the digits on its left down.
pub fn remove_closing_from_left(digits: Digits, place: Place) -> Digits {
  claim every at in 0..15 {
    digit(result, at) == digit(digits, if at < place { at } else { at + 1 })
  } by bits

  claim digit(result, 15) == 0

  below = mask_below(place)
  ((digits >> 4) & ~below) | (digits & below)
}

// Removes a digit, and closes the gap by moving the digits on its right up, with a zero after them.
pub fn remove_closing_from_right(digits: Digits, place: Place) -> Digits {
  claim every at in 1..16 {
    digit(result, at) == digit(digits, if at > place { at } else { at - 1 })
  } by bits

  claim digit(result, 0) == 0

  below = mask_below(place)
  (digits & (~below <<% 4)) | ((digits & below) << 4)
}

fn mask_below(place: Place) -> u64 { (u64(1) << (4 * place)) - 1 }
