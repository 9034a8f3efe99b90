// Proves that each move of packed digits undoes one slip, and gives the only number that it could.
part of typing

pub proof fn swap_undoes(typed: Digits, place: PairPlace, right: Int) {
  require 0 <= right <= max_value
  claim is_swap(right, spelled(typed), place) == (right == spelled(packed.swap_pair(typed, place)))

  digits_are_spelled(typed)
  has_sixteen_digits(right)
  has_sixteen_digits(spelled(typed))
  same_digits(right, packed.swap_pair(typed, place))
}

pub proof fn removal_from_left_undoes(typed: Digits, place: PairPlace, right: Int) {
  require 0 <= right <= max_value
  claim is_double_leftward(right, spelled(typed), place)
    == (packed.digit(typed, place) == packed.digit(typed, place + 1)
      and right == spelled(packed.remove_closing_from_left(typed, place)))

  digits_are_spelled(typed)
  has_sixteen_digits(right)
  has_sixteen_digits(spelled(typed))
  same_digits(right, packed.remove_closing_from_left(typed, place))
  if is_double_leftward(right, spelled(typed), place) {
    prove digit_at(right, 15) == digit_at(spelled(typed), 16)
  }
}

pub proof fn removal_from_right_undoes(typed: Digits, place: PairPlace, right: Int) {
  require 0 <= right <= max_value
  claim is_double_rightward(right, spelled(typed), place + 1)
    == (packed.digit(typed, place) == packed.digit(typed, place + 1)
      and right == spelled(packed.remove_closing_from_right(typed, place)))

  digits_are_spelled(typed)
  has_sixteen_digits(right)
  has_sixteen_digits(spelled(typed))
  same_digits(right, packed.remove_closing_from_right(typed, place))
}

pub proof fn left_shift_undoes(typed: Digits, count: Place, right: Int) {
  require 0 <= right <= max_value
  claim is_shift(spelled(typed), right, count)
    == (packed.shift_left(typed, count) is some(larger) and right == spelled(larger))

  packed.shift_multiplies(typed, count)
}

pub proof fn right_shift_undoes(typed: Digits, count: Place, right: Int) {
  require 0 <= right <= max_value
  claim is_shift(right, spelled(typed), count)
    == (packed.shift_right(typed, count) is some(smaller) and right == spelled(smaller))

  packed.shift_divides(typed, count)
}

proof fn digits_are_spelled(digits: Digits) {
  claim every at in 0..16 { digit_at(spelled(digits), at) == packed.digit(digits, at) } by {
    packed.digit_is_spelled(digits, at)
  }
}

proof fn same_digits(number: Int, digits: Digits) {
  require 0 <= number <= max_value
  claim (number == spelled(digits))
    == every at in 0..16 { digit_at(number, at) == packed.digit(digits, at) }

  digits_are_spelled(digits)
}

// A slip between short amounts is within their sixteen digits.
pub proof fn short_slip_is_within(right: Int, typed: Int) {
  require 0 <= right <= max_value, 0 <= typed <= max_value, right != typed
  claim every place: Int { place < 15 or not is_swap(right, typed, place) }
  claim every place: Int { place < 15 or not is_double_leftward(right, typed, place) }
  claim every count: Int {
    count < 16 or not (is_shift(right, typed, count) or is_shift(typed, right, count))
  } by {
    if count >= 16 { pow10_grows(16, count) }
  }

  digits_differ(right, typed, 16)
}

proof fn has_sixteen_digits(number: Int) {
  require 0 <= number <= max_value
  claim every at: Int { at < 16 or digit_at(number, at) == 0 }
}

proof fn digits_differ(number: Int, other: Int, size: Size) {
  require 0 <= number < pow10(size), 0 <= other < pow10(size), number != other
  decreases size
  claim any at in 0..size { digit_at(number, at) != digit_at(other, at) }

  if number % 10 != other % 10 {
    prove digit_at(number, 0) != digit_at(other, 0)
  } else {
    digits_differ(number / 10, other / 10, size - 1)
    drops_last_digit(number)
    drops_last_digit(other)
  }
}

proof fn drops_last_digit(number: Int) {
  require number >= 0
  claim every at: Int {
    at < 0 or digit_at(number / 10, at) == digit_at(number, at + 1)
  }
}

// No move of digits turns another number into zero.
pub proof fn nothing_moves_to_zero(number: Int) {
  require 0 < number <= max_value
  claim every place in 0..16 {
    not is_swap(number, 0, place)
      and not is_double_leftward(number, 0, place)
      and not is_double_rightward(number, 0, place)
  } by {
    prove every at in 0..16 { digit_at(number, at) == 0 or not is_swap(number, 0, place) } by {
      prove digit_at(0, at - 1) == 0 and digit_at(0, at) == 0 and digit_at(0, at + 1) == 0
    }

    prove every at in 0..16 {
      digit_at(number, at) == 0 or not is_double_leftward(number, 0, place)
    } by {
      prove digit_at(0, at) == 0 and digit_at(0, at + 1) == 0
    }

    prove every at in 0..16 {
      digit_at(number, at) == 0 or not is_double_rightward(number, 0, place)
    } by {
      prove digit_at(0, at - 1) == 0 and digit_at(0, at) == 0
    }
  }

  digits_differ(number, 0, 16)
}

// Says which slips turn a longer number into one that can be packed. It may be as long as an i128.
pub proof fn shortening_slips(right: Int, typed: Digits) {
  spec to = spelled(typed)

  require max_value < right < pow10(39)

  claim (any place: Int { place >= 0 and is_swap(right, to, place) })
    == (right == packed.swap_past_end(typed))
  claim every place: Int { place < 0 or not is_double_leftward(right, to, place) }
  claim every place in 1..16 { not is_double_rightward(right, to, place) }
  claim every count: Int { not is_shift(right, to, count) }

  has_sixteen_digits(to)
  has_seventeenth_digit(right)
  swap_past_end_undoes(typed, right)
}

proof fn has_seventeenth_digit(number: Int) {
  require max_value < number < pow10(39)
  claim any at in 16..39 { digit_at(number, at) != 0 }

  rest = number % 10_000_000_000_000_000
  prove every at in 0..16 { digit_at(rest, at) == digit_at(number, at) }
  digits_differ(number, rest, 39)
}

proof fn swap_past_end_undoes(typed: Digits, right: Int) {
  spec moved = packed.swap_past_end(typed)
  spec to = spelled(typed)

  require 0 <= right < pow10(39)

  claim is_swap(right, to, 15) == (right == moved)

  digits_are_spelled(typed)
  has_sixteen_digits(to)
  prove every at in 0..15 { digit_at(moved, at) == digit_at(to, at) } by { cases at }
  prove digit_at(moved, 15) == 0 and digit_at(moved, 16) == digit_at(to, 15)
  prove every at: Int { at < 17 or digit_at(moved, at) == 0 } by {
    if at >= 17 { pow10_grows(17, at) }
  }

  if right != moved { digits_differ(right, moved, 39) }
}

// Dropping zeros from the longer number stopped at `rest`, so only that count of them can fit.
pub proof fn zeros_are_counted(longer: Int, shorter: Int, rest: Int, dropped: Int) {
  require 0 <= shorter < longer < pow10(39), dropped >= 0, rest > 0, longer == rest * pow10(dropped)
  require rest <= shorter or rest % 10 != 0, dropped == 0 or 10 * rest > shorter
  claim (rest == shorter) == any count: Int { count >= 1 and is_shift(shorter, longer, count) }

  if dropped >= 39 { pow10_grows(39, dropped) }
  prove every count: Int {
    if count >= 1 and is_shift(shorter, longer, count) { rest == shorter }
  } by {
    if count > dropped {
      pow10_of_sum(count - dropped, dropped)
      prove rest == 10 * (shorter * pow10(count - dropped - 1))
    } else if count < dropped {
      pow10_of_sum(dropped - count, count)
    }
  }
}

// No basic slip turns zero into another amount. So such a correction is never also a repeat.
pub proof fn zero_is_never_mistyped(decimals: Int) {
  claim every typed: Int { not is_any_short_slip(0, typed, decimals) } by {
    if 0 < typed.abs() <= max_value { nothing_moves_from_zero(typed.abs()) }
  }
}

proof fn nothing_moves_from_zero(number: Int) {
  require 0 < number <= max_value
  claim every place: Int {
    place < 0
      or not (is_swap(0, number, place)
        or is_double_leftward(0, number, place)
        or is_double_rightward(0, number, place))
  }

  claim every count: Int {
    count < 1 or not (is_shift(0, number, count) or is_shift(number, 0, count))
  }

  digits_differ(number, 0, 16)
}

// A missed key is never to the left of both amounts' digits, the first of which is at `top`.
pub proof fn wrong_digit_is_within(from: Int, to: Int, top: Int, decimals: Int) {
  require top >= 0, 0 <= from < 10 * pow10(top), 0 <= to < 10 * pow10(top), from != to
  claim every place: Int { place <= top or not is_wrong_at(from, to, place, decimals) } by {
    if place > top { pow10_grows(top + 1, place) }
  }
}

pub proof fn dropped_digit_is_within(from: Int, to: Int, top: Int) {
  require top >= 0, 0 <= from < 10 * pow10(top), from != to
  claim every place: Int {
    place <= top or not is_drop_closing_from_left(from, to, place)
  } by {
    if place > top { pow10_grows(top + 1, place) }
  }
}
