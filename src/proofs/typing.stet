// Proves that each move of packed digits undoes one slip, and gives the only number that it could.
part of typing

pub proof fn swap_undoes(typed: Digits, place: PairPlace, right: Int) {
  require 0 <= right <= max_value
  claim is_swap(right, spelled(typed), place) == (right == spelled(packed.swap_pair(typed, place)))

  digits_are_spelled(typed)
  has_sixteen_digits(right)
  has_sixteen_digits(spelled(typed))
  same_digits(right, packed.swap_pair(typed, place))
}

pub proof fn removal_from_left_undoes(typed: Digits, place: PairPlace, right: Int) {
  require 0 <= right <= max_value
  claim is_double_leftward(right, spelled(typed), place)
    == (packed.digit(typed, place) == packed.digit(typed, place + 1)
      and right == spelled(packed.remove_closing_from_left(typed, place)))

  digits_are_spelled(typed)
  has_sixteen_digits(right)
  has_sixteen_digits(spelled(typed))
  same_digits(right, packed.remove_closing_from_left(typed, place))
  if is_double_leftward(right, spelled(typed), place) {
    prove digit_at(right, 15) == digit_at(spelled(typed), 16)
    prove every at in place..15 { digit_at(right, at) == digit_at(spelled(typed), at + 1) }
  }
}

pub proof fn removal_from_right_undoes(typed: Digits, place: PairPlace, right: Int) {
  require 0 <= right <= max_value
  claim is_double_rightward(right, spelled(typed), place + 1)
    == (packed.digit(typed, place) == packed.digit(typed, place + 1)
      and right == spelled(packed.remove_closing_from_right(typed, place)))

  digits_are_spelled(typed)
  has_sixteen_digits(right)
  has_sixteen_digits(spelled(typed))
  same_digits(right, packed.remove_closing_from_right(typed, place))
}

pub proof fn left_shift_undoes(typed: Digits, count: Place, right: Int) {
  require 0 <= right <= max_value
  claim is_shift(spelled(typed), right, count)
    == (packed.shift_left(typed, count) is some(larger) and right == spelled(larger))

  packed.shift_multiplies(typed, count)
}

pub proof fn right_shift_undoes(typed: Digits, count: Place, right: Int) {
  require 0 <= right <= max_value
  claim is_shift(right, spelled(typed), count)
    == (packed.shift_right(typed, count) is some(smaller) and right == spelled(smaller))

  packed.shift_divides(typed, count)
}

proof fn digits_are_spelled(digits: Digits) {
  claim every at in 0..16 { digit_at(spelled(digits), at) == packed.digit(digits, at) } by {
    packed.digit_is_spelled(digits, at)
  }
}

proof fn same_digits(number: Int, digits: Digits) {
  require 0 <= number <= max_value
  claim (number == spelled(digits))
    == every at in 0..16 { digit_at(number, at) == packed.digit(digits, at) }

  digits_are_spelled(digits)
}

// A slip between short amounts is within their sixteen digits.
pub proof fn short_slip_is_within(right: Int, typed: Int) {
  require 0 <= right <= max_value, 0 <= typed <= max_value, right != typed
  claim every place: Int { place < 15 or not is_swap(right, typed, place) }
  claim every place: Int { place < 15 or not is_double_leftward(right, typed, place) }
  claim every count: Int {
    count < 16 or not (is_shift(right, typed, count) or is_shift(typed, right, count))
  } by {
    if count >= 16 { pow10_grows(16, count) }
  }

  has_sixteen_digits(right)
  has_sixteen_digits(typed)
  digits_differ(right, typed, 16)
}

proof fn has_sixteen_digits(number: Int) {
  require 0 <= number <= max_value
  claim every at: Int { at < 16 or digit_at(number, at) == 0 } by {
    if at >= 16 { pow10_grows(16, at) }
  }
}

proof fn digits_differ(number: Int, other: Int, size: Size) {
  require 0 <= number < pow10(size), 0 <= other < pow10(size), number != other
  decreases size
  claim any at in 0..size { digit_at(number, at) != digit_at(other, at) }

  if number % 10 != other % 10 {
    prove digit_at(number, 0) != digit_at(other, 0)
  } else {
    digits_differ(number / 10, other / 10, size - 1)
    drops_last_digit(number)
    drops_last_digit(other)
  }
}

proof fn drops_last_digit(number: Int) {
  require number >= 0
  claim every at: Int {
    at < 0 or digit_at(number / 10, at) == digit_at(number, at + 1)
  }
}

// No move of digits turns another number into zero.
pub proof fn nothing_moves_to_zero(number: Int) {
  require 0 < number <= max_value
  claim every place in 0..16 {
    not is_swap(number, 0, place)
      and not is_double_leftward(number, 0, place)
      and not is_double_rightward(number, 0, place)
  } by {
    prove every at in 0..16 { digit_at(number, at) == 0 or not is_swap(number, 0, place) } by {
      prove digit_at(0, at - 1) == 0 and digit_at(0, at) == 0 and digit_at(0, at + 1) == 0
    }

    prove every at in 0..16 {
      digit_at(number, at) == 0 or not is_double_leftward(number, 0, place)
    } by {
      prove digit_at(0, at) == 0 and digit_at(0, at + 1) == 0
    }

    prove every at in 0..16 {
      digit_at(number, at) == 0 or not is_double_rightward(number, 0, place)
    } by {
      prove digit_at(0, at - 1) == 0 and digit_at(0, at) == 0
    }
  }

  digits_differ(number, 0, 16)
}
