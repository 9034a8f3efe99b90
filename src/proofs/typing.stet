// Proves that each move of packed digits undoes one slip, and gives the only number that it could.
part of typing

pub proof fn swap_undoes(typed: Digits, place: PairPlace, right: Int) {
  require 0 <= right <= max_value
  claim is_swap(right, spelled(typed), place) == (right == spelled(packed.swap_pair(typed, place)))

  digits_are_spelled(typed)
  same_digits(right, packed.swap_pair(typed, place))
}

pub proof fn removal_from_left_undoes(typed: Digits, place: PairPlace, right: Int) {
  require 0 <= right <= max_value
  claim is_double_leftward(right, spelled(typed), place)
    == (packed.digit(typed, place) == packed.digit(typed, place + 1)
      and right == spelled(packed.remove_closing_from_left(typed, place)))

  digits_are_spelled(typed)
  same_digits(right, packed.remove_closing_from_left(typed, place))
}

pub proof fn removal_from_right_undoes(typed: Digits, place: PairPlace, right: Int) {
  require 0 <= right <= max_value
  claim is_double_rightward(right, spelled(typed), place + 1)
    == (packed.digit(typed, place) == packed.digit(typed, place + 1)
      and right == spelled(packed.remove_closing_from_right(typed, place)))

  digits_are_spelled(typed)
  same_digits(right, packed.remove_closing_from_right(typed, place))
}

pub proof fn left_shift_undoes(typed: Digits, count: Place, right: Int) {
  require 0 <= right <= max_value
  claim is_shift(spelled(typed), right, count)
    == (packed.shift_left(typed, count) is some(larger) and right == spelled(larger))

  packed.shift_multiplies(typed, count)
}

pub proof fn right_shift_undoes(typed: Digits, count: Place, right: Int) {
  require 0 <= right <= max_value
  claim is_shift(right, spelled(typed), count)
    == (packed.shift_right(typed, count) is some(smaller) and right == spelled(smaller))

  packed.shift_divides(typed, count)
}

proof fn digits_are_spelled(digits: Digits) {
  claim every at in 0..16 { digit_at(spelled(digits), at) == packed.digit(digits, at) } by {
    packed.digit_is_spelled(digits, at)
  }
}

proof fn same_digits(number: Int, digits: Digits) {
  require 0 <= number <= max_value
  claim (number == spelled(digits))
    == every at in 0..16 { digit_at(number, at) == packed.digit(digits, at) }

  digits_are_spelled(digits)
}
