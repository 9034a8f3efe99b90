// Proves what the moves of packed digits do to the number that they spell.
part of packed

pub proof fn shift_multiplies(digits: Digits, count: Place) {
  claim match shift_left(digits, count) {
    some(larger) => spelled(larger) == spelled(digits) * pow10(count)
    none => spelled(digits) * pow10(count) > max_value
  }
}

pub proof fn shift_divides(digits: Digits, count: Place) {
  claim match shift_right(digits, count) {
    some(smaller) => spelled(digits) == spelled(smaller) * pow10(count)
    none => spelled(digits) % pow10(count) != 0
  }

  if shift_right(digits, count) is some(smaller) {
    shift_multiplies(smaller, count)
  } else {
    splits_at(digits, count)
  }
}

pub proof fn digit_is_spelled(digits: Digits, place: Place) {
  claim spelled(digits) / pow10(place) % 10 == digit(digits, place)

  splits_at(digits, place)
}

proof fn splits_at(digits: Digits, place: Place) {
  claim spelled(digits) / pow10(place) == spelled_from(digits, place)
  claim spelled(digits) % pow10(place) == spelled_below(digits, place)

  prove spelled(digits) == spelled_from(digits, 0)

  parts_add_up(digits, place)
}

proof fn parts_add_up(digits: Digits, place: Place) {
  claim spelled_from(digits, 0)
    == spelled_from(digits, place) * pow10(place) + spelled_below(digits, place)

  if place > 0 { parts_add_up(digits, place - 1) }
}

spec fn spelled_from(digits: Digits, place: Int) -> Int {
  require 0 <= place <= max_digits
  decreases max_digits - place
  claim result >= 0

  if place == max_digits { 0 } else { digit(digits, place) + 10 * spelled_from(digits, place + 1) }
}

spec fn spelled_below(digits: Digits, place: Int) -> Int {
  require 0 <= place <= max_digits
  claim 0 <= result < pow10(place)
  claim (result == 0) == every at in 0..place { digit(digits, at) == 0 }

  if place == 0 { return 0 }
  digit(digits, place - 1) * pow10(place - 1) + spelled_below(digits, place - 1)
}

pub proof fn spelling_is_unique(digits: Digits, other: Digits) {
  claim (spelled(digits) == spelled(other)) == (digits == other)

  if spelled(digits) == spelled(other) {
    prove every at in 0..16 { digit(digits, at) == digit(other, at) } by {
      digit_is_spelled(digits, at)
    }

    words_follow_digits(digits, other)
  }
}

proof fn words_follow_digits(digits: Digits, other: Digits) {
  claim if every at in 0..16 { digit(digits, at) == digit(other, at) } { digits == other } by bits
}

// Swapping or removing the zeros in front of a number changes nothing.
pub proof fn zeros_stay(digits: Digits, place: PairPlace) {
  claim if place >= width(digits) {
    swap_pair(digits, place) == digits and remove_closing_from_left(digits, place) == digits
  } by bits
}

proof fn last_digit_adds(digits: Digits, last: Digit) {
  require digit(digits, 0) == 0
  claim is_decimal(digits | u64(last)) and spelled(digits | u64(last)) == spelled(digits) + last

  prove is_decimal(digits | u64(last)) by bits
  prove every at in 0..16 {
    digit(digits | u64(last), at) == if at == 0 { last } else { digit(digits, at) }
  } by bits
}
