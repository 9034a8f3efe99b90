// Recognizes a missed key, which leaves a wrong digit or a dropped one.
//
// Neither is ever part of a pair, so the right amount is known, and only has to be tested. It's a
// plain number, since it may be too long to pack: 5.25 might be 100,005.25 without its first digit,
// or the same with any number of zeros.
import ./amounts { Value }
import ./packed { DigitCount }
import ./typing { is_slip }

const i128_digits = 39

pub fn is_wrong_digit(right: i128, typed: Value, decimals: DigitCount) -> Bool {
  require right > i128.min_value()
  claim result == is_slip(:wrong_digit, right, typed, decimals)

  if not changes_only_digits(right, typed) { return false }
  from = right.abs()
  to = i128(typed.abs())
  var unit = i128(1)
  for place in 0..i128_digits {
    invariant unit == pow10(place)
    invariant every at in 0..place { not typing.is_wrong_at(from, to, at, decimals) }

    if without_digit(from, unit) == without_digit(to, unit)
        and (place <= decimals or min(from, to) >= unit) {
      return true
    }

    if unit > max(from, to) / 10 {
      proof typing.wrong_digit_is_within(from, to, place, decimals)
      break
    }

    unit *= 10
  }

  false
}

pub fn is_dropped_digit(right: i128, typed: Value, decimals: DigitCount) -> Bool {
  require right > i128.min_value()
  claim result == is_slip(:dropped_digit, right, typed, decimals)

  if not changes_only_digits(right, typed) { return false }
  from = right.abs()
  to = i128(typed.abs())
  var unit = i128(1)
  for place in 0..i128_digits {
    invariant unit == pow10(place)
    invariant every at in 0..place {
      not typing.is_drop_closing_from_left(from, to, at)
        and not (at < decimals and typing.is_drop_closing_from_right(from, to, at))
    }

    rest = without_digit(from, unit)
    if rest == to or (place < decimals and to % 10 == 0 and rest == to / 10) { return true }
    if unit > from / 10 and place >= decimals {
      proof typing.dropped_digit_is_within(from, to, place)
      break
    }

    unit *= 10
  }

  false
}

// A typed zero may have had either sign.
fn changes_only_digits(right: i128, typed: Value) -> Bool {
  right != typed and (typed == 0 or (right < 0) == (typed < 0))
}

// Removes the digit that counts this unit, and closes the gap from the left.
fn without_digit(number: i128, unit: i128) -> i128 {
  require number >= 0, unit > 0

  number / unit / 10 * unit + number % unit
}
