// Says what each slip does to an amount, as README.md does, for the claims to use. It's about plain
// numbers, and runs forward, from the right amount to the typed one. The search does neither.
part proofs/typing

import ./kinds { Kind }
import ./packed { Digits, PairPlace, Place, max_value, spelled }

// Whether one slip of this kind turns the right amount into the typed one. Both are in units of the
// last of that many decimal places, and may have any number of digits.
pub spec fn is_slip(kind: Kind, right: Int, typed: Int, decimals: Int) -> Bool {
  opaque
  from = right.abs()
  to = typed.abs()
  keeps_sign = (right < 0) == (typed < 0)
  right != typed and match kind {
    :swapped_pair => keeps_sign and any place: Int { place >= 0 and is_swap(from, to, place) }
    :shifted_point => keeps_sign and any count: Int {
      count >= 1 and (is_shift(from, to, count) or is_shift(to, from, count))
    }
    :doubled_digit => keeps_sign
      and ((any place: Int { place >= 0 and is_double_leftward(from, to, place) })
        or any place in 1..decimals { is_double_rightward(from, to, place) })
    :reversed_sign => typed == -right
    :wrong_digit => (keeps_sign or typed == 0)
      and any place: Int { place >= 0 and is_wrong_at(from, to, place, decimals) }
    :dropped_digit => (keeps_sign or typed == 0)
      and ((any place: Int { place >= 0 and is_drop_closing_from_left(from, to, place) })
        or any place in 0..decimals { is_drop_closing_from_right(from, to, place) })
    :repeat => false  // It takes another line to make a repeat, so repeats.stet defines it.
  }
}

pub spec fn is_basic_slip(right: Int, typed: Int, decimals: Int) -> Bool {
  is_slip(:swapped_pair, right, typed, decimals)
    or is_slip(:shifted_point, right, typed, decimals)
    or is_slip(:doubled_digit, right, typed, decimals)
    or is_slip(:reversed_sign, right, typed, decimals)
}

pub spec fn is_missed_key(right: Int, typed: Int, decimals: Int) -> Bool {
  is_slip(:wrong_digit, right, typed, decimals) or is_slip(:dropped_digit, right, typed, decimals)
}

// Whether it's a basic slip between two amounts of at most sixteen digits. Pairs keep to that
// length, since there could otherwise be no end to them: 0.50 and -5.00 might both be short of any
// number of zeros.
pub spec fn is_short_slip(kind: Kind, right: Int, typed: Int, decimals: Int) -> Bool {
  opaque

  claim if result {
    kind.is_basic and right != typed and right.abs() <= max_value and typed.abs() <= max_value
  }

  kind.is_basic
    and right.abs() <= max_value
    and typed.abs() <= max_value
    and is_slip(kind, right, typed, decimals)
}

pub spec fn is_any_short_slip(right: Int, typed: Int, decimals: Int) -> Bool {
  is_short_slip(:swapped_pair, right, typed, decimals)
    or is_short_slip(:shifted_point, right, typed, decimals)
    or is_short_slip(:doubled_digit, right, typed, decimals)
    or is_short_slip(:reversed_sign, right, typed, decimals)
}

// Whether two slips in a row would turn the right amount into the typed one, and fewer wouldn't.
pub spec fn needs_two_slips(right: Int, typed: Int, decimals: Int) -> Bool {
  right != typed and not is_any_short_slip(right, typed, decimals) and any halfway: Int {
    is_any_short_slip(right, halfway, decimals) and is_any_short_slip(halfway, typed, decimals)
  }
}

// The digit at this place changed places with the one on its left.
pub spec fn is_swap(from: Int, to: Int, place: Int) -> Bool {
  opaque
  every at: Int {
    at < 0
      or digit_at(to, at)
        == digit_at(from, if at == place { at + 1 } else if at == place + 1 { place } else { at })
  }
}

// The point moved this many places to the right.
pub spec fn is_shift(from: Int, to: Int, count: Int) -> Bool {
  opaque
  to == from * pow10(count)
}

// The digit at this place was typed twice, which pushed those before it to the left.
pub spec fn is_double_leftward(from: Int, to: Int, place: Int) -> Bool {
  opaque
  every at: Int {
    at < 0 or digit_at(to, at) == digit_at(from, if at <= place { at } else { at - 1 })
  }
}

// It pushed those after it to the right instead, in place of a last zero that wasn't typed.
pub spec fn is_double_rightward(from: Int, to: Int, place: Int) -> Bool {
  opaque
  digit_at(from, 0) == 0 and every at: Int {
    at < 0 or digit_at(to, at) == digit_at(from, if at >= place { at } else { at + 1 })
  }
}

// Only the digit at this place may differ, and both numbers are printed with a digit there.
pub spec fn is_wrong_at(from: Int, to: Int, place: Int, decimals: Int) -> Bool {
  opaque
  left_of(to, place) == left_of(from, place)
    and right_of(to, place) == right_of(from, place)
    and (place <= decimals or min(from, to) >= pow10(place))
}

// The digit at this place wasn't typed, and those on its left closed up.
pub spec fn is_drop_closing_from_left(from: Int, to: Int, place: Int) -> Bool {
  opaque
  to == left_of(from, place) * pow10(place) + right_of(from, place)
}

// Those on its right closed up instead, which left a final zero.
pub spec fn is_drop_closing_from_right(from: Int, to: Int, place: Int) -> Bool {
  opaque
  to == 10 * (left_of(from, place) * pow10(place) + right_of(from, place))
}

// The numbers that the digits on each side of a place spell: 12 and 4, for the 3 in 1234.
spec fn left_of(number: Int, place: Int) -> Int { number / pow10(place) / 10 }
spec fn right_of(number: Int, place: Int) -> Int { number % pow10(place) }

// Places count from the right, starting at 0.
pub spec fn digit_at(number: Int, place: Int) -> Int {
  opaque
  number / pow10(place) % 10
}
