// What the proofs of reading and writing an amount need along the way.
part of amounts

pub proof fn spaces_are_ignored(text: [u8]) {
  claim digits_in(text.trim()) == digits_in(text) and decimals_of(text.trim()) == decimals_of(text)
  claim has_minus(text.trim()) == has_minus(text)

  start = spaces_from(text, 0)
  end = spaces_back(text, start, text.size)
  prove every at in 0..text.size { start <= at < end or text[at].is_space() }
}

proof fn padding_keeps_value(number: Int, width: Int) {
  spec padded = signed_decimal(number).pad_start(width, '0')

  require number >= 0

  claim notation.is_all_digits(padded) and value_of_digits(padded, 10) == number
  claim if padded.size > width > 0 { padded[0] != '0' }

  zeros_add_nothing(width - signed_decimal(number).char_count(), signed_decimal(number))
}

proof fn zeros_add_nothing(count: Int, digits: [u8]) {
  decreases (digits.size, max(count, 0))
  claim value_of_digits(repeated_byte('0', count) + digits, 10) == value_of_digits(digits, 10)

  if digits.size > 0 {
    zeros_add_nothing(count, digits[..digits.size - 1])
  } else if count > 0 {
    zeros_add_nothing(count - 1, digits)
  }
}

// Whether this is any minus sign, and then the first `done` of `count` digits with their commas.
spec fn is_grouped_so_far(out: [u8], is_negative: Bool, done: Int, count: Int) -> Bool {
  start = if is_negative { 1 } else { 0 }
  end = start + count + (count - 1) / 3
  left = count - done
  out.size >= start
    and out.size == (if done == 0 { start } else { end - left - left / 3 })
    and every at, byte in out {
      if at < start {
        byte == '-'
      } else if (end - at) % 4 == 0 {
        byte == ','
      } else {
        '0' <= byte <= '9'
      }
    }
}

proof fn printed_is_amount(whole: [u8], fraction: [u8], is_negative: Bool, count: Int) {
  spec text = whole + ['.'] + fraction

  require count > 0, is_grouped_so_far(whole, is_negative, count, count)
  require count == 1 or (digits_in(whole).size > 0 and digits_in(whole)[0] != '0')
  require notation.is_all_digits(fraction), 0 < fraction.size <= packed.max_digits
  require number_in(text) <= max_value

  claim notation.is_amount(text)

  unsigned = whole[if is_negative { 1 } else { 0 }..]
  prove digits_in(unsigned) == digits_in(whole)
  prove digits_in(unsigned)[0] == unsigned[0]
  prove notation.is_unsigned_amount(unsigned + ['.'] + fraction)
}
