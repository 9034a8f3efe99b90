// What the proofs of reading and writing an amount need along the way.
part of amounts

pub proof fn spaces_are_ignored(text: [u8]) {
  claim digits_in(text.trim()) == digits_in(text) and decimals_of(text.trim()) == decimals_of(text)
  claim has_minus(text.trim()) == has_minus(text)

  start = spaces_from(text, 0)
  end = spaces_back(text, start, text.size)
  prove every at in 0..text.size { start <= at < end or text[at].is_space() }
}

proof fn padding_keeps_value(number: Int, width: Int) {
  spec padded = signed_decimal(number).pad_start(width, '0')

  require number >= 0

  claim notation.is_all_digits(padded) and value_of_digits(padded, 10) == number

  zeros_add_nothing(width - signed_decimal(number).char_count(), signed_decimal(number))
}

proof fn zeros_add_nothing(count: Int, digits: [u8]) {
  decreases (digits.size, max(count, 0))
  claim value_of_digits(repeated_byte('0', count) + digits, 10) == value_of_digits(digits, 10)

  if digits.size > 0 {
    zeros_add_nothing(count, digits[..digits.size - 1])
  } else if count > 0 {
    zeros_add_nothing(count - 1, digits)
  }
}
