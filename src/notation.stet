// Says what number a written amount stands for, for the claims about reading and printing to use.
part proofs/notation

import ./packed { max_digits, max_value }

// Whether the text is one amount, in one of the forms that README.md gives, and isn't too long.
pub spec fn is_amount(text: [u8]) -> Bool {
  opaque
  is_unsigned_amount(without_sign(text.trim()))
}

pub spec fn without_sign(text: [u8]) -> [u8] {
  if text.size >= 1 and text[0] is '-' | '+' { return text[1..] }
  if text.size >= 2 and text[0] == '(' and text[text.size - 1] == ')' {
    return text[1..text.size - 1]
  }

  text
}

pub spec fn is_unsigned_amount(text: [u8]) -> Bool {
  (whole, after_point) = text.cut('.')
  fraction = after_point else []
  whole.size + fraction.size > 0
    and (is_all_digits(whole) or has_thousands(whole))
    and is_all_digits(fraction)
    and fraction.size <= max_digits
    and number_in(text) <= max_value
}

// Every fourth byte from the right is a comma, and it doesn't start with a comma or a zero.
pub spec fn has_thousands(whole: [u8]) -> Bool {
  whole.size > 0 and '1' <= whole[0] <= '9' and every at, byte in whole {
    if (whole.size - at) % 4 == 0 { byte == ',' } else { '0' <= byte <= '9' }
  }
}

pub spec fn is_all_digits(text: [u8]) -> Bool {
  every byte in text { '0' <= byte <= '9' }
}

// The amount in units of its last place. That's all of its digits in order, as one number.
pub spec fn units_of(text: [u8]) -> Int {
  if has_minus(text) { -number_in(text) } else { number_in(text) }
}

// The number of digits after its point.
pub spec fn decimals_of(text: [u8]) -> Int {
  opaque
  if text.find('.') is some(point) { digits_in(text[point + 1..]).size } else { 0 }
}

// The amount in units of the last of that many decimal places. A blank line counts as zero.
pub spec fn value_of(text: [u8], decimals: Int) -> Int {
  units_of(text) * pow10(decimals - decimals_of(text))
}

// Whether the text is exactly this many units of the last of that many decimal places.
pub spec fn means(text: [u8], units: Int, decimals: Int) -> Bool {
  decimals >= decimals_of(text) and units == value_of(text, decimals)
}

// Whether the amount has more than 16 digits when it's padded to that many decimal places.
pub spec fn is_too_long(text: [u8], decimals: Int) -> Bool {
  value_of(text, decimals).abs() > max_value
}

pub spec fn is_blank(line: [u8]) -> Bool { line.trim().is_empty() }

// Whether the amounts on these lines add up to exactly the total, with no more places than that.
pub spec fn adds_up(lines: [[u8]], total: [u8], decimals: Int) -> Bool {
  means(total, lines.sum(line => value_of(line, decimals)), decimals)
    and every line in lines { decimals_of(line) <= decimals }
}

// Whether the total and every line that isn't blank can be read with that many decimal places.
pub spec fn is_readable(lines: [[u8]], total: [u8], decimals: Int) -> Bool {
  is_readable_amount(total, decimals)
    and every line in lines { is_blank(line) or is_readable_amount(line, decimals) }
}

pub spec fn is_readable_amount(text: [u8], decimals: Int) -> Bool {
  is_amount(text) and decimals_of(text) <= decimals and not is_too_long(text, decimals)
}

// Whether it has only the characters that an amount is printed with.
pub spec fn is_printed(text: [u8]) -> Bool {
  text.size > 0 and every byte in text { byte is '0'..='9' | ',' | '.' | '-' }
}

pub spec fn has_minus(text: [u8]) -> Bool { text.has('-') or text.has('(') }
pub spec fn number_in(text: [u8]) -> Int { value_of_digits(digits_in(text), 10) }
pub spec fn digits_in(text: [u8]) -> [u8] { text.filter(byte => '0' <= byte <= '9') }
