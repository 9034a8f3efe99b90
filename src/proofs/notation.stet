// Proves how the parts of a written amount make up its meaning.
part of notation

pub proof fn one_more_byte(text: [u8], at: Int) {
  require 0 <= at < text.size
  claim number_in(text[..at + 1])
    == if '0' <= text[at] <= '9' {
      10 * number_in(text[..at]) + text[at] - '0'
    } else {
      number_in(text[..at])
    }

  claim number_in(text[..at + 1]) <= number_in(text)

  valued_on(digits_in(text), 10, digits_in(text[..at + 1]).size)
}

pub proof fn parts_join(whole: [u8], fraction: [u8]) {
  spec text = whole + ['.'] + fraction

  require not whole.has('.'), is_all_digits(fraction)

  claim digits_in(text) == digits_in(whole) + fraction and decimals_of(text) == fraction.size
  claim has_minus(text) == has_minus(whole)
}

pub proof fn blank_is_zero(line: [u8]) {
  require is_blank(line)
  claim units_of(line) == 0 and decimals_of(line) == 0
}

// What can be read with some number of decimal places isn't too long with fewer.
pub proof fn fewer_places_are_shorter(lines: [[u8]], total: [u8], most: Int, decimals: Int) {
  require is_readable(lines, total, most), decimals <= most
  claim not is_too_long(total, decimals)
  claim every line in lines { not is_too_long(line, decimals) } by {
    if is_blank(line) { blank_is_zero(line) } else { padding_grows(line, decimals, most) }
  }
}

proof fn padding_grows(text: [u8], decimals: Int, most: Int) {
  require is_readable_amount(text, most), decimals <= most
  claim not is_too_long(text, decimals)

  pow10_grows(decimals - decimals_of(text), most - decimals_of(text))
}
