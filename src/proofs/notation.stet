// Proves how the parts of a written amount make up its meaning.
part of notation

pub proof fn one_more_byte(text: [u8], at: Int) {
  require 0 <= at < text.size
  claim number_in(text[..at + 1])
    == if '0' <= text[at] <= '9' {
      10 * number_in(text[..at]) + text[at] - '0'
    } else {
      number_in(text[..at])
    }

  claim number_in(text[..at + 1]) <= number_in(text)

  valued_on(digits_in(text), 10, digits_in(text[..at + 1]).size)
}

pub proof fn parts_join(whole: [u8], fraction: [u8]) {
  spec text = whole + ['.'] + fraction

  require not whole.has('.'), is_all_digits(fraction)

  claim digits_in(text) == digits_in(whole) + fraction and decimals_of(text) == fraction.size
  claim has_minus(text) == has_minus(whole)
}

pub proof fn blank_is_zero(line: [u8]) {
  require line.trim().is_empty()
  claim units_of(line) == 0 and decimals_of(line) == 0
}
