// Proves how the parts of a written amount make up its meaning.
part of notation

pub spec fn has_no_figures(text: [u8]) -> Bool {
  every byte in text { byte != '.' and not '0' <= byte <= '9' }
}

// Spaces, signs and parentheses around an amount change neither its digits nor its point.
pub proof fn margins_are_ignored(text: [u8], start: Int, end: Int) {
  require 0 <= start <= end <= text.size
  require has_no_figures(text[..start]), has_no_figures(text[end..])
  claim digits_in(text) == digits_in(text[start..end])
  claim decimals_of(text) == decimals_of(text[start..end])

  inner = text[start..end]
  digits_split(text, start)
  digits_split(text[start..], end - start)
  prove digits_in(text[..start]).size == 0 and digits_in(text[end..]).size == 0
  if inner.find('.') is some(point) {
    prove text.find('.') == start + point
    digits_split(text[start + point + 1..], end - start - point - 1)
    prove text[start + point + 1..][..end - start - point - 1] == inner[point + 1..]
    prove text[start + point + 1..][end - start - point - 1..] == text[end..]
  } else {
    prove text.find('.') is none
  }
}

pub proof fn digits_split(text: [u8], at: Int) {
  require 0 <= at <= text.size
  claim digits_in(text) == digits_in(text[..at]) + digits_in(text[at..])
}

pub proof fn one_more_byte(text: [u8], at: Int) {
  require 0 <= at < text.size
  claim number_in(text[..at + 1])
    == if '0' <= text[at] <= '9' {
      10 * number_in(text[..at]) + text[at] - '0'
    } else {
      number_in(text[..at])
    }

  claim number_in(text[..at + 1]) <= number_in(text)

  digits_split(text[..at + 1], at)
  digits_split(text, at + 1)
  valued_on(digits_in(text), 10, digits_in(text[..at + 1]).size)
}

pub proof fn parts_join(whole: [u8], fraction: [u8]) {
  spec text = whole + ['.'] + fraction

  require not whole.has('.'), is_all_digits(fraction)

  claim digits_in(text) == digits_in(whole) + fraction and decimals_of(text) == fraction.size
  claim has_minus(text) == has_minus(whole)

  prove digits_in(fraction) == fraction
  prove text.find('.') == whole.size
  prove text[whole.size + 1..] == fraction
}
