// Says what number a written amount stands for, for the claims about reading and printing to use.
part proofs/notation

// The amount in units of its last place. That's all of its digits in order, as one number.
pub spec fn units_of(text: [u8]) -> Int {
  if has_minus(text) { -number_in(text) } else { number_in(text) }
}

// The number of digits after its point.
pub spec fn decimals_of(text: [u8]) -> Int {
  opaque
  if text.find('.') is some(point) { digits_in(text[point + 1..]).size } else { 0 }
}

// Whether the text is exactly this many units of the last of that many decimal places.
pub spec fn means(text: [u8], units: Int, decimals: Int) -> Bool {
  decimals >= decimals_of(text) and units == units_of(text) * pow10(decimals - decimals_of(text))
}

pub spec fn has_minus(text: [u8]) -> Bool { text.has('-') or text.has('(') }
pub spec fn number_in(text: [u8]) -> Int { value_of_digits(digits_in(text), 10) }
pub spec fn digits_in(text: [u8]) -> [u8] { text.filter(byte => '0' <= byte <= '9') }
