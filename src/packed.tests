// Packed digits read as themselves in hexadecimal, which gives a plain version of each operation.
type Number = Int where 0 <= it <= max_value

fn from_text(text: Str) -> Digits {
  var word = u64(0)
  for byte in text.bytes { word = word * 16 + u64(byte - '0') }
  word
}

test "digits that are appended one by one spell their number" (number: Number) {
  var digits: Digits = 0
  for byte in "{number}".bytes {
    digits = append(digits, Int(byte - '0')) else panic("it fits")
  }

  expect digits.hex(1) == "{number}"
  expect value(digits) == number
  expect width(digits) == if number == 0 { 0 } else { "{number}".size }
}

test "a swap and a removal match the same edits to text" (number: Number, place: PairPlace) {
  text = number.zero_pad(16)
  digits = from_text(text)
  at = 15 - place
  expect digit(digits, place) == Int(text[at] - '0')
  expect swap_pair(digits, place).hex(16)
    == "{text[..at - 1]}{text[at..at + 1]}{text[at - 1..at]}{text[at + 1..]}"
  expect remove_closing_from_left(digits, place).hex(16) == "0{text[..at]}{text[at + 1..]}"
  expect remove_closing_from_right(digits, place).hex(16) == "{text[..at]}{text[at + 1..]}0"
}

test "a shift never loses a digit" {
  expect shift_left(0x905, 13) == 0x9050_0000_0000_0000
  expect shift_left(0x905, 14) is none
  expect shift_right(0x90500, 2) == 0x905
  expect shift_right(0x90500, 3) is none
  expect append(0x1000_0000_0000_0000, 0) is none
}

expect value(0x9999_9999_9999_9999) == max_value
expect is_decimal(0x9876_5432_1098_7654) and not is_decimal(each(0xa, 0xc0, 0xf000_0000_0000_0000))
