// Reads and writes amounts, such as -1,204.50.
part proofs/amounts

import ./notation { decimals_of, digits_in, has_minus, number_in, units_of }
import ./packed { DigitCount, Digits, max_value, spelled }

pub type Value = Int where -max_value <= it <= max_value

// What a search may ask a slip to add to an amount. One slip adds at most twice the largest amount,
// so two explain at most four times that, and undoing the wrong one first can leave six times.
pub type Change = Int where -6 * max_value <= it <= 6 * max_value

// An amount doesn't hold its point, since that's in the same place all the way down a column.
pub data Amount { digits: Digits, is_negative: Bool }

// An amount as it was typed, with the number of digits after its point.
pub data Typed { amount: Amount, decimals: DigitCount }

pub table Problem | message: Str {
  not_an_amount   | "expected one amount, such as 1,204.50 or -8.10"
  misplaced_comma | "a comma can only separate thousands, as in 1,204.50"
  too_many_digits | "an amount can have at most 16 digits, including its decimal places"
}

// Returns the amount in units of its last place, which is usually cents.
pub fn Amount.value(self) -> Int {
  claim -max_value <= result <= max_value

  if @is_negative { -packed.value(@digits) } else { packed.value(@digits) }
}

pub fn parse(text: [u8]) -> Typed fails Problem {
  claim succeeds == notation.is_amount(text)
  claim if succeeds {
    result.amount.value() == units_of(text) and result.decimals == decimals_of(text)
  }

  proof spaces_are_ignored(text)
  (is_negative, unsigned) = split_sign(text.trim())
  (digits, decimals) = parse_unsigned(unsigned)
  Typed { amount: Amount { digits, is_negative }, decimals }
}

fn parse_unsigned(text: [u8]) -> (Digits, DigitCount) fails Problem {
  claim succeeds == notation.is_unsigned_amount(text)
  claim if succeeds {
    spelled(result.0) == number_in(text) and result.1 == decimals_of(text) and not has_minus(text)
  }

  (whole, after_point) = text.cut('.')
  fraction = after_point else ""
  if whole.is_empty() and fraction.is_empty() { fail :not_an_amount }

  var digits: Digits = 0
  for at, byte in whole {
    invariant spelled(digits) == number_in(text[..at])
    invariant every i in 0..at { text[i] == ',' or text[i].is_digit() }

    proof notation.one_more_byte(text, at)
    if byte != ',' { digits = append_byte(digits, byte) }
  }

  if whole.has(',') and not is_grouped_in_threes(whole) { fail :misplaced_comma }
  spec start = text.size - fraction.size
  proof if start > whole.size { notation.one_more_byte(text, whole.size) }
  for at, byte in fraction {
    invariant spelled(digits) == number_in(text[..start + at])
    invariant every i in 0..at { fraction[i].is_digit() }

    proof notation.one_more_byte(text, start + at)
    digits = append_byte(digits, byte)
  }

  (digits, DigitCount.of(fraction.size) else fail :too_many_digits)
}

// Bookkeepers also write a negative amount in parentheses.
fn split_sign(text: [u8]) -> (Bool, [u8]) {
  claim result.1 == notation.without_sign(text)
  claim digits_in(result.1) == digits_in(text) and decimals_of(result.1) == decimals_of(text)
  claim has_minus(text) == (result.0 or has_minus(result.1))

  if text.strip_prefix("-") is some(rest) { return (true, rest) }
  if text.strip_prefix("(")?.strip_suffix(")") is some(inside) { return (true, inside) }
  (false, text.strip_prefix("+") else text)
}

fn append_byte(digits: Digits, byte: u8) -> Digits fails Problem {
  if byte == ',' { fail :misplaced_comma }
  if not byte.is_digit() { fail :not_an_amount }
  packed.append(digits, Int(byte - '0')) else fail :too_many_digits
}

// This is strict so that a decimal comma, as in 12,50 or 0,125, isn't read as a larger amount.
fn is_grouped_in_threes(whole: [u8]) -> Bool {
  claim if whole.size > 0 and every byte in whole { byte == ',' or byte.is_digit() } {
    result == notation.has_thousands(whole)
  }

  for at, byte in whole {
    if (byte == ',') != ((whole.size - at) % 4 == 0) { return false }
  }

  not whole.starts_with(",") and not whole.starts_with("0")
}

// Pads the amount with zeros to that many decimal places. Returns none if they don't fit.
pub fn Typed.with_decimals(self, decimals: DigitCount) -> Amount? {
  require decimals >= @decimals
  spec padded = @amount.value() * pow10(decimals - @decimals)
  claim match result {
    some(amount) => amount.value() == padded
    none => padded.abs() > max_value
  }

  var digits = @amount.digits
  for done in @decimals..decimals {
    invariant spelled(digits) == spelled(@amount.digits) * pow10(done - @decimals)

    proof pow10_grows(done + 1 - @decimals, decimals - @decimals)
    digits = try packed.append(digits, 0)
  }

  Amount { ..@amount, digits }
}

// Writes a value that's in units of its last place. It's an i128 because a total can outgrow an
// Int.
pub fn format(value: i128, decimals: DigitCount) -> Text {
  require decimals > 0, value > i128.min_value()
  claim units_of(result) == value and decimals_of(result) == decimals
  claim notation.is_printed(result)
  claim if value.abs() <= max_value { notation.is_amount(result) }

  digits = value.abs().text().pad_start(decimals + 1, '0')
  proof padding_keeps_value(value.abs(), decimals + 1)
  point = digits.size - decimals
  var out = ""
  if value < 0 { out.push('-') }
  for at in 0..point {
    invariant digits_in(out) == digits.bytes[..at]
    invariant has_minus(out) == (value < 0) and not out.bytes.has('.')

    // The commas fall where a reader expects them.
    invariant is_grouped_so_far(out.bytes, value < 0, at, point)

    if at > 0 and (point - at) % 3 == 0 { out.push(',') }
    out.push(digits[at])
  }

  spec whole = out.bytes
  out.push('.')
  out.add(digits[point..])
  proof notation.parts_join(whole, digits.bytes[point..])
  proof if value.abs() <= max_value {
    printed_is_amount(whole, digits.bytes[point..], value < 0, point)
  }

  out
}
