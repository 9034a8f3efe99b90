import ./model

fn cents(text: Str) -> Int? { parse(text).with_decimals(2)?.value() }

test "an amount is read the same however it's written" {
  expect cents(each("1204.50", "1,204.50", "+1204.5", " 01204.50\t")) == 120_450
  expect cents(each("-8.10", "(8.10)", "-8.1")) == -810
  expect cents(each("12", "12.")) == 1200
  expect cents(".05") == 5
  expect cents("-0") == 0
}

test "text that isn't one amount is refused" {
  expect parse(
    each("", ".", "-", "()", "--1", "(-1)", "(1", "1-", "1.2.3", "1 2", "$1", "1e3", "½")
  ) fails :not_an_amount
}

test "a decimal comma isn't taken for a thousands separator" {
  expect parse(
    each("12,50", "0,125", "1.204,50", ",125", "1,", "1234,567", "1,,234", "1,2345")
  ) fails :misplaced_comma
}

test "an amount may have sixteen digits, but not seventeen" {
  expect cents("99,999,999,999,999.99") == packed.max_value
  expect cents("100,000,000,000,000") is none
  expect parse(each("100,000,000,000,000.00", "0.00000000000000001")) fails :too_many_digits
}

expect format(-5, 2) == "-0.05" and format(0, 2) == "0.00" and format(99_999, 2) == "999.99"
expect format(-123_456_789, 3) == "-123,456.789"
expect format(i128(Int.max_value()) * 100, 2) == "9,223,372,036,854,775,807.00"

test "a printed amount reads back the same" (value: Value, decimals: DigitCount) {
  if decimals == 0 { return }
  typed = parse(format(value, decimals))
  expect typed.amount.value() == value and typed.decimals == decimals
}

test "any bytes are either read as an amount or refused" (bytes: List<u8>) {
  _ = parse(bytes) catch _ { return }
  expect bytes.any(byte => byte.is_digit())
}

test "an amount is printed as the model prints it" (value: Value, decimals: model.AnyDecimals) {
  expect format(value, decimals) == model.text_of(value, decimals)
}
