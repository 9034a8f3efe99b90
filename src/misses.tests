import ./model { AnyDecimals, Decimals, Sample, AnySample }

fn names(right: i128, typed: Value, decimals: DigitCount = 2) -> List<Text> {
  var found = List<Text>()
  if is_wrong_digit(right, typed, decimals) { found.push("wrong digit") }
  if is_dropped_digit(right, typed, decimals) { found.push("dropped digit") }
  found
}

test "a wrong digit leaves equally many printed digits" {
  expect names(12_34, 12_84) == ["wrong digit"]
  expect names(25, 5_25) == ["wrong digit"]
  expect names(5_25, 25) == ["wrong digit", "dropped digit"]
  expect names(2_34, 12_34).is_empty()
  expect names(12_34, each(12_34, 12_85)).is_empty()
}

test "a dropped digit's gap closes from the left, or after the point from the right" {
  expect names(12_34, each(2_34, 1_34, 1_24, 1_23, 12_40)) == ["dropped digit"]
  expect names(12_34, 12_30) == ["wrong digit", "dropped digit"]
  expect names(12_34, 13_40).is_empty()
}

test "a missed key keeps the sign, though a typed zero may have had either" {
  expect names(-12_34, -12_84) == ["wrong digit"]
  expect names(-12_34, each(12_84, 2_34)).is_empty()
  expect names(each(5_00, -5_00), 0) == ["wrong digit", "dropped digit"]
  expect names(0, 5_00) == ["wrong digit"]
  expect names(0, -5_00).is_empty()
}

test "a dropped first digit may have any number of zeros after it" {
  right = i128.parse("1{"0".repeat(each(0..=35))}525")
  expect names(right, 5_25) == ["dropped digit"]
  expect names(i128.max_value(), 5_25).is_empty()
}

// Tries each way to miss a key, and some amounts that are nearly those.
fn expect_model_names(right: Int, decimals: DigitCount) {
  ways = model.missed_keys(right, decimals)
  for (_, missed) in ways {
    for near in [missed, -missed, missed + 1, missed / 10, missed * 10] {
      typed = Value.of(near) else continue
      expect names(right, typed, decimals) == model.names_giving(typed, ways)
    }
  }
}

test "missed keys are the model's" (right: Sample, decimals: Decimals) {
  expect_model_names(right.value(), decimals)
}

test "missed keys are the model's for any digits and decimal places, and for seventeen digits" (
  right: AnySample,
  decimals: AnyDecimals,
) {
  expect_model_names(each(right.value(), right.value() * 10 + 7), decimals)
}

test "missed keys are the model's between any two amounts up to 12.00" {
  for right in 0..=12_00 {
    ways = model.missed_keys(right, 2)
    for typed in 0..=12_00 {
      expect names(right, typed) == model.names_giving(typed, ways)
    }
  }
}
