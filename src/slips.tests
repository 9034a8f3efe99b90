import ./model { AnyDecimals, Decimals, Sample, AnySample }

fn amount_of(value: Int) -> Amount { amounts.parse("{value}").amount }

fn corrections_of(typed: Int, decimals: DigitCount = 2) -> List<(Int, Text)> {
  var found = List<(Int, Text)>()
  for Candidate { kind, right } in candidates(amount_of(typed), decimals) {
    found.push_unique((right.value(), copy kind.label))
  }

  found.sorted()
}

fn model_corrections_of(typed: Int, decimals: Int) -> List<(Int, Text)> {
  model.corrections(typed, decimals)
    .flat_map(right => model.slips_between(right, typed, decimals).map(name => (right, copy name)))
    .sorted()
}

test "each basic kind of slip is undone, in examples worked by hand" {
  expect corrections_of(19_05).has((10_95, "swapped pair"))
  expect corrections_of(5_25).has((50_25, "swapped pair"))
  expect corrections_of(-1250_00).has((-12_50, "shifted point"))
  expect corrections_of(1_25).has((12_50, "shifted point"))
  expect corrections_of(each(112_50, 122_50, 125_50, 12_55)).has((12_50, "doubled digit"))
  expect corrections_of(12_334, decimals: 3).has((12_340, "doubled digit"))
  expect corrections_of(4_05).has((-4_05, "reversed sign"))
  expect corrections_of(0).is_empty()
}

test "an amount's corrections are the model's" (typed: Sample, decimals: Decimals) {
  expect corrections_of(typed.value(), decimals) == model_corrections_of(typed.value(), decimals)
}

test "the corrections are the model's for any digits and decimal places" (
  typed: AnySample,
  decimals: AnyDecimals,
) {
  expect corrections_of(typed.value(), decimals) == model_corrections_of(typed.value(), decimals)
}

test "the corrections are the model's for the longest amounts" {
  typed =
    each(packed.max_value, -1_234_567_890_123_456, 1_100_000_000_000_000, 998_877_665_544_332, 1)
  decimals = each(2, 15, 16)
  expect corrections_of(typed, decimals) == model_corrections_of(typed, decimals)
}

test "every mistyping of an amount up to 20.00 can be undone" {
  for right in 0..=20_00 {
    for (name, typed) in model.mistypings(right, 2) {
      expect corrections_of(typed).has((right, name))
    }
  }
}

fn expect_model_kinds(typed: Int, decimals: DigitCount) {
  for right in model.corrections(typed, decimals) {
    kinds = short_slip_kinds(amount_of(typed), decimals, right - typed)
    expect Kind.all.filter(kind => kinds.has(kind)).map(kind => copy kind.label)
      == model.slips_between(right, typed, decimals)
  }
}

test "the remainders never rule out a slip that fits" (sample: Sample, decimals: Decimals) {
  expect_model_kinds(sample.value(), decimals)
}

test "the remainders rule out no slip that fits, for any digits and decimal places" (
  sample: AnySample,
  decimals: AnyDecimals,
) {
  expect_model_kinds(sample.value(), decimals)
}

test "the remainders allow each digit doubled at each place, on either side of the point" {
  filler = 3_847_261_509_384_726
  unit = 10.pow(each(0..15))
  typed = filler / (100 * unit) * (100 * unit) + 11 * each(0..=9) * unit + filler % unit
  expect_model_kinds(typed, each(2, 9, 16))
}

test "the remainders rule out no slip in any amount up to 1,000.00" {
  for value in -1000_00..=1000_00 {
    typed = amount_of(value)
    for Candidate { kind, right } in candidates(typed, 2) {
      expect short_slip_kinds(typed, 2, right.value() - value).has(kind)
    }
  }
}
