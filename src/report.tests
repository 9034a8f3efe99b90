// These tests compare all that's suggested with the model's suggestions.
import ./model { AnyDecimals, Decimals, Sample, AnySample }

fn column_of(values: [Int], expected: Int, decimals: Int) -> Column {
  var builder = columns.Builder.new(model.text_of(expected, decimals))
  for value in values { builder.add_line(model.text_of(value, decimals)) }
  builder.finish()
}

fn report_lines(
  values: [Int],
  expected: Int,
  decimals: Int,
  max_pairs: Size? = none,
  is_wide: Bool = false,
) -> List<Text> {
  var output = List<u8>()
  _ = write(
    column_of(values, expected, decimals),
    is_wide,
    max_pairs,
    bytes => output.extend(bytes),
  )
  output.utf8_lossy().lines().map(line => copy line)
}

fn suggestions(values: [Int], expected: Int, decimals: Int, is_wide: Bool = false) -> List<Text> {
  report_lines(values, expected, decimals, none, is_wide).filter(line => line.starts_with("  "))
}

fn model_suggestions(
  values: [Int],
  expected: Int,
  decimals: Int,
  is_wide: Bool = false,
) -> List<Text> {
  model.single_lines(values, expected, decimals, is_wide)
    + model.chain_lines(values, expected, decimals, is_wide)
    + model.pair_lines(values, expected, decimals, is_wide)
}

// A slip to make in a column. The numbers choose an amount, and one of the ways to mistype it.
data Plant { row: u8, way: u8 }

fn mistype(edit values: List<Int>, plant: Plant, decimals: Int) {
  row = Int(plant.row) % values.size
  ways = model.mistypings(values[row], decimals)
  if not ways.is_empty() { values[row] = ways[Int(plant.way) % ways.size].1 }
}

type Samples = List<Sample> where 1 <= it.size <= 8

test "a planted slip is found, among just the model's suggestions" (
  samples: Samples,
  plant: Plant,
  decimals: Decimals,
) {
  right = samples.map(sample => sample.value(max_size: 15))
  var typed = copy right
  mistype(edit typed, plant, decimals)
  found = suggestions(typed, right.sum(), decimals)
  expect found == model_suggestions(typed, right.sum(), decimals)
  for row, value in right {
    if value == typed[row] { continue }
    change = "{model.text_of(typed[row], decimals)} -> {model.text_of(value, decimals)} ("
    expect found.any(line => line.starts_with("  line {row + 1}: {change}"))
  }
}

test "two planted slips get just the model's suggestions" (
  samples: Samples,
  plants: (Plant, Plant),
  decimals: Decimals,
) {
  right = samples.map(sample => sample.value(max_size: 15))
  var typed = copy right
  mistype(edit typed, plants.0, decimals)
  mistype(edit typed, plants.1, decimals)
  expect suggestions(typed, right.sum(), decimals)
    == model_suggestions(typed, right.sum(), decimals)
}

type AnySamples = List<AnySample> where 1 <= it.size <= 6
type Plants = List<Plant> where 1 <= it.size <= 2

test "slips among any digits and decimal places get just the model's suggestions" (
  samples: AnySamples,
  plants: Plants,
  decimals: AnyDecimals,
) {
  right = samples.map(sample => sample.value(max_size: 15))
  var typed = copy right
  for plant in plants { mistype(edit typed, plant, decimals) }
  expect suggestions(typed, right.sum(), decimals)
    == model_suggestions(typed, right.sum(), decimals)
}

test "two slips in an amount of up to sixteen digits get just the model's suggestions" (
  sample: AnySample,
  plants: (Plant, Plant),
  decimals: AnyDecimals,
) {
  var typed: List<Int> = [sample.value()]
  mistype(edit typed, plants.0, decimals)
  mistype(edit typed, plants.1, decimals)
  expect suggestions(typed, sample.value(), decimals)
    == model_suggestions(typed, sample.value(), decimals)
}

test "a slip is found wherever it turns a long amount into one of at most sixteen digits" (
  sample: AnySample,
  decimals: AnyDecimals,
) {
  // These are the sample's digits with a zero after the first, or with zeros at the end.
  digits = "{sample.value().abs()}"
  long = each("{digits[..1]}0{digits[1..]}", digits).pad_end(each(17, 18), '0')
  right = (long.to_int() else panic("these are digits")) * sample.value().sign()

  // Credits bring the expected total down to sixteen digits. A total that's one off is a near miss.
  credits = List.filled(right.abs() / (9 * 10.pow(15)), -9 * 10.pow(15) * right.sign())
  expected = right + credits.sum() + each(0, right.sign())
  for (_, mistyped) in model.mistypings(right, decimals) {
    if mistyped.abs() >= 10.pow(16) { continue }
    typed = [mistyped] + credits
    singles = report_lines(typed, expected, decimals, 0).filter(line => line.starts_with("  line"))
    expect singles == model.single_lines(typed, expected, decimals)
  }
}

test "two slips in one amount are listed as two steps on one line" {
  expect suggestions([19_05], -10_95, 2)
    == ["  line 1: 19.05 -> 10.95 (swapped pair) -> -10.95 (reversed sign)"]
}

test "equal amounts pair with each other once, and never with themselves" {
  expect suggestions([1_23, 1_23, 1_23], -1_23, 2).filter(line => line.contains("sign) and")) == [
    "  line 1: 1.23 -> -1.23 (reversed sign) and line 2: 1.23 -> -1.23 (reversed sign)",
    "  line 1: 1.23 -> -1.23 (reversed sign) and line 3: 1.23 -> -1.23 (reversed sign)",
    "  line 2: 1.23 -> -1.23 (reversed sign) and line 3: 1.23 -> -1.23 (reversed sign)",
  ]
}

test "a longer column gets the model's suggestions, at every small difference" {
  typed = List.filled_by(30, row => row * row * 37 % 1200 - 200)
  expected = typed.sum() + each(-20..=20) * 9 + each(0, 1)
  expect suggestions(typed, expected, 2) == model_suggestions(typed, expected, 2)
}

test "any difference gets the model's suggestions" (samples: Samples, difference: Sample) {
  typed = samples.map(sample => sample.value(max_size: 4))
  expected = typed.sum() + difference.value(max_size: 4)
  expect suggestions(typed, expected, 2) == model_suggestions(typed, expected, 2)
}

test "the largest amount can have the wrong sign" {
  largest = 9_999_999_999_999_999
  expect suggestions([largest], -largest, 2)
    == ["  line 1: 99,999,999,999,999.99 -> -99,999,999,999,999.99 (reversed sign)"]
}

test "two of the largest amounts can both have the wrong sign" {
  largest = 9_999_999_999_999_999

  // This is the largest difference that anything can explain.
  typed: List<Int> = [largest, largest, largest]
  found = suggestions(typed, -largest, 2)
  expect found.size == 3 and found == model_suggestions(typed, -largest, 2)
}

test "a single slip is found though its correction has more than sixteen digits" {
  // A spreadsheet's stray decimal places leave room for only two digits before the point.
  unit = 10.pow(14)
  noisy: List<Int> = [525 * unit / 100, unit / 10 + 1] + List.filled(5, -99 * unit)
  expect suggestions(noisy, 301 * unit / 10 + 1, 14)
    == ["  line 1: 5.25000000000000 -> 525.00000000000000 (shifted point)"]

  expect suggestions([1_200_000_000_000_000, -5_000_000_000_000_000], 5_200_000_000_000_000, 2)
    == ["  line 1: 12,000,000,000,000.00 -> 102,000,000,000,000.00 (swapped pair)"]
}

test "a single slip is found though its correction is larger than 64 bits" {
  typed: List<Int> = [1] + List.filled(2000, -5_000_000_000_000_000)
  expect suggestions(typed, 0, 2)
    == ["  line 1: 0.01 -> 100,000,000,000,000,000.00 (shifted point)"]
}

test "a list that's cut short anywhere has the first pairs, and counts them all" {
  typed: List<Int> = [19_05, -2_13, 54_20, -2_13, 54_20, 54_20]
  expected = typed.sum() - 8_10
  singles = model.single_lines(typed, expected, 2)
  all = model.chain_lines(typed, expected, 2) + model.pair_lines(typed, expected, 2)
  expect singles.size == 1 and 8 <= all.size < 12

  most = each(0..=12)
  var wanted: List<Text> = ["", "1 single slip would explain it:", singles[0], ""]
  wanted.push("{all.size} pairs of slips would explain it:")
  wanted.extend(all.first_items(most))
  if most < all.size { wanted.push("  ({all.size - most} not listed)") }
  expect report_lines(typed, expected, 2, most)[1..] == wanted
}

test "the summary, the counts and the outcome agree with the model" (
  samples: AnySamples,
  plants: Plants,
  stray: Sample,
  decimals: AnyDecimals,
) {
  right = samples.map(sample => sample.value(max_size: 15))
  var typed = copy right
  for plant in plants { mistype(edit typed, plant, decimals) }
  expected = each(typed.sum(), right.sum(), right.sum() + stray.value(max_size: 3))
  if expected.abs() >= 10.pow(16) { return }  // Such a total is refused.

  var output = ""
  outcome =
    write(column_of(typed, expected, decimals), false, 0, bytes => output.add(bytes.utf8_lossy()))

  opening =
    "The total of {typed.size.with_noun("amount")} is {model.text_of(typed.sum(), decimals)}"
  if expected == typed.sum() {
    expect outcome == :balanced and output == "{opening}, as expected.\n"
    return
  }

  gap = model.text_of((typed.sum() - expected).abs(), decimals)
  side = if typed.sum() > expected { "more" } else { "less" }
  expect output.starts_with(
    "{opening}, which is {gap} {side} than the expected {model.text_of(expected, decimals)}.\n"
  )

  single_count = model.single_lines(typed, expected, decimals).size
  pair_count = model_suggestions(typed, expected, decimals).size - single_count
  expect output.contains("\n{if single_count == 0 { "No" } else { "{single_count}" }} single slip")
  expect output.contains("\n{if pair_count == 0 { "No" } else { pair_count.with_commas() }} pair")
  expect outcome == if single_count + pair_count == 0 { Outcome.unexplained } else { :explained }
}

// A slip of any kind that --wide looks for.
type WidePlant = basic(Plant) | missed_key(Plant) | repeat(Plant)
type WidePlants = List<WidePlant> where 1 <= it.size <= 2

fn mistyped_widely(right: [Int], plants: WidePlants, decimals: Int) -> List<Int> {
  var typed = copy right
  for wide in plants {
    match wide {
      :basic(plant) => mistype(edit typed, plant, decimals)
      :missed_key(plant) => {
        row = Int(plant.row) % typed.size
        ways = model.missed_keys(typed[row], decimals)
        typed[row] = ways[Int(plant.way) % ways.size].1
      }
      :repeat(plant) =>
        typed.insert(Int(plant.way) % (typed.size + 1), typed[Int(plant.row) % typed.size])
    }
  }

  typed
}

// Returns each line that a suggestion changes, and the amount that it ends up with.
fn corrections_in(suggestion: Str) -> List<Text> {
  suggestion.split_text(" and ")
    .map(fix => "{fix.cut(':').0}:{(fix.cut_last('>').1 else "").cut('(').0}")
}

// A wide search gets just the model's suggestions, and has every correction of a basic one.
fn expect_wide_suggestions(typed: [Int], expected: Int, decimals: Int) {
  found = suggestions(typed, expected, decimals, is_wide: true)
  expect found == model_suggestions(typed, expected, decimals, is_wide: true)

  corrections = found.map(line => corrections_in(line))
  for line in suggestions(typed, expected, decimals) {
    expect corrections.has(corrections_in(line))
  }
}

test "a wide search for planted slips gets the model's suggestions, and loses none" (
  samples: Samples,
  plants: WidePlants,
  decimals: Decimals,
) {
  right = samples.map(sample => sample.value(max_size: 15))
  expect_wide_suggestions(mistyped_widely(right, plants, decimals), right.sum(), decimals)
}

test "a wide search gets the model's suggestions for any digits and decimal places" (
  samples: AnySamples,
  plants: WidePlants,
  decimals: AnyDecimals,
) {
  right = samples.map(sample => sample.value(max_size: 15))
  expect_wide_suggestions(mistyped_widely(right, plants, decimals), right.sum(), decimals)
}

test "a dropped digit is found though its correction is larger than 64 bits" {
  typed: List<Int> = [5_25] + List.filled(2000, -5_000_000_000_000_000)
  expect suggestions(typed, 5_25, 2, is_wide: true)
    == ["  line 1: 5.25 -> 100,000,000,000,000,005.25 (dropped digit)"]
}

test "a repeat isn't paired with a correction to its only original" {
  expect suggestions([54_20, 54_20], 45_20, 2, is_wide: true).is_empty()
  expect suggestions([18_37, 18_37], 0, 2, is_wide: true).all(line => not line.contains("repeat"))
}

test "columns full of copies get the model's pairs, and count them however few are listed" {
  set_time_limit(120s)

  // Striking out 9.00 makes the same change as a swap in 54.20, or as reversing 4.50.
  choices = [9_00, 54_20, 4_50, -9_00, 0]
  typed = List.filled_by(4, _ => choices[each(0..5)])
  for shortfall in [-18_00, -17_10, -27_00, -9_00, 9_00, -63_20] {
    expected = typed.sum() + shortfall
    expect_wide_suggestions(typed, expected, 2)

    all = model.chain_lines(typed, expected, 2, true) + model.pair_lines(typed, expected, 2, true)
    if all.size <= 2 { continue }
    expect report_lines(typed, expected, 2, 2, true).last_items(4) == [
      "{all.size} pairs of slips would explain it:",
      all[0],
      all[1],
      "  ({all.size - 2} not listed)",
    ]
  }
}
