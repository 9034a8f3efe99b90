import ./model { Decimals, Sample }

fn copy_of(text: Str, total: Str, line: Int, is_wide: Bool = false) -> Text? {
  mend(text, total, line, is_wide).map(mended => mended.text.utf8_lossy())
}

test "the amount is replaced by its correction, as the report prints it" {
  expect copy_of("12.5\n19.05\n", "23.45", 2) == "12.5\n10.95\n"
  expect copy_of("(8.10)\n", "8.10", 1) == "8.10\n"
  expect copy_of("+8.1\n", "-8.10", 1) == "-8.10\n"
  expect copy_of("125\n", "1250", 1) == "1,250.00\n"
  expect copy_of("1.234\n1\n", "13.34", 1) == "12.340\n1\n"
  expect copy_of("47.36\n47.36\n", "47.36", 2, is_wide: true) == "47.36\n0.00\n"
}

test "a byte-order mark, spaces and line endings are kept" {
  before = each("", "\u{feff}") + each("", " \t")
  after = each("", " ", "\r", "\r\n", "\u{c} \r\r\n\n \n")
  expect copy_of("{before}19.05{after}", "10.95", 1) == "{before}10.95{after}"
}

test "a correction may have more than sixteen digits" {
  expect copy_of("12000000000000\n-50000000000000\n", "52000000000000", 1)
    == "102,000,000,000,000.00\n-50000000000000\n"
}

test "there's no copy for a line that has no slip, is blank or isn't there" {
  line = each(Int.min_value(), -1, 0, 1, 2, 4, 5, Int.max_value())
  expect copy_of("12.50\n\n19.05\n", "23.45", line) is none
  expect copy_of("", "23.45", line) is none
}

test "nor for a right total, a pair, or a kind of slip that isn't being tried" {
  expect copy_of("11.00\n0\n", "11", each(1, 2), is_wide: true) is none
  expect copy_of("19.05\n", "-10.95", 1) is none
  expect copy_of("47.36\n47.36\n", "47.36", 2) is none
}

test "the first copy of a receipt isn't struck out as a repeat" {
  expect copy_of("47.36\n47.36\n", "47.36", 1, is_wide: true) is none
}

test "a bad line is refused, even after the one to be fixed" {
  expect copy_of("19.05\n\nrent\n", "10.95", 1) fails :bad_amount(:line(3), :not_an_amount)
}

data Row { sample: Sample, is_indented: Bool, has_cr: Bool, before_blank: Bool }
type Rows = List<Row> where 1 <= it.size <= 8

fn laid_out(values: [Int], rows: Rows, decimals: Int) -> Text {
  var text = ""
  for at, row in rows {
    if row.is_indented { text.add(" \t") }
    text.add(model.text_of(values[at], decimals))
    text.add(if row.has_cr { " \r\n" } else { "\n" })
    if row.before_blank { text.add("\n") }
  }

  text
}

test "just the model's single slips are put right, and nothing else changes" (
  rows: Rows,
  plant: (u8, u8),
  decimals: Decimals,
  is_wide: Bool,
) {
  var typed = rows.map(row => row.sample.value(max_size: 15))
  expected = typed.sum()
  planted = Int(plant.0) % rows.size
  ways = model.mistypings(typed[planted], decimals) + model.missed_keys(typed[planted], decimals)
  typed[planted] = ways[Int(plant.1) % ways.size].1

  text = laid_out(typed, rows, decimals)
  listed = model.single_lines(typed, expected, decimals, is_wide)
  for at in 0..rows.size {
    line = at + 1 + rows[..at].count(row => row.before_blank)
    found = copy_of(text, model.text_of(expected, decimals), line, is_wide)
    if listed.any(single => single.starts_with("  line {at + 1}:")) {
      var right = copy typed
      right[at] += expected - typed.sum()
      expect found == laid_out(right, rows, decimals)
    } else {
      expect found is none
    }
  }
}
