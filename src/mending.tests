import ./model { Decimals, Sample }

fn copy_of(text: Str, total: Str, line: Int, is_wide: Bool = false) -> Text? {
  mend(text, total, line, is_wide).map(mended => mended.text.utf8_lossy())
}

test "the amount is replaced by its correction, as the report prints it" {
  expect copy_of("12.5\n19.05\n", "23.45", 2) == "12.5\n10.95\n"
  expect copy_of("(8.10)\n", "8.10", 1) == "8.10\n"
  expect copy_of("+8.1\n", "-8.10", 1) == "-8.10\n"
  expect copy_of("125\n", "1250", 1) == "1,250.00\n"
  expect copy_of("1.234\n1\n", "13.34", 1) == "12.340\n1\n"
  expect copy_of("47.36\n47.36\n", "47.36", 2, is_wide: true) == "47.36\n0.00\n"
}

test "a copy keeps the byte-order mark, spaces and line endings" {
  before = each("", "\u{feff}") + each("", " \t")
  after = each("", " ", "\r", "\r\n", "\u{c} \r\r\n\n \n")
  expect copy_of("{before}19.05{after}", "10.95", 1) == "{before}10.95{after}"
}

test "a copy's correction may have sixteen digits, but no more" {
  (sign, other) = each(("", "-"), ("-", ""))
  expect copy_of(
    "{sign}12000000000000\n{other}50000000000000\n",
    "{sign}52000000000000",
    1,
  ) fails TooLong { line: 1 }
  expect copy_of("{other}99999999999999.99", "{sign}99999999999999.99", 1)
    == "{sign}99,999,999,999,999.99"
  expect copy_of("{sign}10000000000000\n{other}0.01", "{sign}99999999999999.99", 1) fails TooLong {
    line: 1,
  }
}

test "a zero in front of the point isn't one of a correction's sixteen digits" {
  expect copy_of(".2134567890123456", ".1234567890123456", 1) == "0.1234567890123456"
}

test "there's no copy for a line that has no slip, is blank or isn't there" {
  line = each(Int.min_value(), -1, 0, 1, 2, 4, 5, Int.max_value())
  expect copy_of("12.50\n\n19.05\n", "23.45", line) is none
  expect copy_of("", "23.45", line) is none
}

test "there's no copy for a right total, a pair, or a kind of slip that isn't being tried" {
  expect copy_of("11.00\n0\n", "11", each(1, 2), is_wide: true) is none
  expect copy_of("19.05\n", "-10.95", 1) is none
  expect copy_of("47.36\n47.36\n", "47.36", 2) is none
}

test "the first copy of a receipt isn't struck out as a repeat" {
  expect copy_of("47.36\n47.36\n", "47.36", 1, is_wide: true) is none
}

test "a bad line is refused, even after the one to be fixed" {
  expect copy_of("19.05\n\nrent\n", "10.95", 1) fails :bad_amount(:line(3), :not_an_amount)
}

data Row { sample: Sample, is_indented: Bool, has_cr: Bool, before_blank: Bool }
type Rows = List<Row> where 1 <= it.size <= 8

fn laid_out(values: [Int], rows: Rows, decimals: Int) -> Text {
  var text = ""
  for at, row in rows {
    if row.is_indented { text.add(" \t") }
    text.add(model.text_of(values[at], decimals))
    text.add(if row.has_cr { " \r\n" } else { "\n" })
    if row.before_blank { text.add("\n") }
  }

  text
}

test "just the model's single slips are put right, and nothing else changes" (
  rows: Rows,
  plant: (u8, u8),
  decimals: Decimals,
  is_wide: Bool,
) {
  var typed = rows.map(row => row.sample.value(max_size: 15))
  expected = typed.sum()
  planted = Int(plant.0) % rows.size
  ways = model.mistypings(typed[planted], decimals) + model.missed_keys(typed[planted], decimals)
  typed[planted] = ways[Int(plant.1) % ways.size].1

  text = laid_out(typed, rows, decimals)
  total = model.text_of(expected, decimals)
  listed = model.single_lines(typed, expected, decimals, is_wide)
  for at in 0..rows.size {
    line = at + 1 + rows[..at].count(row => row.before_blank)
    var right = copy typed
    right[at] += expected - typed.sum()
    if not listed.any(single => single.starts_with("  line {at + 1}:")) {
      expect copy_of(text, total, line, is_wide) is none
    } else if right[at].abs().text().size > 16 {
      expect copy_of(text, total, line, is_wide) fails TooLong { .. }
    } else {
      expect copy_of(text, total, line, is_wide) == laid_out(right, rows, decimals)
    }
  }
}
