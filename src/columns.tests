import ./model { AnyDecimals, AnySample }

// One of the ways to type an amount on a line.
data Style { has_commas: Bool, has_trailing_zeros: Bool, has_parentheses: Bool, after_blank: Bool }

fn styled(value: Int, decimals: Int, style: Style) -> Text {
  var text = model.text_of(value.abs(), decimals)
  if not style.has_commas { text = text.replace(",", "") }
  while not style.has_trailing_zeros and text.ends_with("0") { _ = text.pop() }
  if value >= 0 { text } else if style.has_parentheses { "({text})" } else { "-{text}" }
}

test "amounts keep their values and their lines, however each is typed" (
  rows: List<(AnySample, Style)>,
  expected: AnySample,
  decimals: AnyDecimals,
) {
  var builder = Builder.new(model.text_of(expected.value(), decimals))
  var line = 0, wanted = List<(Int, Int)>()
  for (sample, style) in rows {
    if style.after_blank { builder.add_line(" \t") }
    builder.add_line(styled(sample.value(), decimals, style))
    line += if style.after_blank { 2 } else { 1 }
    wanted.push((line, sample.value()))
  }

  column = builder.finish()
  expect column.entries.map(entry => (entry.line, entry.amount.value())) == wanted
  expect column.decimals == decimals and column.expected == expected.value()
}

test "one amount's decimal places widen the total and the amounts on both sides of it" {
  decimals = each(3..=15)
  var builder = Builder.new("7.5")
  for line in ["1", model.text_of(1, decimals), "-2.25"] { builder.add_line(line) }
  column = builder.finish()
  cent = 10.pow(decimals - 2)
  expect column.entries.map(entry => entry.amount.value()) == [100 * cent, 1, -225 * cent]
  expect column.decimals == decimals and column.expected == 750 * cent
}

test "a line is refused once its number can't be counted" {
  var builder = Builder { ..Builder.new("0"), line_count: Int.max_value() }
  expect builder.add_line("") fails :too_many_lines
}
