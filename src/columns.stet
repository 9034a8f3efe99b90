// A column of amounts, with the total that it should have. Nothing can change one once it's made.
import ./amounts { Amount, Typed, Value }
import ./packed { DigitCount }

const min_decimals = 2

pub data Entry { line: Int, amount: Amount }

// All of a column's numbers are in units of its last decimal place.
pub type Column {
  pub readonly entries: List<Entry>,
  pub readonly decimals: DigitCount,
  pub readonly expected: Value,
  pub readonly total: i128,
}
  claim @total == @entries.sum(entry => entry.amount.value())
  claim @decimals >= min_decimals
  claim -@entries.size * packed.max_value <= @total <= @entries.size * packed.max_value

pub type ColumnError = bad_line(Int, amounts.Problem) | bad_total(amounts.Problem) | too_many_lines

pub ColumnError is Shown {
  fn text(self) -> Text {
    match self {
      :bad_line(line, problem) => "line {line}: {problem.message}"
      :bad_total(problem) => "the expected total: {problem.message}"
      :too_many_lines => "there are too many lines to count"
    }
  }
}

// Collects lines until they've all been seen, since any of them may need more decimal places.
pub type Builder { expected: Typed, lines: List<(Int, Typed)> = [], line_count: Int = 0 }

pub fn Builder.new(expected_total: [u8]) -> Builder fails ColumnError {
  Builder { expected: amounts.parse(expected_total) catch problem { fail :bad_total(problem) } }
}

pub fn Builder.add_line(edit self, text: [u8]) fails ColumnError {
  @line_count = @line_count.checked_add(1) else fail :too_many_lines
  if text.trim().is_empty() { return }
  typed = amounts.parse(text) catch problem { fail :bad_line(@line_count, problem) }
  @lines.push((@line_count, typed))
}

pub fn Builder.finish(self) -> Column fails ColumnError {
  // A stray third decimal place may be the very slip that we're looking for, so it's kept.
  var decimals: DigitCount = max(min_decimals, @expected.decimals)
  for (_, typed) in @lines { decimals = max(decimals, typed.decimals) }

  expected = @expected.with_decimals(decimals) else fail :bad_total(:too_many_digits)
  var entries = List<Entry>(), total = i128(0)
  for (line, typed) in @lines {
    amount = typed.with_decimals(decimals) else fail :bad_line(line, :too_many_digits)
    entries.push(Entry { line, amount })
    total += amount.value()
  }

  Column { entries, decimals, expected: expected.value(), total }
}

// Returns what corrections have to add to the column to make its total right.
pub fn Column.shortfall(self) -> i128 { @expected - @total }
