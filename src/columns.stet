// A column of amounts, with the total that it should have. Nothing can change one once it's made.
import ./amounts { Amount, Typed, Value }
import ./notation { decimals_of, is_amount, means, units_of }
import ./packed { DigitCount }

const min_decimals = 2

pub data Entry { line: Int, amount: Amount }

// What the user typed, which only proofs keep.
pub spec data Source { total: List<u8>, lines: List<List<u8>> }

// All of a column's numbers are in units of its last decimal place.
pub type Column {
  pub readonly entries: List<Entry>,
  pub readonly decimals: DigitCount,
  pub readonly expected: Value,
  pub readonly total: i128,
  pub readonly source: ProofOnly<Source>,
}
  // The total and each amount are exactly what was typed, and each amount knows its line.
  claim means(@source.total, @expected, @decimals)
  claim every entry in @entries {
    1 <= entry.line <= @source.lines.size
      and is_amount(@source.lines[entry.line - 1])
      and means(@source.lines[entry.line - 1], entry.amount.value(), @decimals)
  }

  // No line is counted twice, and only blank ones are skipped.
  claim every at in 1..@entries.size { @entries[at - 1].line < @entries[at].line }
  claim every at, text in @source.lines {
    is_blank(text) or any entry in @entries { entry.line == at + 1 }
  }

  claim @total == @entries.sum(entry => entry.amount.value())
  claim @decimals >= min_decimals
  claim -@entries.size * packed.max_value <= @total <= @entries.size * packed.max_value

// Whether something was typed with this many decimal places, or that's the least a column has.
spec fn Source.needs(self, decimals: Int) -> Bool {
  decimals == min_decimals
    or decimals == decimals_of(@total)
    or any text in @lines { decimals == decimals_of(text) }
}

// Whether something that was typed has too many digits at this many decimal places.
spec fn Source.outgrows(self, decimals: Int) -> Bool {
  is_too_long(@total, decimals) or any text in @lines { is_too_long(text, decimals) }
}

spec fn is_too_long(text: [u8], decimals: Int) -> Bool {
  (units_of(text) * pow10(decimals - decimals_of(text))).abs() > packed.max_value
}

// Whether it would be too long in any column, whatever else was typed.
spec fn is_too_long_alone(text: [u8]) -> Bool {
  is_too_long(text, max(min_decimals, decimals_of(text)))
}

spec fn is_blank(text: [u8]) -> Bool { text.trim().is_empty() }

spec fn reads_as(text: [u8], typed: Typed) -> Bool {
  is_amount(text) and typed.amount.value() == units_of(text) and typed.decimals == decimals_of(text)
}

pub type ColumnError = bad_line(Int, amounts.Problem) | bad_total(amounts.Problem) | too_many_lines

pub ColumnError is Shown {
  fn text(self) -> Text {
    match self {
      :bad_line(line, problem) => "line {line}: {problem.message}"
      :bad_total(problem) => "the expected total: {problem.message}"
      :too_many_lines => "there are too many lines to count"
    }
  }
}

// Collects lines until they've all been seen, since any of them may need more decimal places.
pub type Builder {
  expected: Typed,
  lines: List<(Int, Typed)> = [],
  line_count: Int = 0,
  pub readonly source: ProofOnly<Source>,
}
  claim reads_as(@source.total, @expected) and @line_count == @source.lines.size
  claim every (line, typed) in @lines {
    1 <= line <= @line_count and reads_as(@source.lines[line - 1], typed)
  }
  claim every at in 1..@lines.size { @lines[at - 1].0 < @lines[at].0 }
  claim every at, text in @source.lines {
    is_blank(text) or any kept in @lines { kept.0 == at + 1 }
  }

pub fn Builder.new(expected_total: [u8]) -> Builder fails ColumnError {
  claim succeeds == is_amount(expected_total)
  claim if succeeds { result.source == Source { total: expected_total, lines: [] } }

  expected = amounts.parse(expected_total) catch problem { fail :bad_total(problem) }
  Builder { expected, source: proof_only(Source { total: expected_total, lines: [] }) }
}

pub fn Builder.add_line(edit self, text: [u8]) fails ColumnError {
  claim if succeeds {
    @source == Source { ..old @source, lines: old @source.lines + [text] }
  }

  claim if fails :bad_line(line, _) { line == old @source.lines.size + 1 }
  claim if old @source.lines.size < Int.max_value() {
    succeeds == (is_blank(text) or is_amount(text))
  }

  line = @line_count.checked_add(1) else fail :too_many_lines
  if not text.trim().is_empty() {
    typed = amounts.parse(text) catch problem { fail :bad_line(line, problem) }
    @lines.push((line, typed))
  }

  @line_count = line
  @source = proof_only(Source { ..@source, lines: @source.lines + [text] })
}

pub fn Builder.finish(self) -> Column fails ColumnError {
  claim if succeeds { result.source == @source and @source.needs(result.decimals) }
  claim if fails {
    any decimals: DigitCount { @source.needs(decimals) and @source.outgrows(decimals) }
  }

  // An amount is never blamed for what's wrong with another.
  claim if fails :bad_total(_) { is_too_long_alone(@source.total) }
  claim if fails :bad_line(line, _) {
    1 <= line <= @source.lines.size and is_too_long_alone(@source.lines[line - 1])
  }

  // A stray third decimal place may be the very slip that we're looking for, so it's kept.
  var decimals: DigitCount = max(min_decimals, @expected.decimals)
  for (_, typed) in @lines {
    invariant @source.needs(decimals) and decimals >= max(min_decimals, @expected.decimals)

    decimals = max(decimals, typed.decimals)
  }

  expected = @expected.with_decimals(decimals) else fail :bad_total(:too_many_digits)
  var entries = List<Entry>(), total = i128(0)
  for done, (line, typed) in @lines {
    invariant entries.size == done and every at, entry in entries {
      entry.line == @lines[at].0
        and means(@source.lines[entry.line - 1], entry.amount.value(), decimals)
    }

    amount = typed.with_decimals(decimals) else fail :bad_line(line, :too_many_digits)
    entries.push(Entry { line, amount })
    total += amount.value()
  }

  prove every kept in @lines {
    any entry in entries { entry.line == kept.0 }
  }

  Column { entries, decimals, expected: expected.value(), total, source: @source }
}

// Returns what corrections have to add to the column to make its total right.
pub fn Column.shortfall(self) -> i128 { @expected - @total }
