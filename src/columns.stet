// A column of amounts, with the total that it should have. Nothing can change one once it's made.

import ./amounts { Amount, Typed, Value }
import ./notation { decimals_of, is_amount, is_blank, is_too_long, means, units_of }
import ./packed { DigitCount }

const min_decimals = 2

pub data Entry { line: Int, amount: Amount }

// What the user typed, which only proofs keep.
pub spec data Source { total: List<u8>, lines: List<List<u8>> }

// All of a column's numbers are in units of its last decimal place.
pub type Column {
  pub readonly entries: List<Entry>,
  pub readonly decimals: DigitCount,
  pub readonly expected: Value,
  pub readonly total: i128,
  pub readonly source: ProofOnly<Source>,
}
  // The total and each amount are exactly what was typed, and each amount knows its line.
  claim is_amount(@source.total) and means(@source.total, @expected, @decimals)
  claim every entry in @entries {
    1 <= entry.line <= @source.lines.size
      and is_amount(@source.lines[entry.line - 1])
      and means(@source.lines[entry.line - 1], entry.amount.value(), @decimals)
  }

  // No line is counted twice, and only blank ones are skipped.
  claim every at in 1..@entries.size { @entries[at - 1].line < @entries[at].line }
  claim every at, text in @source.lines {
    is_blank(text) or any entry in @entries { entry.line == at + 1 }
  }

  claim @total == @entries.sum(entry => entry.amount.value())
  claim @decimals >= min_decimals
  claim -@entries.size * packed.max_value <= @total <= @entries.size * packed.max_value

// Where an amount was typed.
pub type Origin = total | line(Int)

pub Origin is Shown {
  fn text(self) -> Text {
    match self {
      :total => "the expected total"
      :line(line) => "line {line}"
    }
  }
}

spec fn Source.text_at(self, origin: Origin) -> [u8] {
  match origin {
    :total => @total
    :line(line) => if 1 <= line <= @lines.size { @lines[line - 1] } else { [] }
  }
}

// Whether something was typed with this many decimal places, or that's the least a column has.
spec fn Source.needs(self, decimals: Int) -> Bool {
  decimals == min_decimals
    or decimals == decimals_of(@total)
    or any text in @lines { decimals == decimals_of(text) }
}

// Whether it would be too long in any column, whatever else was typed.
spec fn is_too_long_alone(text: [u8]) -> Bool {
  is_too_long(text, max(min_decimals, decimals_of(text)))
}

spec fn reads_as(text: [u8], typed: Typed) -> Bool {
  is_amount(text) and typed.amount.value() == units_of(text) and typed.decimals == decimals_of(text)
}

// The most decimal places that a column needs, and the first amount that has them.
pub data Widest { origin: Origin, decimals: DigitCount }

pub type ColumnError =
  | bad_amount(Origin, amounts.Problem)
  | no_room_to_pad(Origin, Widest)
  | too_many_lines

pub ColumnError is Shown {
  fn text(self) -> Text {
    match self {
      :bad_amount(origin, problem) => "{origin}: {problem.message}"
      :no_room_to_pad(padded, Widest { origin, decimals }) =>
        "{origin}: its {decimals} decimal places would give {padded} more than 16 digits"
      :too_many_lines => "there are too many lines to count"
    }
  }
}

// Collects lines until they've all been seen, since any of them may need more decimal places.
pub type Builder {
  expected: Typed,
  lines: List<(Int, Typed)> = [],
  line_count: Int = 0,
  pub readonly source: ProofOnly<Source>,
}
  claim reads_as(@source.total, @expected) and @line_count == @source.lines.size
  claim every (line, typed) in @lines {
    1 <= line <= @line_count and reads_as(@source.lines[line - 1], typed)
  }
  claim every at in 1..@lines.size { @lines[at - 1].0 < @lines[at].0 }
  claim every at, text in @source.lines {
    is_blank(text) or any kept in @lines { kept.0 == at + 1 }
  }

pub fn Builder.new(expected_total: [u8]) -> Builder fails ColumnError {
  claim succeeds == is_amount(expected_total)
  claim if succeeds { result.source == Source { total: expected_total, lines: [] } }
  claim if fails { fails :bad_amount(:total, _) }

  expected = amounts.parse(expected_total) catch problem { fail :bad_amount(:total, problem) }
  Builder { expected, source: proof_only(Source { total: expected_total, lines: [] }) }
}

pub fn Builder.add_line(edit self, text: [u8]) fails ColumnError {
  claim if succeeds {
    @source == Source { ..old @source, lines: old @source.lines + [text] }
  }

  claim if fails :bad_amount(origin, _) {
    origin is :line(line) and line == old @source.lines.size + 1
  }

  claim if old @source.lines.size < Int.max_value() {
    succeeds == (is_blank(text) or is_amount(text))
  }

  line = @line_count.checked_add(1) else fail :too_many_lines
  if not text.trim().is_empty() {
    typed = amounts.parse(text) catch problem { fail :bad_amount(:line(line), problem) }
    @lines.push((line, typed))
  }

  @line_count = line
  @source = proof_only(Source { ..@source, lines: @source.lines + [text] })
}

pub fn Builder.finish(self) -> Column fails ColumnError {
  claim if succeeds { result.source == @source and @source.needs(result.decimals) }

  // It only fails if something is too long at the decimal places that the column needs.
  claim if fails {
    any decimals: DigitCount {
      @source.needs(decimals)
        and (is_too_long(@source.total, decimals)
          or any text in @source.lines { is_too_long(text, decimals) })
    }
  }

  claim every most: Int {
    if most >= min_decimals and notation.is_readable(@source.lines, @source.total, most) {
      succeeds
    }
  }

  // An amount is never blamed for what's wrong with another.
  claim if fails :bad_amount(origin, _) { is_too_long_alone(@source.text_at(origin)) }
  claim if fails :no_room_to_pad(padded, widest) {
    decimals_of(@source.text_at(widest.origin)) == widest.decimals
      and is_too_long(@source.text_at(padded), widest.decimals)
      and not is_too_long_alone(@source.text_at(padded))
  }

  // A stray third decimal place may be the very slip that we're looking for, so it's kept.
  var widest = Widest { origin: :total, decimals: max(min_decimals, @expected.decimals) }
  for (line, typed) in @lines {
    invariant widest.decimals == max(min_decimals, decimals_of(@source.text_at(widest.origin)))
    invariant @source.needs(widest.decimals) and widest.decimals >= @expected.decimals

    if typed.decimals > widest.decimals {
      widest = Widest { origin: :line(line), decimals: typed.decimals }
    }
  }

  decimals = widest.decimals
  prove every most: Int {
    if most >= min_decimals and notation.is_readable(@source.lines, @source.total, most) {
      not is_too_long(@source.total, decimals)
        and every text in @source.lines { not is_too_long(text, decimals) }
    }
  } by {
    notation.fewer_places_are_shorter(@source.lines, @source.total, most, decimals)
  }

  expected = pad(@expected, :total, widest)
  var entries = List<Entry>(), total = i128(0)
  for done, (line, typed) in @lines {
    invariant entries.size == done and every at, entry in entries {
      entry.line == @lines[at].0
        and means(@source.lines[entry.line - 1], entry.amount.value(), decimals)
    }

    amount = pad(typed, :line(line), widest)
    entries.push(Entry { line, amount })
    total += amount.value()
  }

  prove every kept in @lines {
    any entry in entries { entry.line == kept.0 }
  }

  Column { entries, decimals, expected: expected.value(), total, source: @source }
}

fn pad(typed: Typed, origin: Origin, widest: Widest) -> Amount fails ColumnError {
  require widest.decimals >= typed.decimals

  if typed.with_decimals(widest.decimals) is some(amount) { return amount }
  if typed.with_decimals(max(min_decimals, typed.decimals)) is none {
    fail :bad_amount(origin, :too_many_digits)
  }

  fail :no_room_to_pad(origin, widest)
}

// Returns what corrections have to add to the column to make its total right.
pub fn Column.shortfall(self) -> i128 { @expected - @total }
