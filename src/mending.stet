// Makes a copy of a column's text, with one slip put right.
part proofs/mending

import ./amounts
import ./columns { Column, ColumnError }
import ./notation
import ./packed
import ./search { Correction }

const byte_order_mark: [u8] = [0xef, 0xbb, 0xbf]

// A column as it was read, one of its single slips, and its text with that slip put right.
pub data Mended { column: Column, single: Correction, text: List<u8> }

// A slip fits the line, but a copy with its correction couldn't be read back.
pub data TooLong { line: Int }

pub TooLong is Shown {
  fn text(self) -> Text {
    "line {@line}'s correction would have more than 16 digits, including its decimal places"
  }
}

spec fn mark_size(text: [u8]) -> Int {
  if text.size >= 3 and text[0] == 0xef and text[1] == 0xbb and text[2] == 0xbf { 3 } else { 0 }
}

// Every byte but the byte-order mark and the LFs is on one of these lines.
pub spec fn lines_of(text: [u8]) -> [[u8]] { text[mark_size(text)..].parts('\n') }

// Whether the copy is the text, byte for byte, but with this amount in place of that line's.
pub spec fn differs_only_in(copied: [u8], text: [u8], line: Int, amount: [u8]) -> Bool {
  lines = lines_of(text)
  1 <= line <= lines.size
    and mark_size(copied) == mark_size(text)
    and lines_of(copied) == lines.with_item_at(line - 1, between_spaces(lines[line - 1], amount))
}

// The amount, between the spaces that the line starts and ends with.
spec fn between_spaces(line: [u8], amount: [u8]) -> [u8] {
  start = spaces_from(line, 0)
  line[..start] + amount + line[spaces_back(line, start, line.size)..]
}

// Whether this is the text's column, with the single slip that fits that line put right.
pub spec fn Mended.is_of(self, text: [u8], total: [u8], line: Int, is_wide: Bool) -> Bool {
  @column.source.lines == lines_of(text)
    and @column.source.total == total
    and @single.explains_alone(@column, is_wide)
    and @column.entries[@single.row].line == line
    and any amount: List<u8> {
      notation.is_printed(amount)
        and notation.units_of(amount) == @single.right
        and notation.decimals_of(amount) == @column.decimals
        and differs_only_in(@text, text, line, amount)
    }
}

// Returns none if no single slip fits the line.
pub fn mend(text: [u8], total: [u8], line: Int, is_wide: Bool) -> Mended?
    fails ColumnError | TooLong {
  claim if succeeds and result is some(mended) { mended.is_of(text, total, line, is_wide) }
  claim if succeeds and result is some(mended) {
    notation.adds_up(lines_of(mended.text), total, mended.column.decimals)
  }

  // The copy can be read back.
  claim if succeeds and result is some(mended) {
    notation.is_readable(lines_of(mended.text), total, mended.column.decimals)
  }

  // If the column can be read, no slip that fits is refused, unless its correction is too long.
  claim (succeeds or fails TooLong) == (read_lines never failed)
  claim if fails TooLong(_) {
    any read_lines(_, _) returned column {
      column.source.lines == lines_of(text)
        and column.source.total == total
        and search.has_single_at(column, is_wide, line)
        and every entry in column.entries {
          if entry.line == line {
            (column.expected - column.total + entry.amount.value()).abs() > packed.max_value
          }
        }
    }
  }

  claim if succeeds {
    any read_lines(_, _) returned column {
      column.source.lines == lines_of(text)
        and column.source.total == total
        and (result is not none) == search.has_single_at(column, is_wide, line)
    }
  }

  (mark, body) = split_mark(text)

  // The CR of a CR LF stays on its line, where it counts as a space.
  lines = body.split('\n').list()
  column = read_lines(lines, total)
  single = try search.single_at(column, is_wide, line)
  if single.right.abs() > packed.max_value { fail TooLong { line } }
  amount = amounts.format(single.right, column.decimals)
  corrected = with_amount(lines[line - 1], amount)
  var copied = copy lines
  copied[line - 1] = corrected
  mended = concat([mark, copied.join("\n")])
  proof copy_reads_back(mended, text, line, amount)
  proof copy_adds_up(column, single.row, amount)
  proof copy_is_readable(column, single.row, amount)
  Mended { column, single, text: mended }
}

// A spreadsheet's export may start with a byte-order mark, which isn't part of its first line.
fn split_mark(text: [u8]) -> ([u8], [u8]) {
  claim result.0 == text[..mark_size(text)] and result.1 == text[mark_size(text)..]

  size = if text.starts_with(byte_order_mark) { byte_order_mark.size } else { 0 }
  (text[..size], text[size..])
}

// A report has its own reader, read_column in main.stet, which drops the byte-order mark and the
// line endings as it goes. A copy has to keep those, and its claims are about the whole text's
// lines.
fn read_lines(lines: [[u8]], total: [u8]) -> Column fails ColumnError {
  claim if succeeds {
    result.source.total == total and result.source.lines == lines
  }

  claim every decimals: Int {
    if decimals >= 2 and notation.is_readable(lines, total, decimals) { succeeds }
  }

  var builder = columns.Builder.new(total)
  for line in lines { builder.add_line(line) }
  builder.finish()
}

// Replaces a line's amount, and keeps the spaces on both sides of it.
fn with_amount(line: [u8], amount: [u8]) -> List<u8> {
  claim result == between_spaces(line, amount)

  start = line.size - line.trim_start().size
  concat([line[..start], amount, line[start + line.trim().size..]])
}
