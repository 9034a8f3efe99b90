// Makes a copy of a column's text, with one slip put right.
import ./amounts
import ./columns { Column, ColumnError }
import ./search { Single }

const byte_order_mark: [u8] = [0xef, 0xbb, 0xbf]

// A column as it was read, one of its single slips, and its text with that slip put right.
pub data Mended { column: Column, single: Single, text: List<u8> }

// Returns none if no single slip fits the line.
pub fn mend(text: [u8], total: [u8], line: Int, is_wide: Bool) -> Mended? fails ColumnError {
  (mark, body) = split_mark(text)

  // The CR of a CR LF stays on its line, where it counts as a space.
  lines = body.split('\n').list()
  column = read_lines(lines, total)
  single = try search.single_at(column, is_wide, line)
  corrected = with_amount(lines[line - 1], amounts.format(single.right, column.decimals))
  var copied = copy lines
  copied[line - 1] = corrected
  Mended { column, single, text: concat([mark, copied.join("\n")]) }
}

// A spreadsheet's export may start with a byte-order mark, which isn't part of its first line.
fn split_mark(text: [u8]) -> ([u8], [u8]) {
  size = if text.starts_with(byte_order_mark) { byte_order_mark.size } else { 0 }
  (text[..size], text[size..])
}

fn read_lines(lines: [[u8]], total: [u8]) -> Column fails ColumnError {
  var builder = columns.Builder.new(total)
  for line in lines { builder.add_line(line) }
  builder.finish()
}

// Replaces a line's amount, and keeps the spaces on both sides of it.
fn with_amount(line: [u8], amount: [u8]) -> List<u8> {
  start = line.size - line.trim_start().size
  concat([line[..start], amount, line[start + line.trim().size..]])
}
