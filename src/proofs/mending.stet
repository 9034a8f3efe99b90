// What the proofs about a corrected copy need along the way.
part of mending

// Joining the lines again, with one amount changed, gives a text that has just those lines.
proof fn copy_reads_back(copied: [u8], text: [u8], line: Int, amount: [u8]) {
  require 1 <= line <= lines_of(text).size, notation.is_printed(amount)

  spec corrected = between_spaces(lines_of(text)[line - 1], amount)
  spec lines = lines_of(text).with_item_at(line - 1, corrected)

  require copied == text[..mark_size(text)] + lines.join("\n")

  claim differs_only_in(copied, text, line, amount)

  lines_have_no_breaks(text[mark_size(text)..])
  only_the_amount_counts(lines_of(text)[line - 1], amount)
  joined_lines_split(lines)
}

proof fn lines_have_no_breaks(text: [u8]) {
  decreases text.size
  claim every line in text.parts('\n') { not line.has('\n') }

  end = text.find_or_end('\n')
  if end < text.size { lines_have_no_breaks(text[end + 1..]) }
}

proof fn joined_lines_split(lines: [[u8]]) {
  require lines.size > 0, every line in lines { not line.has('\n') }
  decreases lines.size
  claim lines.join("\n").parts('\n') == lines

  last = lines.size - 1
  if last > 0 { joined_lines_split(lines[..last]) }
}

proof fn only_the_amount_counts(line: [u8], amount: [u8]) {
  require notation.is_printed(amount)

  spec corrected = between_spaces(line, amount)
  claim corrected.trim() == amount and mark_size(corrected) == 0
  claim line.has('\n') or not corrected.has('\n')
}

proof fn copy_adds_up(column: Column, row: Int, amount: [u8]) {
  require search.balances_with(column, row, notation.units_of(amount))
  require notation.is_printed(amount), notation.decimals_of(amount) == column.decimals

  spec at = column.entries[row].line - 1
  spec corrected = between_spaces(column.source.lines[at], amount)
  claim notation.adds_up(
    column.source.lines.with_item_at(at, corrected),
    column.source.total,
    column.decimals,
  )

  only_the_amount_counts(column.source.lines[at], amount)
  amounts.spaces_are_ignored(corrected)
  lines_add_up(column, column.source.lines.size, column.entries.size)
  lines = column.source.lines
  typed = search.value_at(column, row)
  right = notation.units_of(amount)
  prove notation.value_of(corrected, column.decimals) == right
  prove column.expected == column.total - typed + right

  // The search worked on the entries, and this ties their total to the lines of the text.
  prove lines.sum(line => notation.value_of(line, column.decimals)) == column.total

  // So changing that one line gives the expected total.
  prove lines.with_item_at(at, corrected).sum(line => notation.value_of(line, column.decimals))
    == column.expected
}

// The first `count` lines add up to the same as the entries that were read from them.
proof fn lines_add_up(column: Column, count: Int, rows: Int) {
  require 0 <= count <= column.source.lines.size, 0 <= rows <= column.entries.size
  require every row, entry in column.entries { (row < rows) == (entry.line <= count) }
  decreases count
  claim column.source.lines[..count].sum(line => notation.value_of(line, column.decimals))
    == column.entries[..rows].sum(entry => entry.amount.value())
  claim every at in 0..count {
    notation.decimals_of(column.source.lines[at]) <= column.decimals
  }

  if count == 0 { return }
  if rows > 0 and column.entries[rows - 1].line == count {
    lines_add_up(column, count - 1, rows - 1)
  } else {
    notation.blank_is_zero(column.source.lines[count - 1])
    lines_add_up(column, count - 1, rows)
  }
}

proof fn copy_is_readable(column: Column, row: Int, amount: [u8]) {
  require 0 <= row < column.entries.size
  require notation.is_printed(amount), notation.is_amount(amount)
  require notation.decimals_of(amount) == column.decimals
  require notation.units_of(amount).abs() <= packed.max_value

  spec at = column.entries[row].line - 1
  spec corrected = between_spaces(column.source.lines[at], amount)
  claim notation.is_readable(
    column.source.lines.with_item_at(at, corrected),
    column.source.total,
    column.decimals,
  )

  only_the_amount_counts(column.source.lines[at], amount)
  amounts.spaces_are_ignored(corrected)
  prove notation.is_amount(corrected)
  prove notation.is_readable_amount(corrected, column.decimals)
  prove every line in column.source.lines {
    notation.is_blank(line) or notation.is_readable_amount(line, column.decimals)
  }
}
