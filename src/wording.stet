// Puts the findings into words. report.stet decides which of these lines are printed.
import ./amounts
import ./columns { Column }
import ./kinds { Kind, Kinds }
import ./notation
import ./pairs
import ./search { Chain, Fix, Correction }

pub fn single_line(column: Column, is_wide: Bool, single: Correction) -> Text {
  proved require single.explains_alone(column, is_wide)
  claim if single.kinds.has(:repeat) { leaves_a_copy(column, single.row, single.row) }
  claim result
    == "  {correction(column, single.row, single.right, single.kinds, single.original)}\n"

  "  {correction(column, single.row, single.right, single.kinds, single.original)}\n"
}

// What's printed in place of the report, once a copy has been saved under this name.
pub fn saved_line(name: Str, column: Column, single: Correction) -> Text {
  require single.row < column.entries.size, single.right > i128.min_value()
  require (single.original else single.row) <= single.row

  slip = correction(column, single.row, single.right, single.kinds, single.original)
  "Saved {name} with {slip}\n"
}

pub fn chain_line(column: Column, chain: Chain) -> Text {
  proved require search.is_real_chain(column, chain)
  proved require search.both_balance(column, chain.first, chain.second)
  spec last = search.value_at(column, chain.first.row) + chain.first.change + chain.second.change
  claim result
    == "  {describe(column, chain.first, none)} -> {money(column, last)} ({names(chain.second.kinds)})\n"
  claim search.balances_with(column, chain.first.row, last)

  typed = column.entries[chain.first.row].amount.value()
  right = money(column, typed + chain.first.change + chain.second.change)
  "  {describe(column, chain.first, none)} -> {right} ({names(chain.second.kinds)})\n"
}

pub fn pair_line(
  column: Column,
  is_wide: Bool,
  first: Fix,
  second: Fix,
  originals: (Size?, Size?),
) -> Text {
  proved require pairs.fits_as_pair(column, is_wide, first, second)
  proved require search.names_original(column, first.row, second.row, first.kinds, originals.0)
  proved require search.names_original(column, second.row, first.row, second.kinds, originals.1)
  claim if first.kinds.has(:repeat) { leaves_a_copy(column, first.row, second.row) }
  claim if second.kinds.has(:repeat) { leaves_a_copy(column, second.row, first.row) }
  claim result
    == "  {describe(column, first, originals.0)} and {describe(column, second, originals.1)}\n"

  "  {describe(column, first, originals.0)} and {describe(column, second, originals.1)}\n"
}

// Whether the struck-out amount is still somewhere in the column, outside the rows that changed.
spec fn leaves_a_copy(column: Column, struck: Int, other: Int) -> Bool {
  values = search.values_of(column)
  any row in 0..values.size {
    row != struck and row != other and values.get(struck) == values[row]
  }
}

fn describe(column: Column, fix: Fix, original: Size?) -> Text {
  require fix.row < column.entries.size, (original else fix.row) <= fix.row
  claim result == correction(
    column,
    fix.row,
    search.value_at(column, fix.row) + fix.change,
    fix.kinds,
    original,
  )

  correction(
    column,
    fix.row,
    column.entries[fix.row].amount.value() + fix.change,
    fix.kinds,
    original,
  )
}

fn correction(column: Column, row: Size, right: i128, kinds: Kinds, original: Size?) -> Text {
  require row < column.entries.size, right > i128.min_value(), (original else row) <= row
  spec line = column.entries[row].line
  spec from = search.value_at(column, row)
  claim result
    == "line {line}: {money(column, from)} -> {money(column, right)} ({reason(column, kinds, original)})"

  entry = column.entries[row]
  typed = money(column, entry.amount.value())
  "line {entry.line}: {typed} -> {money(column, right)} ({reason(column, kinds, original)})"
}

// A repeat is the last kind to be named, so its original's line follows the names.
fn reason(column: Column, kinds: Kinds, original: Size?) -> Text {
  require original is not some(row) or row < column.entries.size
  claim if original is some(row) {
    result == "{names(kinds)} of line {column.entries[row].line}"
  }

  row = original else return names(kinds)
  "{names(kinds)} of line {column.entries[row].line}"
}

fn names(kinds: Kinds) -> Text {
  Kind.all.filter(kind => kinds.has(kind)).map(kind => kind.label).join(" or ")
}

pub fn summary(column: Column) -> Text {
  opening = "The total of {column.entries.size.with_noun("amount", "amounts")} is "
    + money(column, column.total)
  shortfall = column.shortfall()
  if shortfall == 0 { return "{opening}, as expected.\n" }

  direction = if shortfall > 0 { "less" } else { "more" }
  expected = money(column, column.expected)
  "{opening}, which is {money(column, shortfall.abs())} {direction} than the expected {expected}.\n"
}

pub fn heading(count: i128, singular: Str, plural: Str) -> Text {
  if count == 0 { return "\nNo {singular} would explain it.\n" }
  noun = if count == 1 { singular } else { plural }
  "\n{count.text().with_commas()} {noun} would explain it:\n"
}

pub fn not_listed_line(count: i128) -> Text { "  ({count.text().with_commas()} not listed)\n" }

pub fn missing_amount_hint(column: Column) -> Text {
  "\nLook also for a missing amount of {money(column, column.shortfall())}.\n"
}

fn money(column: Column, value: i128) -> Text {
  require value > i128.min_value()
  claim notation.units_of(result) == value and notation.decimals_of(result) == column.decimals

  amounts.format(value, column.decimals)
}
