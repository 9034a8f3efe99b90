// Puts the findings into words. report.stet decides which of these lines are printed.
import ./amounts
import ./columns { Column }
import ./kinds { Kind, Kinds }
import ./notation
import ./pairs
import ./search { Chain, Correction }

// Every suggestion is made of this: "line 2: 19.05 -> 10.95 (swapped pair)".
fn describe(column: Column, correction: Correction) -> Text {
  require correction.row < column.entries.size
  spec line = column.entries[correction.row].line
  spec from = search.value_at(column, correction.row)
  claim result
    == "line {line}: {money(column, from)} -> {money(column, correction.right)} ({reason(column, correction)})"

  entry = column.entries[correction.row]
  typed = money(column, entry.amount.value())
  right = money(column, correction.right)
  "line {entry.line}: {typed} -> {right} ({reason(column, correction)})"
}

// A repeat is the last kind to be named, so its original's line follows the names.
fn reason(column: Column, correction: Correction) -> Text {
  require correction.row < column.entries.size
  claim if correction.original is some(row) {
    result == "{names(correction.kinds)} of line {column.entries[row].line}"
  }

  row = correction.original else return names(correction.kinds)
  "{names(correction.kinds)} of line {column.entries[row].line}"
}

fn names(kinds: Kinds) -> Text {
  Kind.all.filter(kind => kinds.has(kind)).map(kind => kind.label).join(" or ")
}

// Here and in the next two, the claims that don't name the result are about the suggestion itself.
// They check that what's required of it rules out harm, and so they hold whatever the wording is.
pub fn single_line(column: Column, is_wide: Bool, single: Correction) -> Text {
  proved require single.explains_alone(column, is_wide)
  claim if single.kinds.has(:repeat) { leaves_a_copy(column, single.row, single.row) }
  claim result == "  {describe(column, single)}\n"

  "  {describe(column, single)}\n"
}

pub fn pair_line(column: Column, is_wide: Bool, first: Correction, second: Correction) -> Text {
  proved require pairs.explain_together(column, is_wide, first, second)
  claim if first.kinds.has(:repeat) { leaves_a_copy(column, first.row, second.row) }
  claim if second.kinds.has(:repeat) { leaves_a_copy(column, second.row, first.row) }
  claim result == "  {describe(column, first)} and {describe(column, second)}\n"

  "  {describe(column, first)} and {describe(column, second)}\n"
}

// The second step starts where the first ended, so it only adds its result and its kinds.
pub fn chain_line(column: Column, chain: Chain) -> Text {
  proved require search.is_real_chain(column, chain)
  proved require search.both_balance(column, chain.first, chain.second)
  spec last = search.value_at(column, chain.first.row) + chain.first.change + chain.second.change
  claim result
    == "  {describe(column, chain.first.correction(column, none))} -> {money(column, last)} ({names(chain.second.kinds)})\n"
  claim search.balances_with(column, chain.first.row, last)

  first = chain.first.correction(column, none)
  right = money(column, first.right + chain.second.change)
  "  {describe(column, first)} -> {right} ({names(chain.second.kinds)})\n"
}

// What's printed in place of the report, once a copy has been saved under this name.
pub fn saved_line(name: Str, column: Column, single: Correction) -> Text {
  require single.row < column.entries.size

  "Saved {name} with {describe(column, single)}\n"
}

pub fn summary(column: Column) -> Text {
  opening = "The total of {column.entries.size.with_noun("amount", "amounts")} is "
    + money(column, column.total)
  shortfall = column.shortfall()
  if shortfall == 0 { return "{opening}, as expected.\n" }

  direction = if shortfall > 0 { "less" } else { "more" }
  expected = money(column, column.expected)
  "{opening}, which is {money(column, shortfall.abs())} {direction} than the expected {expected}.\n"
}

pub fn heading(count: i128, singular: Str, plural: Str) -> Text {
  if count == 0 { return "\nNo {singular} would explain it.\n" }
  noun = if count == 1 { singular } else { plural }
  "\n{count.text().with_commas()} {noun} would explain it:\n"
}

pub fn not_listed_line(count: i128) -> Text { "  ({count.text().with_commas()} not listed)\n" }

pub fn missing_amount_hint(column: Column) -> Text {
  "\nLook also for a missing amount of {money(column, column.shortfall())}.\n"
}

fn money(column: Column, value: i128) -> Text {
  require value > i128.min_value()
  claim notation.units_of(result) == value and notation.decimals_of(result) == column.decimals

  amounts.format(value, column.decimals)
}

// Whether the struck-out amount is still somewhere in the column, outside the rows that changed.
spec fn leaves_a_copy(column: Column, struck: Int, other: Int) -> Bool {
  values = search.values_of(column)
  any row in 0..values.size {
    row != struck and row != other and values.get(struck) == values[row]
  }
}
