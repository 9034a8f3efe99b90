// Puts the findings into words.
import io
import ./amounts
import ./columns { Column }
import ./notation
import ./pairs
import ./search { Chain, Fix }
import ./slips { Kind, Kinds }

pub type Outcome = balanced | explained | unexplained

// Lists every single slip, and then every pair, or only the first max_pairs of them.
pub fn write(column: Column, max_pairs: Size?, add: fn([u8]) fails io.Error) -> Outcome {
  claim before single_line(_, _) { chain_line never called and pair_line never called }

  add(summary(column))
  if column.shortfall() == 0 { return :balanced }

  single_count = write_singles(column, add)
  pair_count = write_pairs(column, max_pairs, add)
  if single_count > 0 or pair_count > 0 { :explained } else { :unexplained }
}

// Returns how many there are.
fn write_singles(column: Column, add: fn([u8]) fails io.Error) -> Int {
  singles = search.singles(column)
  add(heading(singles.size, "single slip", "single slips"))
  for fix in singles { add(single_line(column, fix)) }
  singles.size
}

// Returns how many there are, including any that aren't listed.
fn write_pairs(column: Column, max_pairs: Size?, add: fn([u8]) fails io.Error) -> i128 {
  chains = search.chains(column)
  found = pairs.find(column)
  count = chains.size + found.count()
  add(heading(count, "pair of slips", "pairs of slips"))

  // Two slips in one amount come first, since there's only one receipt to check.
  listed = if max_pairs is some(most) { min(count, most) } else { count }
  listed_chains = chains.first_items(max_pairs else chains.size)
  for chain in listed_chains { add(chain_line(column, chain)) }
  found.each(listed - listed_chains.size, (first, second) => add(pair_line(column, first, second)))

  if listed < count {
    add("  ({(count - listed).text().with_commas()} not listed)\n")
  }

  count
}

fn heading(count: i128, singular: Str, plural: Str) -> Text {
  if count == 0 { return "\nNo {singular} would explain it.\n" }
  noun = if count == 1 { singular } else { plural }
  "\n{count.text().with_commas()} {noun} would explain it:\n"
}

fn single_line(column: Column, fix: Fix) -> Text {
  proved require search.balances(column, fix) and search.is_real(column, fix)
  claim result == "  {describe(column, fix)}\n"

  "  {describe(column, fix)}\n"
}

fn chain_line(column: Column, chain: Chain) -> Text {
  proved require search.is_real_chain(column, chain)
  proved require search.both_balance(column, chain.first, chain.second)
  spec last = search.value_at(column, chain.first.row) + chain.first.change + chain.second.change
  claim result
    == "  {describe(column, chain.first)} -> {money(column, last)} ({names(chain.second.kinds)})\n"
  claim search.balances_with(column, chain.first.row, last)

  typed = column.entries[chain.first.row].amount.value()
  right = money(column, typed + chain.first.change + chain.second.change)
  "  {describe(column, chain.first)} -> {right} ({names(chain.second.kinds)})\n"
}

fn pair_line(column: Column, first: Fix, second: Fix) -> Text {
  proved require first.row < second.row and search.both_balance(column, first, second)
  proved require search.is_real(column, first) and search.is_real(column, second)
  claim result == "  {describe(column, first)} and {describe(column, second)}\n"

  "  {describe(column, first)} and {describe(column, second)}\n"
}

fn describe(column: Column, fix: Fix) -> Text {
  require fix.row < column.entries.size
  spec line = column.entries[fix.row].line
  spec from = search.value_at(column, fix.row)
  claim result
    == "line {line}: {money(column, from)} -> {money(column, from + fix.change)} ({names(fix.kinds)})"

  entry = column.entries[fix.row]
  typed = entry.amount.value()
  right = money(column, typed + fix.change)
  "line {entry.line}: {money(column, typed)} -> {right} ({names(fix.kinds)})"
}

fn names(kinds: Kinds) -> Text {
  Kind.all.filter(kind => kinds.has(kind)).map(kind => kind.label).join(" or ")
}

fn summary(column: Column) -> Text {
  opening = "The total of {column.entries.size.with_noun("amount", "amounts")} is "
    + money(column, column.total)
  shortfall = column.shortfall()
  if shortfall == 0 { return "{opening}, as expected.\n" }

  direction = if shortfall > 0 { "less" } else { "more" }
  expected = money(column, column.expected)
  "{opening}, which is {money(column, shortfall.abs())} {direction} than the expected {expected}.\n"
}

fn money(column: Column, value: i128) -> Text {
  require value > i128.min_value()
  claim notation.units_of(result) == value and notation.decimals_of(result) == column.decimals

  amounts.format(value, column.decimals)
}
