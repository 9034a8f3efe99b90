// Puts the findings into words.
import io
import ./amounts
import ./columns { Column }

pub type Outcome = balanced | unexplained

pub fn write(column: Column, add: fn([u8]) fails io.Error) -> Outcome {
  add(summary(column))
  if column.shortfall() == 0 { :balanced } else { :unexplained }
}

fn summary(column: Column) -> Text {
  opening = "The total of {column.entries.size.with_noun("amount", "amounts")} is "
    + money(column, column.total)
  shortfall = column.shortfall()
  if shortfall == 0 { return "{opening}, as expected.\n" }

  direction = if shortfall > 0 { "less" } else { "more" }
  expected = money(column, column.expected)
  "{opening}, which is {money(column, shortfall.abs())} {direction} than the expected {expected}.\n"
}

fn money(column: Column, value: i128) -> Text {
  var text = ""
  amounts.write(edit text, value, column.decimals)
  text
}
