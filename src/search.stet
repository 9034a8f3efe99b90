// Finds the slips that would explain a column's difference from its expected total.
import ./columns { Column }
import ./packed
import ./slips { Kinds }

// A correction adds `change` to the amount at `row`, which is an index into the column's entries.
// `kinds` has every kind of slip that it would undo.
pub data Fix { row: Size, change: Int, kinds: Kinds }

// Returns each correction that would make the total right by itself, in the column's order.
pub fn singles(column: Column) -> List<Fix> {
  change = reachable_shortfall(column) else return []
  var fixes = List<Fix>()
  for row, entry in column.entries {
    kinds = slips.kinds_for(entry.amount, column.decimals, change)
    if not kinds.is_empty() { fixes.push(Fix { row, change, kinds }) }
  }

  fixes
}

// Returns none if there's nothing to explain, or too much: the most that two slips can change is
// the signs of two of the largest amounts.
pub fn reachable_shortfall(column: Column) -> Int? {
  shortfall = column.shortfall()
  if shortfall == 0 or shortfall.abs() > 4 * packed.max_value { return none }
  Int(shortfall)
}
