// Finds the slips that would explain a column's difference from its expected total.
import ./amounts { Amount, Change }
import ./columns { Column }
import ./packed { DigitCount, max_value }
import ./slips { Kinds }

// The most that two slips can change is the signs of two of the largest amounts.
pub type Shortfall = Int where -4 * max_value <= it <= 4 * max_value

// A correction adds `change` to the amount at `row`, which is an index into the column's entries.
// `kinds` has every kind of slip that it would undo.
pub data Fix { row: Size, change: Change, kinds: Kinds }

// Two corrections to one amount. The second applies to the result of the first.
pub data Chain { first: Fix, second: Fix }

// Whether the column adds up to the expected total once this fix is made.
pub spec fn balances(column: Column, fix: Fix) -> Bool {
  fix.row < column.entries.size and corrected(values_of(column), fix).sum() == column.expected
}

// Whether it does once both of these are made.
pub spec fn both_balance(column: Column, first: Fix, second: Fix) -> Bool {
  first.row < column.entries.size
    and second.row < column.entries.size
    and corrected(corrected(values_of(column), first), second).sum() == column.expected
}

spec fn values_of(column: Column) -> [Int] { column.entries.map(entry => entry.amount.value()) }

spec fn corrected(values: [Int], fix: Fix) -> [Int] {
  require fix.row < values.size

  values.with_item_at(fix.row, values[fix.row] + fix.change)
}

// Returns each correction that would make the total right by itself, in the column's order.
pub fn singles(column: Column) -> List<Fix> {
  claim every fix in result { balances(column, fix) }

  change = reachable_shortfall(column) else return []
  var fixes = List<Fix>()
  for row, entry in column.entries {
    kinds = slips.kinds_for(entry.amount, column.decimals, change)
    if not kinds.is_empty() { fixes.push(Fix { row, change, kinds }) }
  }

  fixes
}

// Returns a chain for each amount that two slips would put right, and one wouldn't.
pub fn chains(column: Column) -> List<Chain> {
  claim every chain in result {
    chain.first.row == chain.second.row and both_balance(column, chain.first, chain.second)
  }

  change = reachable_shortfall(column) else return []
  var found = List<Chain>()
  for row, entry in column.entries {
    if not slips.kinds_for(entry.amount, column.decimals, change).is_empty() { continue }
    if find_chain(row, entry.amount, column.decimals, change) is some(chain) { found.push(chain) }
  }

  found
}

// All of an amount's chains end at the same correction, so one is enough. This picks the one whose
// first step is smallest, and downward in a tie.
fn find_chain(row: Size, typed: Amount, decimals: DigitCount, change: Shortfall) -> Chain? {
  claim if result is some(chain) {
    chain.first.row == row
      and chain.second.row == row
      and chain.first.change + chain.second.change == change
  }

  var best: Chain? = none
  for correction in slips.corrections(typed, decimals) {
    halfway = correction.right
    step = halfway.value() - typed.value()
    kinds = slips.kinds_for(halfway, decimals, change - step)
    if kinds.is_empty() { continue }
    if best is some(other) and is_smaller(other.first.change, step) { continue }
    first = Fix { row, change: step, kinds: slips.kinds_for(typed, decimals, step) }
    best = Chain { first, second: Fix { row, change: change - step, kinds } }
  }

  best
}

fn is_smaller(step: Change, other: Change) -> Bool { (step.abs(), step) < (other.abs(), other) }

// Returns none if there's nothing to explain, or too much.
pub fn reachable_shortfall(column: Column) -> Shortfall? {
  shortfall = column.shortfall()
  if shortfall == 0 { none } else { Shortfall.of(shortfall) }
}
