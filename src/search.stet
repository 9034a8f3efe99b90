// Finds the slips that would explain a column's difference from its expected total.
part proofs/search

import ./amounts { Amount, Change }
import ./columns { Column }
import ./kinds { Kind, Kinds }
import ./misses
import ./packed { DigitCount, max_value }
import ./repeats
import ./slips
import ./typing { is_basic_slip, is_any_short_slip, is_short_slip, is_slip, needs_two_slips }

// The most that two short slips can change is the signs of two of the largest amounts.
pub type Shortfall = Int where -4 * max_value <= it <= 4 * max_value

// The amount that should have been at `row`, which is an index into the column's entries, and every
// kind of slip that would explain it. It may have any number of digits. If it may be a repeat,
// `original` is the row that it repeats.
pub data Correction { row: Size, right: i128, kinds: Kinds, original: Size? }
  where right > i128.min_value() and (original else row) <= row

// One half of a pair, in the compact form that's searched, since there may be millions. It adds
// `change` to the amount at `row`, and leaves it short enough to pack. `kinds` has every kind of
// slip that it would undo.
pub data Fix { row: Size, change: Change, kinds: Kinds }

// Spells a fix out in full. Which row a repeat repeats depends on the other half of its pair.
pub fn Fix.correction(self, column: Column, original: Size?) -> Correction {
  require @row < column.entries.size, (original else @row) <= @row
  claim result.spells_out(column, self) and result.original == original

  right = column.entries[@row].amount.value() + @change
  Correction { row: @row, right, kinds: @kinds, original }
}

pub spec fn Correction.spells_out(self, column: Column, fix: Fix) -> Bool {
  fix.gives(column, @row, @right) and @kinds == fix.kinds
}

// Two corrections to one amount. The second applies to the result of the first.
pub data Chain { first: Fix, second: Fix }

// Whether this amount in the row would make the total right, by undoing one slip.
pub spec fn fits_as_single(column: Column, is_wide: Bool, row: Int, right: Int) -> Bool {
  balances_with(column, row, right)
    and (is_basic_slip(right, value_at(column, row), column.decimals)
      or (is_wide and typing.is_missed_key(right, value_at(column, row), column.decimals))
      or (is_wide and right == 0 and repeats.is_repeat(column, row, row)))
}

// Whether it would by undoing two, and not by one.
pub spec fn fits_as_chain(column: Column, is_wide: Bool, row: Int, right: Int) -> Bool {
  balances_with(column, row, right)
    and needs_two_slips(right, value_at(column, row), column.decimals)
    and not fits_as_single(column, is_wide, row, right)
}

// Whether it makes the total right by undoing a slip, and names just the kinds that it could be.
pub spec fn Correction.explains_alone(self, column: Column, is_wide: Bool) -> Bool {
  fits_as_single(column, is_wide, @row, @right)
    and @names_original(column, @row)
    and @kinds.has(:repeat) == (is_wide and @right == 0 and repeats.is_repeat(column, @row, @row))
    and every kind: Kind {
      is_tried = is_wide or kind.is_basic
      kind is :repeat
        or @kinds.has(kind)
          == (is_tried and is_slip(kind, @right, value_at(column, @row), column.decimals))
    }
}

// Whether a repeat names the first earlier copy that its suggestion leaves alone. Other corrections
// name none.
pub spec fn Correction.names_original(self, column: Column, changed: Int) -> Bool {
  match @original {
    some(earlier) => @kinds.has(:repeat) and repeats.is_original(column, @row, changed, earlier)
    none => not @kinds.has(:repeat)
  }
}

// Whether the column adds up to the expected total once both of these fixes are made.
pub spec fn both_balance(column: Column, first: Fix, second: Fix) -> Bool {
  first.row < column.entries.size
    and second.row < column.entries.size
    and corrected(corrected(values_of(column), first), second).sum() == column.expected
}

// Whether the fix undoes a slip in this typed amount, and names just the kinds that it could be.
pub spec fn undoes_slip(fix: Fix, typed: Int, decimals: Int) -> Bool {
  is_any_short_slip(typed + fix.change, typed, decimals) and every kind: Kind {
    fix.kinds.has(kind) == is_short_slip(kind, typed + fix.change, typed, decimals)
  }
}

// The same, of the amount that's in its row.
pub spec fn is_real(column: Column, fix: Fix) -> Bool {
  fix.row < column.entries.size and undoes_slip(fix, value_at(column, fix.row), column.decimals)
}

pub spec fn is_real_chain(column: Column, chain: Chain) -> Bool {
  chain.first.row == chain.second.row
    and is_real(column, chain.first)
    and undoes_slip(
      chain.second,
      value_at(column, chain.first.row) + chain.first.change,
      column.decimals,
    )
}

// Whether one short slip, of any kind, would have put the row's amount in place of the right one.
pub spec fn may_be(column: Column, row: Int, right: Int) -> Bool {
  0 <= row < column.entries.size
    and is_any_short_slip(right, value_at(column, row), column.decimals)
}

// Whether the column would add up to the expected total with this amount in the row.
pub spec fn balances_with(column: Column, row: Int, right: Int) -> Bool {
  0 <= row < column.entries.size
    and values_of(column).with_item_at(row, right).sum() == column.expected
}

// Whether the fix changes the row's amount to the right one.
pub spec fn Fix.gives(self, column: Column, row: Int, right: Int) -> Bool {
  @row == row and row < column.entries.size and value_at(column, row) + @change == right
}

pub spec fn value_at(column: Column, row: Int) -> Int {
  require 0 <= row < column.entries.size

  column.entries[row].amount.value()
}

pub spec fn values_of(column: Column) -> [Int] { column.entries.map(entry => entry.amount.value()) }

spec fn corrected(values: [Int], fix: Fix) -> [Int] {
  require fix.row < values.size

  values.with_item_at(fix.row, values[fix.row] + fix.change)
}

// Returns each correction that would make the total right by itself. Those that only a missed key
// explains come last, since they fit many lines by chance. Each group is in the column's order.
pub fn singles(column: Column, is_wide: Bool) -> List<Correction> {
  claim every single in result { single.explains_alone(column, is_wide) }

  // No single slip that fits is left out, however long its correction is.
  claim every row in 0..column.entries.size {
    every right: i128 {
      if fits_as_single(column, is_wide, row, right) {
        any single in result { single.row == row and single.right == right }
      }
    }
  }

  claim every at in 1..result.size { result[at - 1].ranks_above(result[at]) }

  proof one_amount_balances(column)
  copies = if is_wide { repeats.find(column) } else { [] }
  var found = List<Correction>(), missed_keys = List<Correction>()
  for row, entry in column.entries {
    invariant is_group(found, false, row) and is_group(missed_keys, true, row)

    right = entry.amount.value() + column.shortfall()
    var kinds = tried_slip_kinds(right, entry.amount, column.decimals, is_wide)
    original = if is_wide and right == 0 { copies[row].original(row) } else { none }
    if original is not none { kinds = kinds.adding(:repeat) }
    if kinds.is_empty() { continue }
    single = Correction { row, right, kinds, original }
    prove single.explains_alone(column, is_wide)
    if kinds.has_only_missed_keys() { missed_keys.push(single) } else { found.push(single) }
  }

  found.append(missed_keys)
  found
}

pub spec fn has_single_at(column: Column, is_wide: Bool, line: Int) -> Bool {
  any row in 0..column.entries.size {
    column.entries[row].line == line
      and any right: i128 { fits_as_single(column, is_wide, row, right) }
  }
}

// Returns the single slip that's listed for this line of the input. No line has more than one.
pub fn single_at(column: Column, is_wide: Bool, line: Int) -> Correction? {
  claim (result is not none) == has_single_at(column, is_wide, line)
  claim if result is some(single) {
    single.explains_alone(column, is_wide) and column.entries[single.row].line == line
  }

  for single in singles(column, is_wide) {
    if column.entries[single.row].line == line { return single }
  }

  none
}

spec fn Correction.ranks_above(self, other: Correction) -> Bool {
  is_last = other.kinds.has_only_missed_keys()
  if @kinds.has_only_missed_keys() == is_last { @row < other.row } else { is_last }
}

// Returns the kinds that the search tries for a single slip, and that turn the right amount into
// the typed one. A repeat isn't among them, since that depends on the other lines.
fn tried_slip_kinds(right: i128, typed: Amount, decimals: DigitCount, is_wide: Bool) -> Kinds {
  require right > i128.min_value()
  claim every kind: Kind {
    result.has(kind)
      == ((is_wide or kind.is_basic) and is_slip(kind, right, typed.value(), decimals))
  }

  var kinds = slips.basic_slip_kinds(right, typed, decimals)
  if not is_wide { return kinds }
  value = typed.value()
  if misses.is_wrong_digit(right, value, decimals) { kinds = kinds.adding(:wrong_digit) }
  if misses.is_dropped_digit(right, value, decimals) { kinds = kinds.adding(:dropped_digit) }
  kinds
}

// Returns a chain for each amount that two slips would put right, and one wouldn't.
pub fn chains(column: Column, is_wide: Bool) -> List<Chain> {
  claim every chain in result {
    is_real_chain(column, chain) and both_balance(column, chain.first, chain.second)
  }

  claim every chain in result {
    right = value_at(column, chain.first.row) + chain.first.change + chain.second.change
    fits_as_chain(column, is_wide, chain.first.row, right)
  }

  claim every row in 0..column.entries.size {
    every right: Int {
      if fits_as_chain(column, is_wide, row, right) {
        any chain in result { chain.first.row == row }
      }
    }
  }

  proof one_amount_balances(column)
  proof typing.zero_is_never_mistyped(column.decimals)
  change = reachable_shortfall(column) else return []
  var found = List<Chain>()
  for row, entry in column.entries {
    right = entry.amount.value() + change
    if not tried_slip_kinds(right, entry.amount, column.decimals, is_wide).is_empty() { continue }
    if find_chain(row, entry.amount, column.decimals, change) is some(chain) { found.push(chain) }
  }

  found
}

// All of an amount's chains end at the same correction, so one is enough. This picks the one whose
// first step is smallest, and downward in a tie.
fn find_chain(row: Size, typed: Amount, decimals: DigitCount, change: Shortfall) -> Chain? {
  claim if result is some(chain) { is_chain_for(chain, row, typed.value(), decimals, change) }
  claim if needs_two_slips(typed.value() + change, typed.value(), decimals) { result is not none }

  candidates = slips.candidates(typed, decimals)
  var best: Chain? = none
  for at, candidate in candidates {
    invariant best is not none or every i in 0..at {
      not is_any_short_slip(typed.value() + change, candidates[i].right.value(), decimals)
    }

    halfway = candidate.right
    step = halfway.value() - typed.value()
    kinds = slips.short_slip_kinds(halfway, decimals, change - step)
    if kinds.is_empty() { continue }
    if best is some(other) and is_smaller(other.first.change, step) { continue }
    first = Fix { row, change: step, kinds: slips.short_slip_kinds(typed, decimals, step) }
    best = Chain { first, second: Fix { row, change: change - step, kinds } }
  }

  best
}

fn is_smaller(step: Change, other: Change) -> Bool { (step.abs(), step) < (other.abs(), other) }

// Returns none if there's nothing to explain, or too much for a pair.
pub fn reachable_shortfall(column: Column) -> Shortfall? {
  shortfall = column.shortfall()
  if shortfall == 0 { none } else { Shortfall.of(shortfall) }
}
