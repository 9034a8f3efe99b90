// Finds the pairs of slips, on two different lines, that would together explain a difference.
//
// Every possible correction is sorted by its change, and one pass from both ends matches them up.
// The number of pairs can grow as the square of the column's size, so they're kept as ranges.
part proofs/pairs

import ./amounts { Amount }
import ./columns { Column }
import ./kinds { Kind, Kinds }
import ./packed { DigitCount }
import ./repeats { Copies }
import ./search { Correction, Fix, Shortfall }
import ./slips { Candidate }
import ./typing

// The fix at `first` makes a pair with each of the fixes in `start..end`, which are on later lines.
pub data Match { first: Size, start: Size, end: Size }

// The matches are in order of their first line and then of its change, and each range is in line
// order. Only a wide search needs each row's copies.
pub type Pairs {
  pub readonly fixes: List<Fix> = [],
  pub readonly matches: List<Match> = [],
  copies: List<Copies> = [],
}
  claim every found in @matches {
    found.first < @fixes.size and found.start < found.end <= @fixes.size
  }

// Whether these fixes undo slips on two lines, in this order, and together put a wrong total right.
pub spec fn fits_as_pair(column: Column, is_wide: Bool, first: Fix, second: Fix) -> Bool {
  column.total != column.expected
    and first.row < second.row
    and can_pair(column, is_wide, first, second.row)
    and can_pair(column, is_wide, second, first.row)
    and search.both_balance(column, first, second)
}

// Whether these spell out two fixes that fit as a pair, and any repeat names its original.
pub spec fn explain_together(
  column: Column,
  is_wide: Bool,
  first: Correction,
  second: Correction,
) -> Bool {
  first.names_original(column, second.row)
    and second.names_original(column, first.row)
    and any earlier: Fix {
      any later: Fix {
        fits_as_pair(column, is_wide, earlier, later)
          and first.spells_out(column, earlier)
          and second.spells_out(column, later)
      }
    }
}

// Whether the fix undoes a basic slip, or strikes out a repeat of some row besides the other one.
pub spec fn can_pair(column: Column, is_wide: Bool, fix: Fix, other_row: Int) -> Bool {
  search.is_real(column, fix)
    or (is_wide and strikes_out(column, fix) and repeats.is_repeat(column, fix.row, other_row))
}

spec fn strikes_out(column: Column, fix: Fix) -> Bool {
  fix.gives(column, fix.row, 0) and fix.kinds == Kinds.of(:repeat)
}

pub spec fn Pairs.all_fit(self, column: Column, is_wide: Bool) -> Bool {
  (@matches.is_empty() or not is_wide or repeats.lists_copies(@copies, column))
    and every found in @matches {
      every at in found.start..found.end {
        fits_as_pair(column, is_wide, @fixes[found.first], @fixes[at])
      }
    }
}

pub spec fn Pairs.has(self, first: Fix, second: Fix) -> Bool {
  any found in @matches {
    @fixes[found.first] == first and any at in found.start..found.end { @fixes[at] == second }
  }
}

// Spells out one fix of a pair. A repeat's original is a row that the other fix leaves alone.
pub fn Pairs.correction(self, column: Column, fix: Fix, other: Fix) -> Correction {
  proved require not fix.kinds.has(:repeat) or repeats.lists_copies(@copies, column)
  require fix.row < column.entries.size

  original = if fix.kinds.has(:repeat) { @copies[fix.row].original(other.row) } else { none }
  fix.correction(column, original)
}

pub fn find(column: Column, is_wide: Bool) -> Pairs {
  claim result.all_fit(column, is_wide)

  // If the total is wrong, no pair that fits is left out.
  claim every first: Fix {
    every second: Fix {
      if fits_as_pair(column, is_wide, first, second) { result.has(first, second) }
    }
  }

  shortfall = search.reachable_shortfall(column) else return Pairs {}
  copies = if is_wide { repeats.find(column) } else { [] }
  var fixes = possible_fixes(column, is_wide, copies)
  spec unsorted = fixes
  fixes.sort_by_int(fix => fix.change)
  prove every fix in unsorted { fixes.has(fix) }
  prove has_all(fixes, column, column.entries.size)
  prove not is_wide or has_repeats(fixes, column, column.entries.size)

  var matches = match_up(fixes, shortfall)
  if is_wide { matches = leaving_originals(matches, fixes, column, copies) }
  proof fits_by_sum(column, is_wide, fixes)
  prove matches_fitting(matches, fixes, column, is_wide)
  spec in_change_order = matches
  matches.sort_by_int(found => fixes[found.first].row)
  prove every found in in_change_order { matches.has(found) }
  prove matches_fitting(matches, fixes, column, is_wide)
  pairs = Pairs { fixes, matches, copies }
  prove every first: Fix {
    every second: Fix {
      if fits_as_pair(column, is_wide, first, second) { pairs.has(first, second) }
    }
  } by {
    pair_is_matched(column, is_wide, pairs, first, second)
  }

  pairs
}

// It's an i128 because the square of a column's size can outgrow an Int.
pub fn Pairs.count(self) -> i128 {
  claim result == @matches.sum(found => found.end - found.start)
  claim 0 <= result <= @matches.size * Size.largest()

  var count = i128(0)
  for found in @matches { count += found.end - found.start }
  count
}

// Returns every correction of every amount, in the column's order.
fn possible_fixes(column: Column, is_wide: Bool, copies: [Copies]) -> List<Fix> {
  proved require not is_wide or repeats.lists_copies(copies, column)
  claim every fix in result { can_pair(column, is_wide, fix, fix.row) }
  claim rows_ascend(result)
  claim has_all(result, column, column.entries.size)
  claim if is_wide { has_repeats(result, column, column.entries.size) }

  var fixes = List<Fix>()
  for row, entry in column.entries {
    invariant rows_ascend(fixes)
      and every fix in fixes { fix.row < row and can_pair(column, is_wide, fix, fix.row) }

    add_fixes(edit fixes, row, entry.amount, column.decimals)
    if is_wide and copies[row].original(row) is not none {
      fixes.push(Fix { row, change: -entry.amount.value(), kinds: Kinds.of(:repeat) })
    }
  }

  fixes
}

// Adds a fix for each of an amount's candidates. Those with the same change share one.
fn add_fixes(edit fixes: List<Fix>, row: Size, typed: Amount, decimals: DigitCount) {
  claim (old fixes).is_prefix_of(fixes)
  claim every at in old fixes.size..fixes.size {
    fixes[at].row == row and search.undoes_slip(fixes[at], typed.value(), decimals)
  }

  claim every right: Int {
    if typing.is_any_short_slip(right, typed.value(), decimals) {
      any fix in fixes { fix.row == row and typed.value() + fix.change == right }
    }
  }

  start = fixes.size
  value = typed.value()
  candidates = slips.candidates(typed, decimals)
  for done, Candidate { kind, right } in candidates {
    invariant every at in start..fixes.size {
      fixes[at].row == row and sums_up(fixes[at], candidates, done, value)
    }

    invariant every i in 0..done {
      any at in start..fixes.size { value + fixes[at].change == candidates[i].right.value() }
    }

    invariant every j in start..fixes.size {
      every i in start..j { fixes[i].change != fixes[j].change }
    }

    change = right.value() - value
    if fixes[start..].find_where(fix => fix.change == change) is some(same) {
      fixes[start + same].kinds = fixes[start + same].kinds.adding(kind)
    } else {
      fixes.push(Fix { row, change, kinds: Kinds.empty().adding(kind) })
    }
  }
}

// The fixes are in order of change and then of row. So as one moves up the list, the changes that
// would complete it move down.
fn match_up(fixes: [Fix], shortfall: Shortfall) -> List<Match> {
  proved require every j in 0..fixes.size {
    every i in 0..j {
      fixes[i].change < fixes[j].change
        or (fixes[i].change == fixes[j].change and fixes[i].row <= fixes[j].row)
    }
  }

  claim every found in result { is_match(fixes, found, shortfall) }
  claim matches_all(result, fixes, shortfall, fixes.size)

  var matches = List<Match>()
  var start: Size = fixes.size, end: Size = fixes.size
  for first, fix in fixes {
    invariant every at in start..end {
      first > 0 and fixes[at].change == shortfall - fixes[first - 1].change
    }

    invariant every at in end..fixes.size {
      first > 0 and fixes[at].change > shortfall - fixes[first - 1].change
    }

    invariant first == 0
      or every at in 0..start { is_passed(fixes[at], fixes[first - 1], shortfall) }

    // Each earlier fix has been matched with all that complete it.
    invariant matches_all(matches, fixes, shortfall, first)

    if first == 0 or fix.change != fixes[first - 1].change {
      wanted = shortfall - fix.change
      while end > 0 and fixes[end - 1].change > wanted { end -= 1 }
      start = end
      while start > 0 and fixes[start - 1].change == wanted { start -= 1 }
    }

    while start < end and fixes[start].row <= fix.row { start += 1 }

    if start < end { matches.push(Match { first, start, end }) }
  }

  matches
}

// Leaves out each pair that corrects an amount, and strikes out a repeat that has no other
// original.
//
// That takes the first row of some value, matched with fixes that take away that value. Only one
// match for each change is like that, so it's cheap to try its pairs one at a time.
fn leaving_originals(
  matches: [Match],
  fixes: [Fix],
  column: Column,
  copies: [Copies],
) -> List<Match> {
  proved require repeats.lists_copies(copies, column) and column.total != column.expected
  proved require every fix in fixes { can_pair(column, true, fix, fix.row) }
  proved require every found in matches { is_match(fixes, found, column.expected - column.total) }
  proved require matches_all(matches, fixes, column.expected - column.total, fixes.size)
  claim every found in result { match_fits(fixes, found, column, true) }
  claim matches_fitting(result, fixes, column, true)

  proof fits_by_sum(column, true, fixes)
  var kept = List<Match>()
  for done, found in matches {
    invariant every each in kept { match_fits(fixes, each, column, true) }
    invariant every i in 0..done {
      keeps_fitting(kept, matches[i], matches[i].end, fixes, column)
    }

    row = fixes[found.first].row
    if copies[row].original(row) is not none
        or fixes[found.start].change != -column.entries[row].amount.value() {
      kept.push(found)
      continue
    }

    for at in found.start..found.end {
      invariant every each in kept { match_fits(fixes, each, column, true) }
      invariant every i in 0..done {
        keeps_fitting(kept, matches[i], matches[i].end, fixes, column)
      }

      invariant keeps_fitting(kept, found, at, fixes, column)

      if fixes[at].kinds.has(:repeat) and copies[fixes[at].row].original(row) is none { continue }
      kept.push(Match { ..found, start: at, end: at + 1 })
    }
  }

  kept
}
