// What the proofs of the search for pairs need along the way.
part of pairs

spec fn rows_ascend(fixes: [Fix]) -> Bool {
  every j in 0..fixes.size {
    every i in 0..j { fixes[i].row <= fixes[j].row }
  }
}

spec fn is_match(fixes: [Fix], found: Match, shortfall: Int) -> Bool {
  found.first < fixes.size
    and found.start < found.end <= fixes.size
    and every at in found.start..found.end {
      fixes[found.first].row < fixes[at].row
        and fixes[found.first].change + fixes[at].change == shortfall
    }
}

// Whether there's a fix for every slip in the rows before `end`.
spec fn has_all(fixes: [Fix], column: Column, end: Int) -> Bool {
  every row in 0..end {
    every right: Int {
      if search.may_be(column, row, right) {
        any fix in fixes { fix.gives(column, row, right) }
      }
    }
  }
}

// Whether the fix names just the kinds that share its change, among the corrections before `end`.
spec fn sums_up(fix: Fix, corrections: [Correction], end: Int, typed: Int) -> Bool {
  require end <= corrections.size

  (any i in 0..end { corrections[i].right.value() == typed + fix.change }) and every kind: Kind {
    fix.kinds.has(kind) == any i in 0..end {
      corrections[i].kind == kind and corrections[i].right.value() == typed + fix.change
    }
  }
}

// Whether each fix before `end` is matched with all that complete it on later lines.
spec fn matches_all(matches: [Match], fixes: [Fix], shortfall: Int, end: Int) -> Bool {
  require end <= fixes.size

  every i in 0..end {
    every j in 0..fixes.size {
      if fixes[i].row < fixes[j].row and fixes[i].change + fixes[j].change == shortfall {
        any found in matches { found.first == i and found.start <= j < found.end }
      }
    }
  }
}

// Whether `other` sorts below all the fixes that would complete `fix` on a later line.
spec fn is_passed(other: Fix, fix: Fix, shortfall: Int) -> Bool {
  other.change + fix.change < shortfall
    or (other.change + fix.change == shortfall and other.row <= fix.row)
}

proof fn pair_is_matched(column: Column, pairs: Pairs, first: Fix, second: Fix) {
  spec fixes = pairs.fixes

  require every fix in fixes { search.is_real(column, fix) }
  require has_all(fixes, column, column.entries.size)
  require matches_all(pairs.matches, fixes, column.expected - column.total, fixes.size)
  require fits(column, first, second)

  claim pairs.has(first, second)

  fix_is_listed(column, fixes, first)
  fix_is_listed(column, fixes, second)
}

proof fn fix_is_listed(column: Column, fixes: [Fix], wanted: Fix) {
  require every fix in fixes { search.is_real(column, fix) }
  require has_all(fixes, column, column.entries.size), search.is_real(column, wanted)
  claim fixes.has(wanted)

  prove every fix in fixes {
    if fix.row == wanted.row and fix.change == wanted.change { fix == wanted }
  } by {
    slips.same_kinds(fix.kinds, wanted.kinds)
  }
}
