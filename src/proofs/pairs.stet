// What the proofs of the search for pairs need along the way.
part of pairs

spec fn rows_ascend(fixes: [Fix]) -> Bool {
  every j in 0..fixes.size {
    every i in 0..j { fixes[i].row <= fixes[j].row }
  }
}

spec fn is_match(fixes: [Fix], found: Match, shortfall: Int) -> Bool {
  found.first < fixes.size
    and found.start < found.end <= fixes.size
    and every at in found.start..found.end {
      fixes[found.first].row < fixes[at].row
        and fixes[found.first].change + fixes[at].change == shortfall
    }
}

// Whether there's a fix for every slip in the rows before `end`.
spec fn has_all(fixes: [Fix], column: Column, end: Int) -> Bool {
  every row in 0..end {
    every right: Int {
      if search.may_be(column, row, right) {
        any fix in fixes { fix.gives(column, row, right) }
      }
    }
  }
}

// Whether there's a fix for every repeat in the rows before `end`.
spec fn has_repeats(fixes: [Fix], column: Column, end: Int) -> Bool {
  every row in 0..end {
    if repeats.is_repeat(column, row, row) {
      any fix in fixes { fix.row == row and strikes_out(column, fix) }
    }
  }
}

// Whether the fix names just the kinds that share its change, among the candidates before `end`.
spec fn sums_up(fix: Fix, candidates: [Candidate], end: Int, typed: Int) -> Bool {
  require end <= candidates.size

  (any i in 0..end { candidates[i].right.value() == typed + fix.change }) and every kind: Kind {
    fix.kinds.has(kind) == any i in 0..end {
      candidates[i].kind == kind and candidates[i].right.value() == typed + fix.change
    }
  }
}

// Whether each fix before `end` is matched with all that complete it on later lines.
spec fn matches_all(matches: [Match], fixes: [Fix], shortfall: Int, end: Int) -> Bool {
  require end <= fixes.size

  every i in 0..end {
    every j in 0..fixes.size {
      if fixes[i].row < fixes[j].row and fixes[i].change + fixes[j].change == shortfall {
        any found in matches { found.first == i and found.start <= j < found.end }
      }
    }
  }
}

spec fn match_fits(fixes: [Fix], found: Match, column: Column, is_wide: Bool) -> Bool {
  found.first < fixes.size
    and found.start < found.end <= fixes.size
    and every at in found.start..found.end {
      fits_as_pair(column, is_wide, fixes[found.first], fixes[at])
    }
}

// Whether every two of the fixes that fit are matched.
spec fn matches_fitting(matches: [Match], fixes: [Fix], column: Column, is_wide: Bool) -> Bool {
  every i in 0..fixes.size {
    every j in 0..fixes.size {
      if fits_as_pair(column, is_wide, fixes[i], fixes[j]) { covers(matches, i, j) }
    }
  }
}

// Whether those of the match's pairs that fit have been kept, up to `end`.
spec fn keeps_fitting(kept: [Match], found: Match, end: Int, fixes: [Fix], column: Column) -> Bool {
  found.first < fixes.size and end <= fixes.size and every at in found.start..end {
    if fits_as_pair(column, true, fixes[found.first], fixes[at]) { covers(kept, found.first, at) }
  }
}

spec fn covers(matches: [Match], first: Int, second: Int) -> Bool {
  any found in matches { found.first == first and found.start <= second < found.end }
}

// Whether `other` sorts below all the fixes that would complete `fix` on a later line.
spec fn is_passed(other: Fix, fix: Fix, shortfall: Int) -> Bool {
  other.change + fix.change < shortfall
    or (other.change + fix.change == shortfall and other.row <= fix.row)
}

proof fn pair_is_matched(column: Column, is_wide: Bool, pairs: Pairs, first: Fix, second: Fix) {
  spec fixes = pairs.fixes

  require every fix in fixes { can_pair(column, is_wide, fix, fix.row) }
  require not is_wide or has_repeats(fixes, column, column.entries.size)
  require has_all(fixes, column, column.entries.size)
  require matches_fitting(pairs.matches, fixes, column, is_wide)
  require fits_as_pair(column, is_wide, first, second)

  claim pairs.has(first, second)

  fix_is_listed(column, is_wide, fixes, first)
  fix_is_listed(column, is_wide, fixes, second)
}

proof fn fix_is_listed(column: Column, is_wide: Bool, fixes: [Fix], wanted: Fix) {
  require every fix in fixes { can_pair(column, is_wide, fix, fix.row) }
  require not is_wide or has_repeats(fixes, column, column.entries.size)
  require has_all(fixes, column, column.entries.size), can_pair(column, is_wide, wanted, wanted.row)
  claim fixes.has(wanted)

  typing.zero_is_never_mistyped(column.decimals)
  prove every fix in fixes {
    if fix.row == wanted.row and fix.change == wanted.change { fix == wanted }
  } by {
    kinds.same_kinds(fix.kinds, wanted.kinds)
  }
}

// Two fixes that add up fit, unless the first changes the second's only original.
proof fn fits_by_sum(column: Column, is_wide: Bool, fixes: [Fix]) {
  require column.total != column.expected
  require every fix in fixes { can_pair(column, is_wide, fix, fix.row) }
  claim every first in fixes {
    every second in fixes {
      fits_as_pair(column, is_wide, first, second)
        == (first.row < second.row
          and first.change + second.change == column.expected - column.total
          and (not second.kinds.has(:repeat) or repeats.is_repeat(column, second.row, first.row)))
    }
  }
}
