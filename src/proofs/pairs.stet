// What the proofs of the search for pairs need along the way.
part of pairs

spec fn rows_ascend(fixes: [Fix]) -> Bool {
  every j in 0..fixes.size {
    every i in 0..j { fixes[i].row <= fixes[j].row }
  }
}

spec fn is_match(fixes: [Fix], found: Match, shortfall: Int) -> Bool {
  found.first < fixes.size
    and found.start < found.end <= fixes.size
    and every at in found.start..found.end {
      fixes[found.first].row < fixes[at].row
        and fixes[found.first].change + fixes[at].change == shortfall
    }
}

// Whether there's a fix for every slip in the rows before `end`.
spec fn has_all(fixes: [Fix], column: Column, end: Int) -> Bool {
  every row in 0..end {
    every right: Int {
      if search.may_be(column, row, right) {
        any fix in fixes { fix.gives(column, row, right) }
      }
    }
  }
}

// Whether the fix names just the kinds that share its change, among the corrections before `end`.
spec fn sums_up(fix: Fix, corrections: [Correction], end: Int, typed: Int) -> Bool {
  require end <= corrections.size

  (any i in 0..end { corrections[i].right.value() == typed + fix.change }) and every kind: Kind {
    fix.kinds.has(kind) == any i in 0..end {
      corrections[i].kind == kind and corrections[i].right.value() == typed + fix.change
    }
  }
}
