// What the proofs of the search for single slips and chains need along the way.
part of search

// Only one amount in each row would make the total right.
proof fn one_amount_balances(column: Column) {
  claim every row in 0..column.entries.size {
    every right: i128 {
      balances_with(column, row, right)
        == (right == value_at(column, row) + column.expected - column.total)
    }
  }
}

spec fn is_chain_for(chain: Chain, row: Int, typed: Int, decimals: Int, change: Int) -> Bool {
  chain.first.row == row
    and chain.second.row == row
    and chain.first.change + chain.second.change == change
    and undoes_slip(chain.first, typed, decimals)
    and undoes_slip(chain.second, typed + chain.first.change, decimals)
}

// Whether these are in the column's order, before `end`, and all or none are only missed keys.
spec fn is_group(singles: [Correction], are_missed_keys: Bool, end: Int) -> Bool {
  (every single in singles {
    single.row < end and single.kinds.has_only_missed_keys() == are_missed_keys
  }) and every at in 1..singles.size { singles[at - 1].row < singles[at].row }
}
