// What the proofs of the search for single slips and chains need along the way.
part of search

// Only one amount in each row would make the total right.
proof fn one_amount_balances(column: Column) {
  claim every row in 0..column.entries.size {
    every right: i128 {
      balances_with(column, row, right)
        == (right == value_at(column, row) + column.expected - column.total)
    }
  }
}

spec fn is_chain_for(chain: Chain, row: Int, typed: Int, decimals: Int, change: Int) -> Bool {
  chain.first.row == row
    and chain.second.row == row
    and chain.first.change + chain.second.change == change
    and undoes_slip(chain.first, typed, decimals)
    and undoes_slip(chain.second, typed + chain.first.change, decimals)
}
