// Finds the amounts that may be a receipt that was entered again.
import ./columns { Column }
import ./search { value_at }

// Whether `earlier` is a row before this one with the same value, which isn't zero.
pub spec fn is_copy(column: Column, row: Int, earlier: Int) -> Bool {
  0 <= earlier < row < column.entries.size
    and value_at(column, row) != 0
    and value_at(column, earlier) == value_at(column, row)
}

// Whether a suggestion can call the row a repeat, if it changes no other row than `changed`. For a
// single slip, that's the row itself.
pub spec fn is_repeat(column: Column, row: Int, changed: Int) -> Bool {
  any earlier in 0..row { earlier != changed and is_copy(column, row, earlier) }
}

// Whether `original` is the first of the row's earlier copies that such a suggestion leaves alone.
pub spec fn is_original(column: Column, row: Int, changed: Int, original: Int) -> Bool {
  original != changed
    and is_copy(column, row, original)
    and every earlier in 0..original { earlier == changed or not is_copy(column, row, earlier) }
}

// The first two of a row's earlier copies. A suggestion changes at most one of them.
pub type Copies { first: Size? = none, second: Size? = none }

// Returns the first of them that isn't the changed row.
pub fn Copies.original(self, changed: Size) -> Size? {
  if @first == changed { @second } else { @first }
}

// Whether these are the first two rows before `end` that have this value. Zero has none.
spec fn Copies.are_of(self, column: Column, value: Int, end: Int) -> Bool {
  require end <= column.entries.size

  first = @first else end
  second = @second else end
  (@first is none
      or (first < second and first < end and value != 0 and value_at(column, first) == value))
    and (@second is none or (first < second < end and value_at(column, second) == value))
    and every row in 0..min(second, end) {
      row == first or value == 0 or value_at(column, row) != value
    }
}

// Whether the list has the earlier copies of each row.
pub spec fn lists_copies(copies: [Copies], column: Column) -> Bool {
  copies.size == column.entries.size
    and every row in 0..copies.size { copies[row].are_of(column, value_at(column, row), row) }
}

pub fn find(column: Column) -> List<Copies> {
  claim lists_copies(result, column)

  var by_row = List<Copies>(), by_value = Map<Int, Copies>()
  for row, entry in column.entries {
    invariant by_row.size == row
      and every at in 0..row { by_row[at].are_of(column, value_at(column, at), at) }
    invariant every value: Int {
      (by_value.get(value) else Copies {}).are_of(column, value, row)
    }

    value = entry.amount.value()
    earlier = by_value.get(value) else Copies {}
    by_row.push(earlier)
    if value == 0 or earlier.second is not none { continue }
    by_value[value] = if earlier.first is none {
      Copies { first: row }
    } else {
      Copies { ..earlier, second: row }
    }
  }

  by_row
}
