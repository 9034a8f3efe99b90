// Prints the report: which lines it has, and in what order. wording.stet makes each line.
import io
import ./columns { Column }
import ./pairs { Pairs }
import ./search { Fix }
import ./wording { chain_line, pair_line, single_line }

pub type Outcome = balanced | explained | unexplained

// Lists every single slip, and then every pair, or only the first max_pairs of them. A wide search
// tries every kind of slip, and not just the basic ones.
pub fn write(
  column: Column,
  is_wide: Bool,
  max_pairs: Size?,
  add: fn([u8]) fails io.Error,
) -> Outcome {
  claim before single_line(_, _, _) { chain_line never called and pair_line never called }

  // Every single slip that fits is printed, and a pair isn't until they all have been.
  claim if succeeds { has_printed_singles(column, is_wide) }
  claim before write_section_of_pairs(_, _, _, _) { has_printed_singles(column, is_wide) }

  // So is every pair, unless the list is cut short.
  claim if succeeds and max_pairs is none {
    has_printed_chains(column, is_wide) and has_printed_pairs(column, is_wide)
  }

  claim (succeeds and result is :balanced) == (succeeds and column.total == column.expected)
  claim if succeeds {
    (result is :explained) == (has_single(column, is_wide) or has_pair(column, is_wide))
  }

  print(wording.summary(column), add)
  if column.shortfall() == 0 { return :balanced }

  single_count = write_section_of_singles(column, is_wide, add)
  if is_wide { print(wording.missing_amount_hint(column), add) }
  pair_count = write_section_of_pairs(column, is_wide, max_pairs, add)
  if single_count > 0 or pair_count > 0 { :explained } else { :unexplained }
}

// Prints the heading and the single slips, and returns how many there are.
fn write_section_of_singles(column: Column, is_wide: Bool, add: fn([u8]) fails io.Error) -> Int {
  claim if succeeds {
    has_printed_singles(column, is_wide) and (result > 0) == has_single(column, is_wide)
  }

  singles = search.singles(column, is_wide)
  print(wording.heading(singles.size, "single slip", "single slips"), add)
  for done, single in singles {
    invariant every at in 0..done {
      any single_line(_, _, listed) returned line {
        listed == singles[at] and print(line, _) returned _
      }
    }

    print(single_line(column, is_wide, single), add)
  }

  singles.size
}

// Prints the heading and the pairs of both sorts, in one amount and on two lines. Returns how many
// there are, including any that aren't listed.
fn write_section_of_pairs(
  column: Column,
  is_wide: Bool,
  max_pairs: Size?,
  add: fn([u8]) fails io.Error,
) -> i128 {
  claim if succeeds and max_pairs is none {
    has_printed_chains(column, is_wide) and has_printed_pairs(column, is_wide)
  }

  claim if succeeds { (result > 0) == has_pair(column, is_wide) }

  chains = search.chains(column, is_wide)
  found = pairs.find(column, is_wide)
  count = chains.size + found.count()
  prove if chains.size > 0 { has_pair(column, is_wide) } by {
    chain = chains[0]
    right = search.value_at(column, chain.first.row) + chain.first.change + chain.second.change
    prove search.balances_with(column, chain.first.row, right)
  }

  prove if found.matches.size > 0 { has_pair(column, is_wide) } by {
    range = found.matches[0]
    prove pairs.fits_as_pair(column, is_wide, found.fixes[range.first], found.fixes[range.start])
  }

  print(wording.heading(count, "pair of slips", "pairs of slips"), add)

  // Two slips in one amount come first, since there's only one receipt to check.
  listed_chains = chains.first_items(max_pairs else chains.size)
  for done, chain in listed_chains {
    invariant every at in 0..done {
      any chain_line(_, listed) returned line { listed == chains[at] and print(line, _) returned _ }
    }

    print(chain_line(column, chain), add)
  }

  room_left = max_pairs.map(most => most - listed_chains.size)
  write_two_line_pairs(column, is_wide, found, room_left, add)
  if max_pairs is some(most) and most < count { print(wording.not_listed_line(count - most), add) }

  count
}

// Prints the pairs that are on two lines, or only the first `limit` of them.
fn write_two_line_pairs(
  column: Column,
  is_wide: Bool,
  found: Pairs,
  limit: Int?,
  add: fn([u8]) fails io.Error,
) {
  proved require found.all_fit(column, is_wide)
  claim if succeeds and limit is none {
    every first: Fix {
      every second: Fix {
        if found.has(first, second) { has_printed_pair(column, first, second) }
      }
    }
  }

  var left = limit
  for done, range in found.matches {
    invariant (left is none) == (limit is none) and has_printed_matches(column, found, done)

    for at in range.start..range.end {
      invariant every i in range.start..at {
        has_printed_pair(column, found.fixes[range.first], found.fixes[i])
      }

      if left is some(count) {
        if count <= 0 { return }
        left = count - 1
      }

      first = found.fixes[range.first]
      second = found.fixes[at]
      earlier = found.correction(column, first, second)
      later = found.correction(column, second, first)
      print(pair_line(column, is_wide, earlier, later), add)
    }
  }
}

// All output goes through here, since a claim can ask about these calls, and not a callback's.
fn print(text: Str, add: fn([u8]) fails io.Error) { add(text) }

// The terms that the claims above use.

spec fn has_single(column: Column, is_wide: Bool) -> Bool {
  any row in 0..column.entries.size {
    any right: i128 { search.fits_as_single(column, is_wide, row, right) }
  }
}

spec fn has_pair(column: Column, is_wide: Bool) -> Bool {
  (any first: Fix {
    any second: Fix { pairs.fits_as_pair(column, is_wide, first, second) }
  })
    or any row in 0..column.entries.size {
      any right: Int { search.fits_as_chain(column, is_wide, row, right) }
    }
}

spec fn has_printed_singles(column: Column, is_wide: Bool) -> Bool {
  every row in 0..column.entries.size {
    every right: i128 {
      if search.fits_as_single(column, is_wide, row, right) {
        any single_line(_, _, single) returned line {
          single.row == row and single.right == right and print(line, _) returned _
        }
      }
    }
  }
}

spec fn has_printed_chains(column: Column, is_wide: Bool) -> Bool {
  every row in 0..column.entries.size {
    every right: Int {
      if search.fits_as_chain(column, is_wide, row, right) {
        any chain_line(_, chain) returned line {
          chain.first.row == row and print(line, _) returned _
        }
      }
    }
  }
}

spec fn has_printed_pairs(column: Column, is_wide: Bool) -> Bool {
  every first: Fix {
    every second: Fix {
      if pairs.fits_as_pair(column, is_wide, first, second) {
        has_printed_pair(column, first, second)
      }
    }
  }
}

spec fn has_printed_pair(column: Column, first: Fix, second: Fix) -> Bool {
  any pair_line(_, _, earlier, later) returned line {
    earlier.spells_out(column, first)
      and later.spells_out(column, second)
      and print(line, _) returned _
  }
}

spec fn has_printed_matches(column: Column, found: Pairs, end: Int) -> Bool {
  every at in 0..min(end, found.matches.size) {
    range = found.matches[at]
    every i in range.start..range.end {
      has_printed_pair(column, found.fixes[range.first], found.fixes[i])
    }
  }
}

// A full report has all that fits, so a wide one has every correction that a basic one has. It may
// explain an amount by one slip where that took two.
pub proof fn widening_loses_nothing(column: Column, row: Int, right: Int, first: Fix, second: Fix) {
  spec is_wide_single = search.fits_as_single(column, true, row, right)
  claim if search.fits_as_single(column, false, row, right) { is_wide_single }
  claim if search.fits_as_chain(column, false, row, right) {
    is_wide_single or search.fits_as_chain(column, true, row, right)
  }

  claim if pairs.fits_as_pair(column, false, first, second) {
    pairs.fits_as_pair(column, true, first, second)
  }
}
