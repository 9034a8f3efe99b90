// A slow, plain model of the slips, which edits text as a typist would. It calls none of the
// program's code. Amounts are in units of their last decimal place.

// A Sample uses few digits, so that doubles, zeros and coincidences are common.
pub table Key | digit: Int {
  zero        | 0
  one         | 1
  two         | 2
  five        | 5
  nine        | 9
}

pub data Sample { keys: List<Key>, is_negative: Bool }

pub type Decimals = Int where 2 <= it <= 4

pub fn Sample.value(self, max_size: Size = 16) -> Int {
  var number = 0
  for key in @keys.first_items(max_size) { number = number * 10 + key.digit }
  if @is_negative { -number } else { number }
}

// An AnySample has any digits, and any length up to the longest that's accepted.
pub data AnySample { digits: [Digit; 16], size: Length, is_negative: Bool }

pub type Digit = Int where 0 <= it <= 9
pub type Length = Int where 1 <= it <= 16
pub type AnyDecimals = Int where 2 <= it <= 16

pub fn AnySample.value(self, max_size: Size = 16) -> Int {
  var number = 0
  for digit in @digits.first_items(min(@size, max_size)) { number = number * 10 + digit }
  if @is_negative { -number } else { number }
}

pub fn text_of(amount: Int, decimals: Int) -> Text {
  digits = amount.abs().zero_pad(decimals + 1)
  point = digits.size - decimals
  whole = digits[..point].to_int() else panic("these are digits")
  "{if amount < 0 { "-" } else { "" }}{whole.with_commas()}.{digits[point..]}"
}

// Returns the lines that suggest a single slip. An amount's line is its position, from 1.
pub fn single_lines(
  column: [Int],
  expected: Int,
  decimals: Int,
  is_wide: Bool = false,
) -> List<Text> {
  shortfall = expected - column.sum()
  var lines = List<Text>(), later_lines = List<Text>()
  for row, typed in column {
    names = single_names(column, row, typed + shortfall, decimals, is_wide)
    if names.is_empty() { continue }
    line = "  {named_fix_text(row, typed, typed + shortfall, decimals, names)}"
    if names.all(name => name is "wrong digit" | "dropped digit") {
      later_lines.push(line)
    } else {
      lines.push(line)
    }
  }

  lines + later_lines
}

fn single_names(column: [Int], row: Int, right: Int, decimals: Int, is_wide: Bool) -> List<Text> {
  var names = slips_between(right, column[row], decimals)
  if not is_wide { return names }
  names.append(names_giving(column[row], missed_keys(right, decimals)))
  if right == 0 { names.append(repeat_names(column, row, [row])) }
  names
}

// Names the row as a repeat, if it can be one in a suggestion that changes these rows.
fn repeat_names(column: [Int], row: Int, changed: [Int]) -> List<Text> {
  for earlier in 0..row {
    if column[row] != 0 and column[earlier] == column[row] and not changed.has(earlier) {
      return ["repeat of line {earlier + 1}"]
    }
  }

  []
}

// Returns the lines that suggest two slips in one amount.
pub fn chain_lines(
  column: [Int],
  expected: Int,
  decimals: Int,
  is_wide: Bool = false,
) -> List<Text> {
  shortfall = expected - column.sum()
  var lines = List<Text>()
  for row, typed in column {
    right = typed + shortfall
    if right == typed or not single_names(column, row, right, decimals, is_wide).is_empty() {
      continue
    }

    if right.abs() >= 10.pow(16) { continue }
    halfways = mistypings(right, decimals)
      .map(((_, halfway)) => halfway)
      .filter(halfway => not slips_between(halfway, typed, decimals).is_empty())
    nearest = halfways.min_by(halfway => ((halfway - typed).abs(), halfway)) else continue
    names = slips_between(right, nearest, decimals).join(" or ")
    first = fix_text(row, typed, nearest, decimals)
    lines.push("  {first} -> {text_of(right, decimals)} ({names})")
  }

  lines
}

// Returns the lines that suggest a slip in each of two amounts.
pub fn pair_lines(
  column: [Int],
  expected: Int,
  decimals: Int,
  is_wide: Bool = false,
) -> List<Text> {
  shortfall = expected - column.sum()
  var lines = List<Text>()
  if shortfall == 0 { return lines }
  var options = column.map(typed => corrections(typed, decimals))
  if is_wide { options = options.map(rights => (rights + [0]).sorted()) }
  for row, typed in column {
    for right in options[row] {
      for later in row + 1..column.size {
        later_right = column[later] + shortfall - (right - typed)
        if not options[later].has(later_right) { continue }
        first = half_text(column, row, right, later, decimals) else continue
        second = half_text(column, later, later_right, row, decimals) else continue
        lines.push("  {first} and {second}")
      }
    }
  }

  lines
}

// Describes one half of a pair, unless no slip would explain it.
fn half_text(column: [Int], row: Int, right: Int, other_row: Int, decimals: Int) -> Text? {
  var names = slips_between(right, column[row], decimals)
  if right == 0 { names.append(repeat_names(column, row, [row, other_row])) }
  if names.is_empty() { return none }
  named_fix_text(row, column[row], right, decimals, names)
}

fn fix_text(row: Int, typed: Int, right: Int, decimals: Int) -> Text {
  named_fix_text(row, typed, right, decimals, slips_between(right, typed, decimals))
}

fn named_fix_text(row: Int, typed: Int, right: Int, decimals: Int, names: [Text]) -> Text {
  kinds = names.join(" or ")
  "line {row + 1}: {text_of(typed, decimals)} -> {text_of(right, decimals)} ({kinds})"
}

// Returns every way to mistype the right amount, as the slip's name and the amount that results.
pub fn mistypings(right: Int, decimals: Int) -> List<(Text, Int)> {
  digits = right.abs().zero_pad(decimals + 1)
  var typings = List<(Text, Text)>()
  for at in 0..digits.size { typings.push(("swapped pair", swapped("0{digits}", at))) }
  for count in 1..=18 {
    zeros = "0".repeat(count)
    typings.push(("shifted point", digits + zeros))
    if digits.strip_suffix(zeros) is some(rest) { typings.push(("shifted point", rest)) }
  }

  for at in 0..digits.size {
    doubled = digits[..at + 1] + digits[at..]
    typings.push(("doubled digit", doubled))
    if at >= digits.size - decimals and doubled.strip_suffix("0") is some(rest) {
      typings.push(("doubled digit", rest))
    }
  }

  var results = List<(Text, Int)>()
  for (name, typing) in typings {
    size = number_of(typing) else continue
    results.push((name, size * right.sign()))
  }

  results.push(("reversed sign", -right))
  results.filter(((_, typed)) => typed != right)
}

// Returns the names of the slips that turn the right amount into the typed one.
pub fn slips_between(right: Int, typed: Int, decimals: Int) -> List<Text> {
  names_giving(typed, mistypings(right, decimals))
}

// Returns every way to hit a wrong key or miss one, as the slip's name and the amount that results.
pub fn missed_keys(right: Int, decimals: Int) -> List<(Text, Int)> {
  digits = right.abs().zero_pad(decimals + 1)
  var typings = List<(Text, Text)>()
  for at in 0..digits.size {
    for key in 0..=9 {
      // A zero in front isn't printed, unless it's the only digit before the point.
      if at == 0 and key == 0 and digits.size > decimals + 1 { continue }
      typings.push(("wrong digit", "{digits[..at]}{key}{digits[at + 1..]}"))
    }
  }

  for at in 0..digits.size {
    without = digits[..at] + digits[at + 1..]
    typings.push(("dropped digit", without))
    if at >= digits.size - decimals { typings.push(("dropped digit", without + "0")) }
  }

  var results = List<(Text, Int)>()
  for (name, typing) in typings {
    size = number_of(typing) else continue
    results.push((name, if right < 0 { -size } else { size }))
  }

  results.filter(((_, typed)) => typed != right)
}

// Returns the names of those ways to mistype an amount that result in the typed one.
pub fn names_giving(typed: Int, ways: [(Text, Int)]) -> List<Text> {
  var names = List<Text>()
  for (name, result) in ways {
    if result == typed { names.push_unique(name) }
  }

  names
}

// Returns, in order, the amounts that one slip turns into the typed one. It guesses widely, and
// keeps the guesses that work.
pub fn corrections(typed: Int, decimals: Int) -> List<Int> {
  digits = typed.abs().zero_pad(decimals + 1)
  var guesses = List<Text>()
  for at in 0..digits.size {
    without = digits[..at] + digits[at + 1..]
    guesses.extend([swapped("0{digits}", at), without, without + "0", copy digits[..at]])
  }

  for count in 1..=16 { guesses.push(digits + "0".repeat(count)) }
  var candidates = guesses.filter_map(guess => number_of(guess)).map(size => size * typed.sign())
  candidates.push(-typed)
  candidates.sort()
  candidates.dedup()
  candidates.filter(right => not slips_between(right, typed, decimals).is_empty())
}

fn swapped(digits: Str, at: Int) -> Text {
  "{digits[..at]}{digits[at + 1..at + 2]}{digits[at..at + 1]}{digits[at + 2..]}"
}

fn number_of(digits: Str) -> Int? {
  number = try digits.to_int()
  if number < 10.pow(16) { number } else { none }
}
