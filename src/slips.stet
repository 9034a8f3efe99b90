// The kinds of typing slip, and how to undo each of them.
import ./amounts { Amount, Change }
import ./packed { DigitCount, Digits, PairPlace, max_digits }
import ./sieves { Sieve }
import ./typing

pub table Kind  | label: Str {
  swapped_pair  | "swapped pair"
  shifted_point | "shifted point"
  doubled_digit | "doubled digit"
  reversed_sign | "reversed sign"
}

// A set of kinds, with a bit for each.
pub type Kinds { bits: u8 = 0 }

pub fn Kinds.empty() -> Kinds { Kinds {} }
pub fn Kinds.of(kind: Kind) -> Kinds { Kinds { bits: u8(1) << Int(kind) } }
pub fn Kinds.union(self, other: Kinds) -> Kinds { Kinds { bits: @bits | other.bits } }
pub fn Kinds.has(self, kind: Kind) -> Bool { @bits & Kinds.of(kind).bits != 0 }
pub fn Kinds.is_empty(self) -> Bool { @bits == 0 }

// Returns the kinds of slip whose correction would change the typed amount by just this much.
pub fn kinds_for(typed: Amount, decimals: DigitCount, change: Change) -> Kinds {
  wanted = typed.value() + change
  var kinds = Kinds.empty()
  each_correction(typed, decimals, sieves.for_change(typed, change), (kind, right) => {
    if right.value() == wanted { kinds = kinds.union(Kinds.of(kind)) }
  })

  kinds
}

// Calls visit with each other amount that one slip would have turned into the typed one, for the
// slips that pass the sieve. An amount may come up more than once, as 0.90 does for 9.00.
pub inline fn each_correction(
  typed: Amount,
  decimals: DigitCount,
  sieve: Sieve,
  visit: fn(Kind, Amount),
) {
  digits = typed.digits
  if digits == 0 { return }

  each_swap(digits, sieve, right => visit(:swapped_pair, Amount { ..typed, digits: right }))
  each_shift(digits, sieve, right => visit(:shifted_point, Amount { ..typed, digits: right }))
  each_double(digits, decimals, sieve, right => {
    visit(:doubled_digit, Amount { ..typed, digits: right })
  })

  if sieve.sign {
    visit(:reversed_sign, Amount { ..typed, is_negative: not typed.is_negative })
  }
}

inline fn each_swap(digits: Digits, sieve: Sieve, visit: fn(Digits)) {
  if not sieve.swaps { return }

  // The first digit can swap with a zero in front of it, since 50.25 typed as 05.25 reads as 5.25.
  for place in 0..min(packed.width(digits), max_digits - 1) {
    swapped = packed.swap_pair(digits, place)
    if swapped != digits { visit(swapped) }
  }
}

inline fn each_shift(digits: Digits, sieve: Sieve, visit: fn(Digits)) {
  if not (sieve.odd_shifts or sieve.even_shifts) { return }

  for count in 1..max_digits {
    larger = packed.shift_left(digits, count) else break
    if sieve.allows_shift(count) { visit(larger) }
  }

  for count in 1..max_digits {
    smaller = packed.shift_right(digits, count) else break
    if sieve.allows_shift(count) { visit(smaller) }
  }
}

inline fn each_double(digits: Digits, decimals: DigitCount, sieve: Sieve, visit: fn(Digits)) {
  // The extra digit pushed those before it to the left: 12.50 became 122.50, or 125.50 on an
  // adding machine, which places the point itself.
  for place in 0..packed.width(digits) - 1 {
    if may_be_doubled(digits, place, sieve) {
      visit(packed.remove_closing_from_left(digits, place))
    }
  }

  // After a point that was typed, it pushed the rest to the right instead: 12.5 became 12.55.
  for place in 0..decimals - 1 {
    if not may_be_doubled(digits, place, sieve) { continue }
    shorter = packed.remove_closing_from_right(digits, place)
    if shorter != digits { visit(shorter) }
  }
}

fn may_be_doubled(digits: Digits, place: PairPlace, sieve: Sieve) -> Bool {
  digit = packed.digit(digits, place)
  digit == packed.digit(digits, place + 1) and sieve.allows_doubled(digit)
}
