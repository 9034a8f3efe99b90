// Undoes the basic slips in one amount, by moving its packed digits about.
part proofs/slips, proofs/coverage

import ./amounts { Amount, Change, Value }
import ./kinds { Kind, Kinds }
import ./packed { DigitCount, Digits, PairPlace, Place, max_digits }
import ./sieves { Sieve }
import ./typing { is_short_slip, is_slip }

// An amount that one slip of this kind would have turned into the typed one.
pub data Candidate { kind: Kind, right: Amount }

pub spec fn lists(found: [Candidate], kind: Kind, right: Int) -> Bool {
  any each in found { each.kind == kind and each.right.value() == right }
}

// What to look for. If `wanted` has a value, only corrections to that value are kept.
type Query { typed: Amount, decimals: DigitCount, wanted: Int?, sieve: Sieve }
  claim match @wanted {
    some(wanted) => sieves.is_for(@sieve, @typed, wanted)
    none => @sieve == sieves.everything
  }

// Returns the basic kinds of slip that would turn the right amount, however long, into the typed
// one. To include the kinds of a wide search, call search.tried_slip_kinds.
pub fn basic_slip_kinds(right: i128, typed: Amount, decimals: DigitCount) -> Kinds {
  require right > i128.min_value()
  claim every kind: Kind {
    result.has(kind) == (kind.is_basic and is_slip(kind, right, typed.value(), decimals))
  }

  if Value.of(right) is some(short) {
    return short_slip_kinds(typed, decimals, short - typed.value())
  }

  // It's too long to pack, so the slip shortened it. Only a shifted point can do that, or a swap
  // that put a zero in front of the sixteen digits that are left.
  from = right.abs()
  to = packed.value(typed.digits)
  proof typing.shortening_slips(from, typed.digits)
  var kinds = Kinds.empty()
  if (right < 0) != typed.is_negative { return kinds }
  if from == packed.swap_past_end(typed.digits) { kinds = kinds.adding(:swapped_pair) }
  if has_zeros_added(from, to) { kinds = kinds.adding(:shifted_point) }
  kinds
}

// Whether the longer number is the shorter one with some zeros after it.
fn has_zeros_added(longer: i128, shorter: Int) -> Bool {
  proved require longer > shorter >= 0
  claim result == any count: Int { count >= 1 and typing.is_shift(shorter, longer, count) }

  var rest = longer
  spec var dropped = 0
  while rest > shorter and rest % 10 == 0 {
    // The prover finds this by itself, but it says what `dropped` is for.
    invariant dropped >= 0 and longer == rest * pow10(dropped)

    rest /= 10
    spec dropped += 1
  }

  proof typing.zeros_are_counted(longer, shorter, rest, dropped)
  rest == shorter
}

// Returns the kinds of short slip whose correction would change the typed amount by just this much.
// A short slip is a basic one whose correction can be packed, as each slip of a pair has to be.
pub fn short_slip_kinds(typed: Amount, decimals: DigitCount, change: Change) -> Kinds {
  claim every kind: Kind {
    result.has(kind) == is_short_slip(kind, typed.value() + change, typed.value(), decimals)
  }

  sieve = sieves.for_change(typed, change)
  found = find(Query { typed, decimals, wanted: typed.value() + change, sieve })
  var kinds = Kinds.empty()
  for at, candidate in found {
    invariant every kind: Kind {
      kinds.has(kind) == any i in 0..at { found[i].kind == kind }
    }

    kinds = kinds.adding(candidate.kind)
  }

  kinds
}

// Returns each other amount that one short slip would have turned into the typed one. An amount may
// come up more than once, as 0.90 does for 9.00.
pub fn candidates(typed: Amount, decimals: DigitCount) -> List<Candidate> {
  claim every found in result {
    is_short_slip(found.kind, found.right.value(), typed.value(), decimals)
  }

  claim every kind: Kind {
    every right: Int {
      if is_short_slip(kind, right, typed.value(), decimals) { lists(result, kind, right) }
    }
  }

  find(Query { typed, decimals, wanted: none, sieve: sieves.everything })
}

inline fn find(query: Query) -> List<Candidate> {
  claim all_fit(result, query)
  claim every kind: Kind { misses_none(result, query, kind) }

  typed = query.typed
  var found = List<Candidate>()
  proof if typed.digits == 0 { nothing_is_missed(found, query) }
  if typed.digits == 0 { return found }
  if query.wanted is none { found.reserve(2 * max_digits) }

  add_swaps(edit found, query)
  add_shifts(edit found, query)
  add_doubles(edit found, query)
  if query.sieve.sign {
    proof reversal_is_slip(query)
    add(edit found, query, :reversed_sign, Amount { ..typed, is_negative: not typed.is_negative })
  }

  // All that the sieve allows has been tried, and it allows every real slip.
  proof nothing_is_missed(found, query)
  found
}

inline fn add_swaps(edit found: List<Candidate>, query: Query) {
  proved require query.typed.digits != 0
  claim extends(found, old found, query)
  claim tried_swaps(found, query, max_digits - 1)

  if not query.sieve.swaps { return }

  // The first digit can swap with a zero in front of it, since 50.25 typed as 05.25 reads as 5.25.
  digits = query.typed.digits
  for place in 0..min(packed.width(digits), max_digits - 1) {
    proof swap_is_slip(query, place)
    swapped = packed.swap_pair(digits, place)
    if swapped != digits {
      add(edit found, query, :swapped_pair, query.with_digits(swapped))
    }
  }

  prove every place in packed.width(digits)..max_digits - 1 {
    packed.swap_pair(digits, place) == digits
  }
}

inline fn add_shifts(edit found: List<Candidate>, query: Query) {
  proved require query.typed.digits != 0
  claim extends(found, old found, query)
  claim tried_left_shifts(found, query, max_digits) and tried_right_shifts(found, query, max_digits)

  sieve = query.sieve
  if not (sieve.odd_shifts or sieve.even_shifts) { return }

  for count in 1..max_digits {
    invariant extends(found, old found, query)

    larger = packed.shift_left(query.typed.digits, count) else break
    if not sieve.allows_shift(count) { continue }
    proof shift_is_slip(query, count, larger)
    add(edit found, query, :shifted_point, query.with_digits(larger))
  }

  for count in 1..max_digits {
    invariant tried_left_shifts(found, query, max_digits)
      and tried_right_shifts(found, query, count)

    smaller = packed.shift_right(query.typed.digits, count) else break
    if not sieve.allows_shift(count) { continue }
    proof shift_is_slip(query, count, smaller)
    add(edit found, query, :shifted_point, query.with_digits(smaller))
  }
}

inline fn add_doubles(edit found: List<Candidate>, query: Query) {
  proved require query.typed.digits != 0
  claim extends(found, old found, query)
  claim tried_removals_from_left(found, query, max_digits - 1)
  claim tried_removals_from_right(found, query, query.decimals - 1)

  digits = query.typed.digits

  // The extra digit pushed those before it to the left: 12.50 became 122.50, or 125.50 on an
  // adding machine, which places the point itself.
  for place in 0..packed.width(digits) - 1 {
    invariant tried_removals_from_left(found, query, place)

    if not may_be_doubled(digits, place, query.sieve) { continue }
    proof removal_from_left_is_slip(query, place)
    shorter = packed.remove_closing_from_left(digits, place)
    add(edit found, query, :doubled_digit, query.with_digits(shorter))
  }

  prove every place in max(packed.width(digits) - 1, 0)..max_digits - 1 {
    packed.digit(digits, place) != packed.digit(digits, place + 1)
      or packed.remove_closing_from_left(digits, place) == digits
  } by {
    packed.zeros_stay(digits, place)
  }

  // After a point that was typed, it pushed the rest to the right instead: 12.5 became 12.55.
  for place in 0..query.decimals - 1 {
    invariant tried_removals_from_left(found, query, max_digits - 1)
    invariant tried_removals_from_right(found, query, place)

    if not may_be_doubled(digits, place, query.sieve) { continue }
    proof removal_from_right_is_slip(query, place)
    shorter = packed.remove_closing_from_right(digits, place)
    if shorter != digits {
      add(edit found, query, :doubled_digit, query.with_digits(shorter))
    }
  }
}

inline fn add(edit found: List<Candidate>, query: Query, kind: Kind, right: Amount) {
  proved require query.is_undone_by(kind, right)
  claim extends(found, old found, query)
  claim has_tried(found, query, kind, right)

  if query.wanted is none or query.wanted == right.value() { found.push(Candidate { kind, right }) }
}

fn Query.with_digits(self, digits: Digits) -> Amount { Amount { ..@typed, digits } }

fn may_be_doubled(digits: Digits, place: PairPlace, sieve: Sieve) -> Bool {
  digit = packed.digit(digits, place)
  digit == packed.digit(digits, place + 1) and sieve.allows_doubled(digit)
}
