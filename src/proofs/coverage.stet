// Proves that the search finds every slip, despite the sieve and the loops that stop early.
part of slips

spec fn Query.seeks(self, kind: Kind, right: Int) -> Bool {
  is_short_slip(kind, right, @typed.value(), @decimals) and @wants(right)
}

spec fn misses_none(found: [Candidate], query: Query, kind: Kind) -> Bool {
  every right: Int {
    if query.seeks(kind, right) { lists(found, kind, right) }
  }
}

spec fn has_tried(found: [Candidate], query: Query, kind: Kind, right: Amount) -> Bool {
  not query.wants(right.value()) or found.has(Candidate { kind, right })
}

// Each of these says that a loop of the search has tried all that the sieve allows, up to `end`.
spec fn tried_swaps(found: [Candidate], query: Query, end: Int) -> Bool {
  every place in 0..min(end, max_digits - 1) {
    right = packed.swap_pair(query.typed.digits, place)
    if query.sieve.swaps and right != query.typed.digits {
      has_tried(found, query, :swapped_pair, query.with_digits(right))
    }
  }
}

spec fn tried_left_shifts(found: [Candidate], query: Query, end: Int) -> Bool {
  every count in 1..min(end, max_digits) {
    if query.sieve.allows_shift(count)
        and packed.shift_left(query.typed.digits, count) is some(right) {
      has_tried(found, query, :shifted_point, query.with_digits(right))
    }
  }
}

spec fn tried_right_shifts(found: [Candidate], query: Query, end: Int) -> Bool {
  every count in 1..min(end, max_digits) {
    if query.sieve.allows_shift(count)
        and packed.shift_right(query.typed.digits, count) is some(right) {
      has_tried(found, query, :shifted_point, query.with_digits(right))
    }
  }
}

spec fn tried_removals_from_left(found: [Candidate], query: Query, end: Int) -> Bool {
  every place in 0..min(end, max_digits - 1) {
    right = packed.remove_closing_from_left(query.typed.digits, place)
    if may_be_doubled(query.typed.digits, place, query.sieve) and right != query.typed.digits {
      has_tried(found, query, :doubled_digit, query.with_digits(right))
    }
  }
}

spec fn tried_removals_from_right(found: [Candidate], query: Query, end: Int) -> Bool {
  every place in 0..min(end, max_digits - 1) {
    right = packed.remove_closing_from_right(query.typed.digits, place)
    if may_be_doubled(query.typed.digits, place, query.sieve) and right != query.typed.digits {
      has_tried(found, query, :doubled_digit, query.with_digits(right))
    }
  }
}

spec fn tried_all(found: [Candidate], query: Query) -> Bool {
  reversed = Amount { ..query.typed, is_negative: not query.typed.is_negative }
  tried_swaps(found, query, max_digits - 1)
    and tried_left_shifts(found, query, max_digits)
    and tried_right_shifts(found, query, max_digits)
    and tried_removals_from_left(found, query, max_digits - 1)
    and tried_removals_from_right(found, query, query.decimals - 1)
    and (not query.sieve.sign or has_tried(found, query, :reversed_sign, reversed))
}

proof fn nothing_is_missed(found: [Candidate], query: Query) {
  require query.typed.digits == 0 or tried_all(found, query)
  claim every kind: Kind { misses_none(found, query, kind) } by {
    kind_is_found(found, query, kind)
  }
}

proof fn kind_is_found(found: [Candidate], query: Query, kind: Kind) {
  require query.typed.digits == 0 or tried_all(found, query)
  claim every right: Int {
    if query.seeks(kind, right) { lists(found, kind, right) }
  } by {
    slip_is_found(found, query, kind, right)
  }
}

proof fn slip_is_found(found: [Candidate], query: Query, kind: Kind, right: Int) {
  require query.typed.digits == 0 or tried_all(found, query), query.seeks(kind, right)
  claim lists(found, kind, right)

  if query.typed.digits == 0 { zero_has_no_slip(query, kind, right) }
  if kind is :swapped_pair { swap_is_found(found, query, right) }
  if kind is :shifted_point { shift_is_found(found, query, right) }
  if kind is :doubled_digit { double_is_found(found, query, right) }
  if kind is :reversed_sign { reversal_is_found(found, query, right) }
}

proof fn reversal_is_found(found: [Candidate], query: Query, right: Int) {
  spec reversed = Amount { ..query.typed, is_negative: not query.typed.is_negative }

  require not query.sieve.sign or has_tried(found, query, :reversed_sign, reversed)
  require query.seeks(:reversed_sign, right)

  claim lists(found, :reversed_sign, right)

  // The remainders always allow a real reversal.
  sieves.signs_pass(query.typed)
}

proof fn zero_has_no_slip(query: Query, kind: Kind, right: Int) {
  require query.typed.digits == 0
  claim not query.seeks(kind, right)

  size = right.abs()
  if 0 < size <= packed.max_value {
    typing.short_slip_is_within(size, 0)
    typing.nothing_moves_to_zero(size)
  }
}

proof fn swap_is_found(found: [Candidate], query: Query, right: Int) {
  spec digits = query.typed.digits
  spec is_found = lists(found, :swapped_pair, right)

  require tried_swaps(found, query, max_digits - 1), query.seeks(:swapped_pair, right)

  claim is_found

  typing.short_slip_is_within(right.abs(), packed.spelled(digits))
  prove every place in 0..max_digits - 1 {
    if typing.is_swap(right.abs(), packed.spelled(digits), place) { is_found }
  } by {
    moved = packed.swap_pair(digits, place)
    typing.swap_undoes(digits, place, right.abs())
    is_right(query, :swapped_pair, right, moved)
    prove packed.digit(digits, place) != packed.digit(digits, place + 1) by bits
    sieves.swaps_pass(query.typed, place)
  }
}

proof fn shift_is_found(found: [Candidate], query: Query, right: Int) {
  spec digits = query.typed.digits
  spec is_found = lists(found, :shifted_point, right)

  require tried_left_shifts(found, query, max_digits), tried_right_shifts(found, query, max_digits)
  require query.seeks(:shifted_point, right)

  claim is_found

  typing.short_slip_is_within(right.abs(), packed.spelled(digits))
  prove every count in 1..max_digits {
    if typing.is_shift(packed.spelled(digits), right.abs(), count) { is_found }
  } by {
    typing.left_shift_undoes(digits, count, right.abs())
    if packed.shift_left(digits, count) is some(moved) {
      is_right(query, :shifted_point, right, moved)
      sieves.left_shifts_pass(query.typed, count, moved)
    }
  }

  prove every count in 1..max_digits {
    if typing.is_shift(right.abs(), packed.spelled(digits), count) { is_found }
  } by {
    typing.right_shift_undoes(digits, count, right.abs())
    if packed.shift_right(digits, count) is some(moved) {
      is_right(query, :shifted_point, right, moved)
      sieves.right_shifts_pass(query.typed, count, moved)
    }
  }
}

proof fn double_is_found(found: [Candidate], query: Query, right: Int) {
  spec digits = query.typed.digits
  spec is_found = lists(found, :doubled_digit, right)

  require tried_removals_from_left(found, query, max_digits - 1)
  require tried_removals_from_right(found, query, query.decimals - 1)
  require query.seeks(:doubled_digit, right)

  claim is_found

  typing.short_slip_is_within(right.abs(), packed.spelled(digits))
  prove every place in 0..max_digits - 1 {
    if typing.is_double_leftward(right.abs(), packed.spelled(digits), place) { is_found }
  } by {
    moved = packed.remove_closing_from_left(digits, place)
    typing.removal_from_left_undoes(digits, place, right.abs())
    is_right(query, :doubled_digit, right, moved)
    sieves.doubles_pass(query.typed, place, moved)
  }

  prove every place in 1..query.decimals {
    if typing.is_double_rightward(right.abs(), packed.spelled(digits), place) { is_found }
  } by {
    moved = packed.remove_closing_from_right(digits, place - 1)
    typing.removal_from_right_undoes(digits, place - 1, right.abs())
    is_right(query, :doubled_digit, right, moved)
    sieves.doubles_pass(query.typed, place - 1, moved)
  }
}

// Digits that spell the right amount's size, with the typed amount's sign, are the right amount. So
// the query's sieve is the one for them.
proof fn is_right(query: Query, kind: Kind, right: Int, digits: Digits) {
  require kind is not :reversed_sign,
    query.seeks(kind, right),
    right.abs() == packed.spelled(digits)
  claim query.with_digits(digits).value() == right and digits != query.typed.digits
  claim query.sieve == sieves.everything or query.sieve == sieves.sieve_for(query.typed, digits)

  if query.typed.digits == 0 { zero_has_no_slip(query, kind, right) }
  keeps_sign(query, digits)
}
