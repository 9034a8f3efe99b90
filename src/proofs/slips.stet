// Proves that each correction that the search finds undoes a real slip.
part of slips

spec fn Query.is_undone_by(self, kind: Kind, right: Amount) -> Bool {
  is_short_slip(kind, right.value(), @typed.value(), @decimals)
}

spec fn Query.wants(self, right: Int) -> Bool { not (@wanted is some(wanted) and wanted != right) }

spec fn all_fit(found: [Candidate], query: Query) -> Bool {
  every each in found {
    query.is_undone_by(each.kind, each.right) and query.wants(each.right.value())
  }
}

// Nothing was lost, and all that was added fits.
spec fn extends(found: [Candidate], earlier: [Candidate], query: Query) -> Bool {
  (every each in earlier { found.has(each) })
    and (not all_fit(earlier, query) or all_fit(found, query))
}

proof fn reversal_is_slip(query: Query) {
  spec typed = query.typed

  require typed.digits != 0

  claim query.is_undone_by(:reversed_sign, Amount { ..typed, is_negative: not typed.is_negative })
}

proof fn swap_is_slip(query: Query, place: PairPlace) {
  spec digits = query.typed.digits
  spec right = packed.swap_pair(digits, place)
  claim if right != digits { query.is_undone_by(:swapped_pair, query.with_digits(right)) }

  typing.swap_undoes(digits, place, packed.spelled(right))
  keeps_sign(query, right)
}

proof fn shift_is_slip(query: Query, count: Place, right: Digits) {
  spec digits = query.typed.digits

  require digits != 0, count > 0
  require packed.shift_left(digits, count) == right or packed.shift_right(digits, count) == right

  claim query.is_undone_by(:shifted_point, query.with_digits(right))

  typing.left_shift_undoes(digits, count, packed.spelled(right))
  typing.right_shift_undoes(digits, count, packed.spelled(right))
  prove right != 0 and right != digits by bits
  keeps_sign(query, right)
}

proof fn removal_from_left_is_slip(query: Query, place: PairPlace) {
  spec digits = query.typed.digits
  spec right = packed.remove_closing_from_left(digits, place)

  require place < packed.width(digits) - 1
  require packed.digit(digits, place) == packed.digit(digits, place + 1)

  claim query.is_undone_by(:doubled_digit, query.with_digits(right))

  typing.removal_from_left_undoes(digits, place, packed.spelled(right))
  keeps_sign(query, right)
}

proof fn removal_from_right_is_slip(query: Query, place: PairPlace) {
  spec digits = query.typed.digits
  spec right = packed.remove_closing_from_right(digits, place)

  require place < query.decimals - 1
  require packed.digit(digits, place) == packed.digit(digits, place + 1)

  claim if right != digits { query.is_undone_by(:doubled_digit, query.with_digits(right)) }

  typing.removal_from_right_undoes(digits, place, packed.spelled(right))
  prove (right == 0) == (digits == 0) by bits
  keeps_sign(query, right)
}

proof fn keeps_sign(query: Query, digits: Digits) {
  spec typed = query.typed.value()
  spec right = query.with_digits(digits).value()
  claim typed.abs() == packed.spelled(query.typed.digits) and right.abs() == packed.spelled(digits)
  claim (right == typed) == (digits == query.typed.digits)
  claim if digits != 0 and query.typed.digits != 0 { (right < 0) == (typed < 0) }

  packed.spelling_is_unique(digits, query.typed.digits)
  packed.spelling_is_unique(digits, 0)
  packed.spelling_is_unique(query.typed.digits, 0)
}
