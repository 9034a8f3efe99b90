// Proves that pruning loses nothing: the sieve for a correction's change lets that correction pass.
part of sieves

pub proof fn swaps_pass(typed: Amount, place: PairPlace) {
  require packed.digit(typed.digits, place) != packed.digit(typed.digits, place + 1)
  claim sieve_for(typed, packed.swap_pair(typed.digits, place)).swaps

  right = packed.swap_pair(typed.digits, place)
  gap = packed.digit(typed.digits, place) - packed.digit(typed.digits, place + 1)
  prove digit_sum(right) == digit_sum(typed.digits)
  prove (alternating_sum(right) - alternating_sum(typed.digits)).abs() == 2 * gap.abs()

  sieve_follows_sums(typed, right)
}

pub proof fn left_shifts_pass(typed: Amount, count: Place, right: Digits) {
  require packed.shift_left(typed.digits, count) == right
  claim sieve_for(typed, right).allows_shift(count)

  sums_after_shift(typed.digits, count, right)
  sieve_follows_sums(typed, right)
}

pub proof fn right_shifts_pass(typed: Amount, count: Place, right: Digits) {
  require packed.shift_right(typed.digits, count) == right
  claim sieve_for(typed, right).allows_shift(count)

  sums_after_shift(right, count, typed.digits)
  sieve_follows_sums(typed, right)
}

pub proof fn doubles_pass(typed: Amount, place: Place, right: Digits) {
  require right == packed.remove_closing_from_left(typed.digits, place)
    or right == packed.remove_closing_from_right(typed.digits, place)
  claim sieve_for(typed, right).allows_doubled(packed.digit(typed.digits, place))

  prove digit_sum(right) == digit_sum(typed.digits) - packed.digit(typed.digits, place)

  sieve_follows_sums(typed, right)
}

pub proof fn signs_pass(typed: Amount) {
  claim for_change(
    typed,
    Amount { ..typed, is_negative: not typed.is_negative }.value() - typed.value(),
  ).sign
}

pub spec fn sieve_for(typed: Amount, right: Digits) -> Sieve {
  for_change(typed, Amount { ..typed, digits: right }.value() - typed.value())
}

spec fn digit_sum(digits: Digits) -> Int { every_other(digits, 0) + every_other(digits, 1) }
spec fn alternating_sum(digits: Digits) -> Int { every_other(digits, 0) - every_other(digits, 1) }

spec fn every_other(digits: Digits, from: Int) -> Int {
  require 0 <= from <= 1

  packed.digit(digits, from)
    + packed.digit(digits, from + 2)
    + packed.digit(digits, from + 4)
    + packed.digit(digits, from + 6)
    + packed.digit(digits, from + 8)
    + packed.digit(digits, from + 10)
    + packed.digit(digits, from + 12)
    + packed.digit(digits, from + 14)
}

// Casting out nines and elevens.
proof fn remainders(digits: Digits) {
  claim (packed.value(digits) - digit_sum(digits)) % 9 == 0
  claim (packed.value(digits) - alternating_sum(digits)) % 11 == 0
}

proof fn sums_after_shift(digits: Digits, count: Place, shifted: Digits) {
  require packed.shift_left(digits, count) == shifted
  claim digit_sum(shifted) == digit_sum(digits)
  claim alternating_sum(shifted)
    == if count % 2 == 0 { alternating_sum(digits) } else { -alternating_sum(digits) }
}

proof fn sieve_follows_sums(typed: Amount, right: Digits) {
  spec sieve = sieve_for(typed, right)
  spec lost = digit_sum(typed.digits) - digit_sum(right)
  spec before = alternating_sum(typed.digits)
  spec after = alternating_sum(right)
  claim if lost == 0 and (after - before) % 11 != 0 { sieve.swaps }
  claim if lost == 0 and after == before { sieve.even_shifts }
  claim if lost == 0 and after == -before { sieve.odd_shifts }
  claim if 0 <= lost <= 9 { sieve.allows_doubled(lost) }

  remainders(typed.digits)
  remainders(right)
  fall = packed.value(typed.digits) - packed.value(right)
  prove if 0 <= lost <= 9 { sieve.allows_doubled(lost) } by { names_lost_digit(typed, fall, lost) }
}

proof fn names_lost_digit(typed: Amount, fall: Change, lost: Digit) {
  require (fall - lost) % 9 == 0
  claim for_change(typed, if typed.is_negative { fall } else { -fall }).allows_doubled(lost)
}
