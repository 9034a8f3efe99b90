// Rules out slips by remainders modulo 9 and 11, before any digits are moved.
//
// Modulo 9, a number equals the sum of its digits. A swap or a shift keeps that sum, and undoing a
// doubled digit takes that digit from it. Modulo 11, each place to the left flips a digit's sign.
// So a shift by an even count keeps the remainder, an odd one negates it, and a swap of two unequal
// neighbors always changes it. A reversed sign negates both remainders.
part proofs/sieves

import ./amounts { Amount, Change }
import ./packed { Digit, Digits, PairPlace, Place }

// The slips that are still worth trying on an amount.
pub data Sieve {
  swaps: Bool,
  odd_shifts: Bool,
  even_shifts: Bool,
  doubled_digits: u16,  // This has a bit for each of the digits from 0 to 9.
  sign: Bool,
}

pub const everything = Sieve {
  swaps: true,
  odd_shifts: true,
  even_shifts: true,
  doubled_digits: 0b11_1111_1111,
  sign: true,
}

// Returns the slips whose correction might change the typed amount by this much.
pub inline fn for_change(typed: Amount, change: Change) -> Sieve {
  keeps_nines = change % 9 == 0
  keeps_elevens = change % 11 == 0
  right_plus_typed = 2 * typed.value() + change
  negates_elevens = right_plus_typed % 11 == 0
  lost_digit = (if typed.is_negative { change } else { -change }).floor_mod(9)
  Sieve {
    swaps: keeps_nines and not keeps_elevens,
    odd_shifts: keeps_nines and negates_elevens,
    even_shifts: keeps_nines and keeps_elevens,
    doubled_digits: if keeps_nines { 0b10_0000_0001 } else { u16(1) << lost_digit },
    sign: negates_elevens and right_plus_typed % 9 == 0,
  }
}

// Whether this is the sieve for a correction of the typed amount to the right one.
pub spec fn is_for(sieve: Sieve, typed: Amount, right: Int) -> Bool {
  opaque
  change = right - typed.value()
  change.abs() <= 6 * packed.max_value and sieve == for_change(typed, change)
}

pub fn Sieve.allows_shift(self, count: Int) -> Bool {
  if count % 2 == 0 { @even_shifts } else { @odd_shifts }
}

pub fn Sieve.allows_doubled(self, digit: Digit) -> Bool { (@doubled_digits >> digit) & 1 == 1 }
