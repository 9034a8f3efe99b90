// The kinds of typing slip, and sets of them. typing.stet says what each does to an amount.

// The basic kinds are always tried, and the others only in a wide search.
pub table Kind  | label: Str      | is_basic: Bool {
  swapped_pair  | "swapped pair"  | true
  shifted_point | "shifted point" | true
  doubled_digit | "doubled digit" | true
  reversed_sign | "reversed sign" | true
  wrong_digit   | "wrong digit"   | false
  dropped_digit | "dropped digit" | false
  repeat        | "repeat"        | false
}

// A set of kinds, with a bit for each.
pub type Kinds { bits: u8 = 0 }
  claim @bits < 128

pub Kinds is Equal

pub fn Kinds.empty() -> Kinds {
  claim every kind: Kind { not result.has(kind) }

  Kinds {}
}

pub fn Kinds.of(kind: Kind) -> Kinds { Kinds { bits: u8(1) << Int(kind) } }

pub fn Kinds.adding(self, added: Kind) -> Kinds {
  claim every kind: Kind { result.has(kind) == (@has(kind) or kind == added) }

  Kinds { bits: @bits | Kinds.of(added).bits }
}

pub fn Kinds.has(self, kind: Kind) -> Bool { @bits & Kinds.of(kind).bits != 0 }

pub fn Kinds.is_empty(self) -> Bool {
  claim result
    == not (@has(:swapped_pair)
      or @has(:shifted_point)
      or @has(:doubled_digit)
      or @has(:reversed_sign)
      or @has(:wrong_digit)
      or @has(:dropped_digit)
      or @has(:repeat))

  @bits == 0
}

pub fn Kinds.has_only_missed_keys(self) -> Bool {
  claim result == every kind: Kind { not @has(kind) or kind is :wrong_digit | :dropped_digit }

  @bits & ~(Kinds.of(:wrong_digit).bits | Kinds.of(:dropped_digit).bits) == 0
}

pub proof fn same_kinds(kinds: Kinds, others: Kinds) {
  require every kind: Kind { kinds.has(kind) == others.has(kind) }
  claim kinds == others
}
