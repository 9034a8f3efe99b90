test "each set of kinds is named in full, and in order" {
  var kinds = Kinds.empty(), wanted = List<Text>()
  for (kind, name) in [
    (Kind.swapped_pair, "swapped pair"),
    (:shifted_point, "shifted point"),
    (:doubled_digit, "doubled digit"),
    (:reversed_sign, "reversed sign"),
    (:wrong_digit, "wrong digit"),
    (:dropped_digit, "dropped digit"),
    (:repeat, "repeat"),
  ] {
    if each(false, true) { continue }
    kinds = kinds.adding(kind)
    wanted.push(name)
  }

  expect names(kinds) == wanted.join(" or ")
}
