// What fits at some number of decimal places also fits at those that its column is read with.
part of columns

proof fn readable_fits(source: Source, most: Int, decimals: Int) {
  require source.needs(decimals), most >= min_decimals
  require notation.is_readable(source.lines, source.total, most)
  claim not source.outgrows(decimals)

  fewer_places_fit(source.total, most, decimals)
  prove every text in source.lines { not is_too_long(text, decimals) } by {
    if is_blank(text) {
      notation.blank_is_zero(text)
    } else {
      fewer_places_fit(text, most, decimals)
    }
  }
}

proof fn fewer_places_fit(text: [u8], most: Int, decimals: Int) {
  require notation.fits(text, most), decimals <= most
  claim not is_too_long(text, decimals)

  pow10_grows(decimals - decimals_of(text), most - decimals_of(text))
}
