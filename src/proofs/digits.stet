// Why the digits that `Unit.figure` writes read back as the length that it was given.
part of length

spec fn signed(text: [u8], length: Int) -> [u8] {
  if length < 0 { "-" + text } else { text }
}

proof fn digits_read_back(unit: Unit, length: i128, places: Places) {
  require unit.states_exactly(length, places)

  spec size = if length < 0 { -length } else { length }
  spec whole = signed_decimal(size / unit.step(0))
  spec decimals = zero_padded(size % unit.step(0) / unit.step(places), places)
  claim if places == 0 { reads_as(signed(whole, length), length, unit, places) }
  claim if places > 0 {
    reads_as(signed(whole + "." + decimals, length), length, unit, places)
  }

  splits_at_the_point(unit, size, places)
  prints_as_digits(size / unit.step(0), 0)
  if places > 0 {
    prints_as_digits(size % unit.step(0) / unit.step(places), places)
    fits_in_places(size % unit.step(0) / unit.step(places), places)
    joins_at_the_point(whole, decimals, size, unit, places)
  }
}

proof fn splits_at_the_point(unit: Unit, size: Int, places: Places) {
  require size >= 0, size % unit.step(places) == 0

  spec whole = size / unit.step(0)
  spec decimals = size % unit.step(0) / unit.step(places)
  claim whole >= 0 and 0 <= decimals < 10.power(places) <= 10.power(18) by { cases places }
  claim (whole * 10.power(places) + decimals) * ticks_in(unit) == size * 10.power(places) by {
    cases places
  }
}

proof fn prints_as_digits(n: Int, width: Places) {
  require n >= 0
  claim is_digits(signed_decimal(n)) and value_of_digits(signed_decimal(n), 10) == n
  claim is_digits(zero_padded(n, width)) and value_of_digits(zero_padded(n, width), 10) == n
}

proof fn fits_in_places(n: Int, places: Int) {
  require 0 <= n < 10.power(places), places > 0
  claim signed_decimal(n).size <= places

  if n >= 10 { fits_in_places(n / 10, places - 1) }
}

proof fn joins_at_the_point(whole: [u8], decimals: [u8], size: Int, unit: Unit, places: Places) {
  require is_digits(whole), is_digits(decimals), decimals.size == places
  require (value_of_digits(whole, 10) * 10.power(places) + value_of_digits(decimals, 10))
      * ticks_in(unit)
    == size * 10.power(places)
  claim reads_unsigned_as(whole + "." + decimals, size, unit, places)
}

proof fn joins_a_range(first: [u8], last: [u8], low: Int, high: Int, unit: Unit, places: Places) {
  require reads_as(first, low, unit, places), reads_as(last, high, unit, places)
  claim reads_as_range(first + " to " + last, low, high, unit, places)
}
