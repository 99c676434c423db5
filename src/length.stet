// Exact lengths, and how they're written in decimal inches or millimeters.
//
// Every length is a whole number of ticks of 10^-19 mm. An inch is exactly 25.4 mm, so a figure of
// up to 18 places in either unit is a whole number of ticks, and changing units never rounds.
part proofs/digits

pub const max_places = 18

// About 25,000 km. This leaves room in an i128 to take a percentage of any length.
pub const max_length: i128 = 254_000_000_000_000_000_000_000_000_000

pub type Length = i128 where 0 <= it <= max_length
pub type Places = Int where 0 <= it <= max_places

pub table Unit | symbol: Str | plural: Str   | finest_step: Int {
  inch         | "in"        | "inches"      | 254
  millimeter   | "mm"        | "millimeters" | 10
}

pub table Unit.other(self) -> Unit {
  :inch       => :millimeter
  :millimeter => :inch
}

// The length of one whole unit. Claims measure by this, and not by the table that the code uses.
pub spec fn ticks_in(unit: Unit) -> Int {
  millimeter = 10.power(19)
  match unit {
    :inch => millimeter * 254 / 10
    :millimeter => millimeter
  }
}

// The length of a 1 in the 12th decimal place, which is the finest that a drawing can state.
pub spec fn twelfth_place(unit: Unit) -> Int {
  match unit {
    :inch => 254_000_000
    :millimeter => 10_000_000
  }
}

claim every unit: Unit { twelfth_place(unit) * 10.power(12) == ticks_in(unit) }

// Whether moving the decimal point this many places leaves a whole number of units.
pub spec fn is_exact(length: Int, unit: Unit, places: Places) -> Bool {
  opaque
  length * 10.power(places) % ticks_in(unit) == 0
}

// The length of a 1 in the last place of a figure that has this many places.
pub fn Unit.step(self, places: Places) -> Length {
  claim 0 < result <= 254_000_000_000_000_000_000
  claim result * 10.power(places) == ticks_in(self)
  claim every length: Length { is_exact(length, self, places) == (length % result == 0) }

  i128(@finest_step) * 10.pow(max_places - places)
}

// Whether a figure with this many places can state the length with no rounding.
pub fn Unit.states_exactly(self, length: i128, places: Places) -> Bool {
  claim result == is_exact(length, self, places)

  length % @step(places) == 0
}

pub fn Unit.round_down(self, length: Length, places: Places) -> Length {
  claim is_exact(result, self, places) and result <= length < result + @step(places)

  length / @step(places) * @step(places)
}

pub fn Unit.round_up(self, length: Length, places: Places) -> Length {
  claim is_exact(result, self, places) and result - @step(places) < length <= result

  step = @step(places)
  (length + step - 1) / step * step
}

// A tie goes up.
pub fn Unit.round_nearest(self, length: Length, places: Places) -> Length {
  claim is_exact(result, self, places) and -@step(places) < 2 * (result - length) <= @step(places)

  below = @round_down(length, places)
  if 2 * (length - below) < @step(places) { below } else { @round_up(length, places) }
}

spec fn is_digits(text: [u8]) -> Bool {
  text.size > 0 and every c in text { '0' <= c <= '9' }
}

// Whether someone who reads `text` as a decimal in `unit` gets this length, and sees this many
// places.
pub spec fn reads_as(text: [u8], length: Int, unit: Unit, places: Places) -> Bool {
  opaque
  if length < 0 {
    text.size > 0 and text[0] == '-' and reads_unsigned_as(text[1..], -length, unit, places)
  } else {
    reads_unsigned_as(text, length, unit, places)
  }
}

spec fn reads_unsigned_as(text: [u8], length: Int, unit: Unit, places: Places) -> Bool {
  if places == 0 {
    return is_digits(text) and value_of_digits(text, 10) * ticks_in(unit) == length
  }

  point = text.size - places - 1
  if point < 0 or text[point] != '.' { return false }
  whole = text[..point]
  decimals = text[point + 1..]
  scale = 10.power(places)
  is_digits(whole)
    and is_digits(decimals)
    and (value_of_digits(whole, 10) * scale + value_of_digits(decimals, 10)) * ticks_in(unit)
      == length * scale
}

// Writes a length, or a negative difference of two, with exactly this many places.
pub fn Unit.figure(self, length: i128, places: Places) -> Text {
  require @states_exactly(length, places)
  claim reads_as(result, length, self, places)

  proof digits_read_back(self, length, places)
  sign = if length < 0 { "-" } else { "" }
  whole = length.abs() / @step(0)
  if places == 0 { return "{sign}{whole}" }
  decimals = Int(length.abs() % @step(0) / @step(places))
  "{sign}{whole}.{decimals.zero_pad(places)}"
}

// The fewest places that state a length which came from figures in this unit.
fn Unit.places_for(self, length: i128) -> Places {
  for places in 0..=max_places {
    if @states_exactly(length, places) { return places }
  }

  panic("the length came from figures in this unit")
}

pub fn Unit.shortest(self, length: i128) -> Text {
  claim any places: Places { reads_as(result, length, self, places) }

  @figure(length, @places_for(length))
}

// Whether `text` is two figures with " to " between them, which read as these lengths.
pub spec fn reads_as_range(text: [u8], low: Int, high: Int, unit: Unit, places: Places) -> Bool {
  opaque
  any at in 0..text.size - 4 {
    text[at..at + 4] == " to "
      and reads_as(text[..at], low, unit, places)
      and reads_as(text[at + 4..], high, unit, places)
  }
}

// Writes two lengths with exactly this many places.
pub fn Unit.range(self, low: i128, high: i128, places: Places) -> Text {
  claim reads_as_range(result, low, high, self, places)

  first = @figure(low, places)
  last = @figure(high, places)
  proof joins_a_range(first, last, low, high, self, places)
  "{first} to {last}"
}

// Writes two lengths with the fewest places that state both.
pub fn Unit.span(self, low: i128, high: i128) -> Text {
  claim any places: Places { reads_as_range(result, low, high, self, places) }

  @range(low, high, max(@places_for(low), @places_for(high)))
}
