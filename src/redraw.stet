// Writes a converted drawing, in the notation that drawings are read in.
import ./conversion { Limits, RoundedLimits }
import ./drawing { Pair }
import ./length { Length, Places, Unit, is_exact, reads_as, reads_as_range }
import ./lines { Mistake }
import ./notation { max_written_places }
import ./sheet { ConvertedSize, Sheet }
import ./single

pub fn text(sheet: Sheet, is_centered: Bool = false) -> Text {
  // It refuses only a size with more places than a drawing may have, and gives its line.
  spec has_too_fine = any _, size in sheet.sizes { is_too_fine(size) }
  claim fails
    == (has_too_fine or is_centered and any _, size in sheet.sizes { has_too_fine_middle(size) })
  claim if fails Mistake { line, .. } {
    any _, size in sheet.sizes {
      size.drawn.line == line
        and if has_too_fine { is_too_fine(size) } else { has_too_fine_middle(size) }
    }
  }

  claim if succeeds { result == drawing_lines(sheet, is_centered).join("") }

  // The middles come second, so that centering never changes which mistake is reported.
  check_places(sheet, is_centered: false)
  if is_centered { check_places(sheet, is_centered: true) }
  drawing_lines(sheet, is_centered).join("")
}

spec fn is_too_fine(size: ConvertedSize) -> Bool {
  match size.change {
    :narrowed(_, rounded) => rounded.places > 12
    :rounded(_, rounded) => rounded.places > 12
  }
}

spec fn has_too_fine_middle(size: ConvertedSize) -> Bool {
  size.change is :narrowed(_, rounded) and places_of_middle(rounded) > 12
}

// The places that the middle of these limits has: theirs, or one more if it falls between two
// steps.
spec fn places_of_middle(rounded: RoundedLimits) -> Int {
  RoundedLimits { limits, unit, places } = rounded
  if is_exact((limits.low + limits.high) / 2, unit, places) { places } else { places + 1 }
}

// Refuses the first size that would be written with more places than a drawing may have.
fn check_places(sheet: Sheet, is_centered: Bool) {
  for _, size in sheet.sizes {
    places = places_needed(size, is_centered)
    if places <= max_written_places { continue }
    unit = sheet.drawn_in.other()
    purpose = if is_centered { " to be centered" } else { "" }
    fail Mistake {
      line: size.drawn.line,
      message: "`{size.drawn.name}` needs {places} decimal places in {unit.plural}{purpose}, "
        + "and a drawing can have only {max_written_places}",
    }
  }
}

fn places_needed(size: ConvertedSize, is_centered: Bool) -> Int {
  if is_centered and size.change is :narrowed(_, rounded) { return centered_places(rounded) }
  size.places()
}

fn centered_places(rounded: RoundedLimits) -> Int {
  claim result == places_of_middle(rounded)

  RoundedLimits { limits, unit, places } = rounded
  if unit.states_exactly(limits.tolerance() / 2, places) { places } else { places + 1 }
}

// Whether `text` is a figure, ± and a deviation, which give exactly these limits.
spec fn reads_as_centered(text: [u8], rounded: RoundedLimits) -> Bool {
  RoundedLimits { limits, unit, .. } = rounded
  places = Places.of(places_of_middle(rounded)) else return false
  middle = (limits.low + limits.high) / 2
  deviation = limits.high - middle
  middle - deviation == limits.low and any at in 0..text.size - 3 {
    text[at..at + 3] == " ±"
      and reads_as(text[..at], middle, unit, places)
      and reads_as(text[at + 3..], deviation, unit, places)
  }
}

fn centered(rounded: RoundedLimits) -> Text {
  require rounded.places <= max_written_places
  claim reads_as_centered(result, rounded)

  middle = rounded.limits.low + rounded.limits.tolerance() / 2
  toleranced(middle, RoundedLimits { ..rounded, places: centered_places(rounded) })
}

fn drawing_lines(sheet: Sheet, is_centered: Bool) -> List<Text> {
  // It has the other unit, each size and then each fit, in the drawing's order, and nothing else.
  claim result.size == 1 + sheet.sizes.size + sheet.fits.size
  claim result[0] == if sheet.drawn_in == :inch { "units mm\n" } else { "units in\n" }
  claim every at, size in sheet.sizes.values() { result[1 + at] == size_line(size, is_centered) }

  claim every at, mating in sheet.fits {
    result[1 + sheet.sizes.size + at] == fit_line(mating.pair)
  }

  units: List<Text> = ["units {sheet.drawn_in.other().symbol}\n"]
  sizes = sheet.sizes.map((_, size) => size_line(size, is_centered))
  units + sizes + sheet.fits.map(mating => fit_line(mating.pair))
}

fn size_line(size: ConvertedSize, is_centered: Bool) -> Text {
  claim result.starts_with(size.drawn.name + ": ") and result.contains(size_text(size, is_centered))

  "{size.drawn.name}: {size.drawn.marks.around(size_text(size, is_centered))}\n"
}

fn fit_line(pair: Pair) -> Text {
  // A fit's names are split at " in ", which a shaft named `dowel 1/2 in` would otherwise supply.
  gap = if pair.shaft.ends_with(" in") { "\t" } else { "" }
  "fit {pair.shaft}{gap} in {pair.hole}\n"
}

fn size_text(size: ConvertedSize, is_centered: Bool) -> Text {
  // Whoever reads it finds exactly the converted limits.
  claim match size.change {
    :rounded(drawn, rounded) => {
      single.reads_as_single(result, drawn.kind, rounded.length, rounded.unit, rounded.places)
    }
    :narrowed(drawn, rounded) => {
      if is_centered {
        reads_as_centered(result, rounded)
      } else if size.drawn.extent.nominal() is some(nominal) {
        reads_as_toleranced(result, convert_nominal(nominal, drawn, rounded), rounded)
      } else {
        reads_as_range(
          result, rounded.limits.low, rounded.limits.high, rounded.unit, rounded.places,
        )
      }
    }
  }

  match size.change {
    :rounded(drawn, rounded) => rounded.text(drawn.kind)
    :narrowed(drawn, rounded) => {
      if is_centered { return centered(rounded) }
      nominal = size.drawn.extent.nominal() else return rounded.text()
      toleranced(convert_nominal(nominal, drawn, rounded), rounded)
    }
  }
}

fn convert_nominal(nominal: Length, drawn: Limits, rounded: RoundedLimits) -> Length {
  spec limits = rounded.limits
  spec step = rounded.unit.step(rounded.places)
  spec was_good = drawn.low <= nominal <= drawn.high
  claim is_exact(result, rounded.unit, rounded.places)

  // It's the nearest figure, with a tie going up, unless that takes a good nominal out of limits.
  claim if was_good and nominal < limits.low {
    result == limits.low
  } else if was_good and nominal > limits.high {
    result == limits.high
  } else {
    -step < 2 * (result - nominal) <= step
  }

  // A shop that aims for the nominal still makes a good part, if it would have before.
  claim if was_good { limits.low <= result <= limits.high }

  nearest = rounded.unit.round_nearest(nominal, rounded.places)
  if nominal < drawn.low or nominal > drawn.high { return nearest }
  nearest.clamp(rounded.limits.low, rounded.limits.high)
}

// Whether `text` is this nominal, with the tolerance that gives exactly these limits.
spec fn reads_as_toleranced(text: [u8], nominal: Int, rounded: RoundedLimits) -> Bool {
  RoundedLimits { limits, unit, places } = rounded
  above = limits.high - nominal
  below = limits.low - nominal
  if above == -below {
    any at in 0..text.size - 3 {
      text[at..at + 3] == " ±"
        and reads_as(text[..at], nominal, unit, places)
        and reads_as(text[at + 3..], above, unit, places)
    }
  } else {
    any first in 0..text.size, second in first + 1..text.size {
      text[first] == ' '
        and text[second] == ' '
        and reads_as(text[..first], nominal, unit, places)
        and reads_as_deviation(text[first + 1..second], above, unit, places)
        and reads_as_deviation(text[second + 1..], below, unit, places)
    }
  }
}

fn toleranced(nominal: Length, rounded: RoundedLimits) -> Text {
  claim reads_as_toleranced(result, nominal, rounded)

  RoundedLimits { limits, unit, places } = rounded
  figure = unit.figure(nominal, places)
  above = limits.high - nominal
  below = limits.low - nominal
  if above == -below { return "{figure} ±{unit.figure(above, places)}" }
  "{figure} {deviation_text(above, unit, places)} {deviation_text(below, unit, places)}"
}

spec fn reads_as_deviation(text: [u8], deviation: Int, unit: Unit, places: Places) -> Bool {
  if deviation == 0 { return text == "0" }
  if deviation < 0 { return reads_as(text, deviation, unit, places) }
  text.starts_with("+") and reads_as(text[1..], deviation, unit, places)
}

fn deviation_text(deviation: i128, unit: Unit, places: Places) -> Text {
  claim reads_as_deviation(result, deviation, unit, places)

  if deviation == 0 { return "0" }
  figure = unit.figure(deviation, places)
  if deviation > 0 { "+{figure}" } else { figure }
}
