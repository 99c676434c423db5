// The tolerance of a figure that has none written beside it.
import ./length { Length, Places, Unit, ticks_in }
import ./notation { Form }

// The title block's tolerances, each of which goes both above and below a figure.
pub data Tolerances { stated: Map<Form, Length> = Map() }

spec fn Tolerances.goes_by_places(self) -> Bool {
  any places: Places { @stated.has(:decimal(places)) }
}

// Returns how far a figure that's written in this form may vary each way, if anything says.
pub fn Tolerances.deviation(self, form: Form, unit: Unit) -> Length? {
  claim if @stated.has(form) { result == @stated.get(form) }

  // Only a decimal gets a tolerance that the designer didn't state, and only if no line of the
  // title block is for whole numbers or decimals. It's then half of the last place.
  claim if not @stated.has(form) {
    if form is :decimal(places) and places > 0 and not @goes_by_places() {
      result is some(deviation) and deviation * 2 * 10.power(places) == ticks_in(unit)
    } else {
      result is none
    }
  }

  if @stated.get(form) is some(deviation) { return deviation }

  // Once a title block goes by decimal places, one that it leaves out is likely an oversight, and a
  // guess could be looser than the designer meant.
  if @stated.any((listed, _) => listed is :decimal(_)) { return none }

  match form {
    :decimal(0) | :fraction => none
    :decimal(places) => unit.step(places) / 2
  }
}

// Reads a title block's name for a form: X, .X, .XX and so on, or `fraction`.
pub fn parse_form(word: Str) -> Form? {
  if word is "fraction" | "fractions" { return :fraction }
  pattern = word.upper_ascii()
  (whole, after_point) = pattern.cut('.')
  decimals = after_point else ""
  if whole.size + decimals.size == 0 { return none }
  if not "{whole}{decimals}".bytes.all(letter => letter == 'X') { return none }
  :decimal(try Places.of(decimals.size))
}

pub fn form_name(form: Form) -> Text {
  match form {
    :fraction => "fraction"
    :decimal(0) => "X"
    :decimal(places) => ".{"X".repeat(places)}"
  }
}
