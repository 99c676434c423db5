// How the units may be spelled, and where each spelling counts.
import scan { Scanner }
import ./length { Unit }

// Each place takes just the spellings in its own column, and the differences are meant.
// - `as_units` is for the `units` line, which takes a symbol or a name, as in `units inches`.
// - `after_figure` takes only a symbol or the inch mark, as in `12 mm` or `1/2"`.
// - `as_label` finds a unit in a size's name, as in `bore (in.)`. That's refused, so this column
//   has every word, and it's the only one that also takes capitals.
table Spelling | text: Str     | unit: Unit  | as_units: Bool | after_figure: Bool | as_label: Bool {
  mm           | "mm"          | :millimeter | true           | true               | true
  millimeters  | "millimeters" | :millimeter | true           | false              | true
  millimetres  | "millimetres" | :millimeter | true           | false              | true
  inch_symbol  | "in"          | :inch       | true           | true               | true
  inch_mark    | "\""          | :inch       | false          | true               | false
  inch_dotted  | "in."         | :inch       | false          | false              | true
  inch         | "inch"        | :inch       | true           | false              | true
  inches       | "inches"      | :inch       | true           | false              | true
}

const after_figures: List<Spelling> = Spelling.all.filter(known => known.after_figure)

// The unit that this word names on a drawing's `units` line.
pub fn declared_unit(word: Str) -> Unit? {
  Spelling.all.first_where(known => known.as_units and known.text == word)?.unit
}

// Consumes the unit that follows a figure, if there is one.
pub fn eat_unit(edit input: Scanner) -> Unit? {
  // This runs after every figure, so it rules most spellings out by their first byte.
  next = try input.skip_to_token()
  for known in after_figures {
    if known.text[0] == next and input.eat(known.text) { return known.unit }
  }

  none
}

// Finds the unit to parse a stock item's size in, which is millimeters if it has both. Parsing then
// checks that each of its figures agrees.
pub fn unit_named_in(size: Str) -> Unit? {
  after_figures.first_where(known => size.contains(known.text))?.unit
}

// Whether a name has a unit by itself in round or square brackets.
pub fn has_unit_label(name: Str) -> Bool {
  if not name.has('(') and not name.has('[') { return false }
  lowered = name.lower_ascii()
  Spelling.all.any(known => {
    known.as_label and (lowered.contains("({known.text})") or lowered.contains("[{known.text}]"))
  })
}
