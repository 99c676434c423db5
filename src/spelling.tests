// These are all of the spellings, and some that are near them.
const words: List<Text> = [
  "in", "in.", "inch", "inches", "\"", "mm", "millimeters", "millimetres",
  "", "IN", "Inch", "MM", "mm.", "millimeter", "cm",
]

fn unit_after_figure(word: Str) -> Unit? {
  var input = scan.new(word)
  unit = eat_unit(edit input)
  if input.skip_to_token() is none { unit } else { none }
}

test "a `units` line takes a symbol or a name" {
  expect words.filter(word => declared_unit(word) == :inch) == ["in", "inch", "inches"]
  expect words.filter(word => declared_unit(word) == :millimeter)
    == ["mm", "millimeters", "millimetres"]
}

test "a figure takes only a symbol or the inch mark" {
  expect words.filter(word => unit_after_figure(word) == :inch) == ["in", "\""]
  expect words.filter(word => unit_after_figure(word) == :millimeter) == ["mm"]
}

test "a stock item's size is parsed in millimeters if it has both units" {
  expect unit_named_in(each("1 in", "1\"", "1 inch")) == :inch
  expect unit_named_in(each("1 mm", "1 in ±.1 mm", "1 mm ±.1\"")) == :millimeter
  expect unit_named_in(each("1", "1 IN", "1 millimeters")) is none
}

test "a label is any word for a unit, in capitals too, but not the inch mark" {
  expect words.filter(word => has_unit_label("bore ({word})"))
    == ["in", "in.", "inch", "inches", "mm", "millimeters", "millimetres", "IN", "Inch", "MM"]
}
