import sim
import ./helpers { refusal }
import ./length { Unit }

fn names_within(size: Str, list: Str) -> List<Text> {
  :toleranced(limits, _) =
    notation.parse_figures(size, :inch) else panic("the test gives a tolerance")
  within(parse(list), limits).map(item => item.name)
}

test "a list can mix units, and stock that's right on a limit is within it" {
  list = "a: 12.7 mm\nb: 12.699 mm\n#3: 1/2\"\nd: .502 in\ne: 12.7508 mm\nf: 12.7509 mm"
  expect names_within(".500 to .502", list) == ["a", "#3", "d", "e"]
}

test "all of an item's own tolerance has to be within the limits" {
  list = "ground: 12 +0 -0.011 mm\ndrawn: 12 mm +0 -0.11\nover: 12 +0.1 -0 mm"
  expect names_within(".470 to .474", list) == ["ground"]
}

test "decimal places imply no tolerance for stock" {
  [item] = parse("// Sheet\ngauge 16: 1.5 mm") else panic("there's one item")
  expect item.is_nominal and item.limits.tolerance() == 0
  expect item.limits.low == Unit.millimeter.step(1) * 15
}

test "an item's name can have a figure or another unit in it, but no colon" {
  expect names_within(".500 to .502", "bin 4, 13 mm bar, turned: .501 in")
    == ["bin 4, 13 mm bar, turned"]
  expect refusal(parse, "bin 4: 13 mm bar, turned: .501 in")
    .starts_with("1: an item has just one colon")
}

test "an item's name can be labeled with a unit, and its figures have their own" {
  name = "drill {each("(in)", "(mm)", "[INCHES]")}"
  expect names_within(".500 to .502", "{name}: {each(".5 in", "12.7 mm")}") == [name]
}

test "an item's size is what follows its only colon" {
  list = "rod .5 in, length: 36 in"
  expect names_within("35 to 37", list) == ["rod .5 in, length"]
  expect names_within(".4 to .6", list).is_empty()
}

test "an item isn't taken for a date, since it has a unit" {
  expect names_within("19 to 20", "blank: 20-0-1 in") == ["blank"]
}

test "an empty list matches nothing" { expect names_within("0 to 9", "").is_empty() }

test "mistakes in a list" {
  expect refusal(parse, "a: 1 in\nrod 12 mm").starts_with("2: expected an item")
  expect refusal(parse, ": 12 mm") == "1: an item needs a name before its colon"
  expect refusal(parse, "12 mm pin: 12") == "1: `12 mm pin` needs a unit, `in` or `mm`"
  expect refusal(parse, "rod: 1 in ±0.1 mm") == "1: this figure isn't in the same unit as the rest"
  expect refusal(parse, "rod: 1 min").starts_with("1: expected a size")
}

test "an item may have Ø, but no other part of a callout" {
  expect names_within(".500 to .502", "rod: {each("Ø", "⌀ ")}.5 in") == ["rod"]
  expect refusal(parse, "rod: {each("4X .5 in", "R.5 in", ".5 in THRU", ".5 in TYP")}")
    .starts_with("1: expected a size")
  expect refusal(parse, "rod: {each(".5 in MAX", ".5 in MIN", ".5 in REF", "(.5 in)")}")
    .starts_with("1: expected a size")
}

test "a list whose lines end with a carriage return loses no item" {
  list = "{each("", "// Bar\r")}a: 12.7 mm\rb: 13 mm\r"
  expect names_within(".500 to .502", list) == ["a"]
}

table Detail | text: Str {
  length     | "length: 36 in"
  width      | "width:20 ±0.1 mm"
  bin        | "bin: 4"
  ratio      | "taper 1:50"
}

type Details = List<Detail> where it.size > 0

// Nothing says which of a line's labeled figures is the size, wherever it comes among them.
test "an item's other details are refused unless they're in a comment" (details: Details) {
  item = "rod: {sim.one_of([".5 in", "12.7 ±0.01 mm"])}"
  var fields: List<Text> = details.map(detail => detail.text)
  joint = sim.one_of([", ", "; ", " ", "\t", ": "])
  expect names_within(".499 to .501", "{item} // {fields.join(joint)}") == ["rod"]

  fields.insert(Sim.below(fields.size + 1), item)
  expect refusal(parse, "flat: .25 in\n{fields.join(joint)}")
    .starts_with("2: an item has just one colon")
}

test "a `//` begins a comment unless it's between two figures" {
  before =
    each("", "// 1", "rod: 1 in ±0", "rod: 1 in ±.9", "rod: 1 in ±.1 ", "rod: 1 in", "a: 1\"")
  after = each("", "0", "9 in", ".5", ".", " 5", "/5", "-.1", "Ø5", "was 1//2")
  file = "bar: 2 in\n{before}//{after}"
  if before is "rod: 1 in ±0" | "rod: 1 in ±.9" and after is "0" | "9 in" | ".5" | "." {
    expect refusal(parse, file).starts_with("2: write one slash")
    expect refusal(parse, "bar\n{file}").starts_with("1: expected an item")
  } else {
    expect parse(file) == parse("bar: 2 in\n{before}")
  }
}
