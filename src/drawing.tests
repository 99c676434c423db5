import sim
import ./helpers { refusal }

pub fn limits_of(drawing: Drawing, name: Str) -> Text {
  some(:limits(limits, _)) = drawing.dimensions.get(name)?.extent else return "no limits"
  low = drawing.unit.figure(limits.low, 6).without_trailing_zeros()
  "{low} to {drawing.unit.figure(limits.high, 6).without_trailing_zeros()}"
}

test "sizes keep their names and their order" {
  drawing = parse("units in\nwidth: 2.50 ±.01\n#2 slot depth : 1/4 +1/64 -0\n")
  expect drawing.unit == :inch
  expect drawing.dimensions.keys() == ["width", "#2 slot depth"]
  expect limits_of(drawing, "#2 slot depth") == "0.25 to 0.265625"
}

test "each name for a unit" {
  expect parse("units {each("in", "inch", "inches")}\na: 1.0").unit == :inch
  expect parse("units {each("mm", "millimeters", "millimetres")}\na: 1.0").unit == :millimeter
}

test "comments, blank lines, tabs and files from Windows" {
  drawing = parse("\u{feff}// Plate\r\n\r\nunits\tmm\r\nbore:\t10/10.2 // reamed: twice\r\n")
  expect limits_of(drawing, "bore") == "10 to 10.2"
  expect drawing.dimensions.get("bore")?.line == 4
}

test "the drawing and each size can say how much may be lost" {
  drawing = parse("units in\nmax-loss 5%\na: 1 ±.1\nb: 1 ±.1, max-loss 0.5%")
  expect drawing.max_loss == 500
  expect drawing.dimensions.values().map(dimension => dimension.max_loss) == [none, 50]
}

test "mistakes in the title block" {
  expect refusal(parse, "// nothing\n") == "1: the drawing is empty"
  expect refusal(parse, "units in") == "1: the drawing has no sizes"
  expect refusal(parse, each("a: 1 ±.1", "units cm"))
    == "1: a drawing begins with `units in` or `units mm`"
  expect refusal(parse, "units in\nunits mm") == "2: a drawing has only one `units` line"
  expect refusal(parse, "units in\nmax-loss 1%\nmax-loss 2%")
    == "3: the drawing already has a `max-loss` line"
  expect refusal(parse, "units in\na: 1 ±.1\nmax-loss 2%")
    == "3: this line has to come before the sizes"
  expect refusal(parse, "units in\nmax-loss: 2.5")
    == "2: `max-loss` can't name a size, so write that line as in `max-loss 5%`"
}

test "mistakes in a size" {
  expect refusal(parse, "units in\n\nwidth 2.50") == "3: expected a size, as in `width: 2.50 ±.01`"
  expect refusal(parse, "units in\n: 2.50") == "2: a size needs a name before its colon"
  expect refusal(parse, "units in\na: 1 ±.1\na: 2 ±.1") == "3: `a` is already on line 2"
  expect refusal(parse, "units in\na: 1 ±0") == "2: `a` has a tolerance of zero"
  expect refusal(parse, "units in\na: 1 ±2") == "2: the lower limit is below zero"
  expect refusal(parse, "units mm\na: 2,5 ±0,1")
    == "2: only `max-loss` can follow a comma, and decimals take a point"
}

test "decimal places choose among the title block's tolerances" {
  drawing = parse("""
    units in
    tolerance X ±.25
    tolerance .XX ±.01
    tolerance .XXX +/-.005
    tolerance fraction ±1/64
    a: 2
    b: 2.50
    c: 2.500
    d: 2 1/2
    e: 2.50 ±.1
    """)
  expect limits_of(drawing, "a") == "1.75 to 2.25"
  expect limits_of(drawing, "b") == "2.49 to 2.51"
  expect limits_of(drawing, "c") == "2.495 to 2.505"
  expect limits_of(drawing, "d") == "2.484375 to 2.515625"
  expect limits_of(drawing, "e") == "2.4 to 2.6"
}

test "without tolerances for decimals, a figure may vary by half of its last place" {
  drawing = parse("units in\n{each("", "tolerance fraction ±1/64")}\na: 2.5\nb: 2.5000")
  expect limits_of(drawing, "a") == "2.45 to 2.55"
  expect limits_of(drawing, "b") == "2.49995 to 2.50005"
}

test "no other tolerance is guessed" {
  needs = "`a` needs a tolerance beside it, or a line"
  expect refusal(parse, "units in\na: 2") == "2: {needs} `tolerance X ±...`"
  expect refusal(parse, "units in\na: 1/2") == "2: {needs} `tolerance fraction ±...`"
  expect refusal(parse, "units in\ntolerance .XX ±.001\na: 2.5") == "3: {needs} `tolerance .X ±...`"
}

test "a title block's line for one number of places leaves the others with no tolerance" {
  forms = ["X", ".X", ".XX", ".XXX"]
  listed = each(0..4)
  written = each(0..4)
  file = "units in\ntolerance {forms[listed]} ±.25\na: {["2", "2.0", "2.00", "2.000"][written]}"
  if written == listed {
    expect limits_of(parse(file), "a") == "1.75 to 2.25"
  } else {
    expect refusal(parse, file)
      == "3: `a` needs a tolerance beside it, or a line `tolerance {forms[written]} ±...`"
  }
}

test "mistakes in the title block's tolerances" {
  expect refusal(parse, "units in\ntolerance ±.01").starts_with("2: expected `tolerance .XX ±.01`")
  expect refusal(parse, "units in\ntolerance .X {each(".1", "±.1 -0")}")
    .starts_with("2: expected a tolerance")
  expect refusal(parse, "units in\ntolerance .X ±.1\ntolerance X.X ±.2")
    == "3: `X.X` already has a tolerance"
  expect refusal(parse, "units in\na: 1.0\ntolerance .X ±.1")
    == "3: this line has to come before the sizes"
  expect refusal(parse, "units in\ntolerance .X ±0\na: 1.0") == "3: `a` has a tolerance of zero"
}

test "a fit pairs two sizes that are above it" {
  sizes = "units in\nmain bore: .5 ±.01\ndowel pin: .4 ±.01"
  expect parse("{sizes}\nfit dowel pin in main bore").pairs
    == [Pair { shaft: "dowel pin", hole: "main bore" }]
  expect refusal(parse, "{sizes}\nfit pin in main bore")
    == "4: no size above this line is named `pin`"
  expect refusal(parse, "{sizes}\nfit main bore in main bore")
    == "4: `main bore` can't be both the shaft and the hole"
  expect refusal(parse, "{sizes}\nfit {each("", "dowel pin", "a in b in c")}")
    == "4: expected `fit SHAFT in HOLE`, with just one `in`"
}

test "a fit can't name a radius, a MAX, a MIN or a reference" {
  odd = each("R.499", "R.498/.499", "Ø.499 MAX", ".499 MIN", ".499 REF", "(.499)")
  sizes = "units in\nbore: 2X Ø.500 THRU\npin: .498 TYP\nodd: {odd}"
  expect parse("{sizes}\nfit pin in bore").pairs == [Pair { shaft: "pin", hole: "bore" }]
  expect refusal(parse, "{sizes}\nfit {each("odd in bore", "pin in odd")}")
    == "5: `odd` is a radius, MAX, MIN or reference, so it can't be in a fit"
}

test "a MAX, a MIN or a reference takes no tolerance from the title block, and needs none" {
  title = each("", "tolerance .XX ±.01", "tolerance X ±1")
  size = "{each("2", "2.0", "2.00", "2 1/2")} {each("MAX", "MIN", "REF")}"
  expect parse("units in\n{title}\na: {size}").dimensions.get("a")
    is some(Dimension { extent: :single(_), .. })
}

test "no line is cut short by doubling a slash between two figures" {
  line = each(
    "a: .5010/.5000",
    "a: 1.002/0.998, max-loss 2%",
    "a: 2.50 ±1/64",
    "a: 1 1/2 +1/32 -1/64",
    "a: .375 +.003 +1/64",
    "a: .375 +.004/.000",
    "1/2 bore: .500",
    "tolerance fraction ±1/64",
  )
  comment = each("", " // reamed")
  expect refusal(parse, "units in\n{line}{comment}\nb: 1.0") == "accepted"
  for at in line.bytes.find_all_bytes("/") {
    expect refusal(parse, "units in\n{line[..at]}/{line[at..]}{comment}\nb: 1.0")
      .starts_with("2: write one slash")
  }
}

test "a doubled slash is reported only if it's the first mistake" {
  expect refusal(parse, "units in\na: 1 ±0\nb: .5//.4") == "2: `a` has a tolerance of zero"
  expect refusal(parse, "units in\nb: .5//.4\na: 1 ±0").starts_with("2: write one slash")
}

test "no date or part number with two hyphens is a size" (unit: Unit, numbers: (u32, u8, u16)) {
  padded = [Int(numbers.0), numbers.1, numbers.2].map(n => n.zero_pad(sim.one_of([1, 2, 4, 40])))
  start = sim.one_of(["", " ", "\t "])
  end = sim.one_of(["", " ", ", max-loss 5%", " ,max-loss 0%", " // issued"])
  expect refusal(parse, "units {unit.symbol}\na: 1.0\nb:{start}{padded.join("-")}{end}")
    .starts_with("3: put a date or a part number in a comment")
}

test "any other size with hyphens is read" {
  (size, limits) = each(
    (each("20 0 -1", "20 -0-1", "20-0 -1", "20- 0-1", "20+0-1", "20-1+0", "20−0−1"), "19 to 20"),
    (each("20.0-0-1", "20-0-1.0", "20-0/-1", "20-0-1 in", "20-0-1\""), "19 to 20"),
    (each("Ø20-0-1", "R20-0-1", "2X 20-0-1", "20-0-1 THRU"), "19 to 20"),
    ("2.000-.001-.003", "1.997 to 1.999"),
    (each("1-1/2", "2-1/4 -1/2 -1"), "1.25 to 1.75"),
    ("20-0-1/2", "19.5 to 20"),
  )
  expect limits_of(parse("units in\ntolerance fraction ±1/4\na: {size}"), "a") == limits
}
