fn limits_of(drawing: Drawing, name: Str) -> Text {
  dimension = drawing.dimensions.get(name) else return "missing"
  low = drawing.unit.figure(dimension.limits.low, 6).without_trailing_zeros()
  "{low} to {drawing.unit.figure(dimension.limits.high, 6).without_trailing_zeros()}"
}

fn refusal(file: Str) -> Text {
  _ = parse(file) catch mistake { return "{mistake.line}: {mistake.message}" }
  "accepted"
}

test "sizes keep their names and their order" {
  drawing = parse("units in\nwidth: 2.50 ±.01\n#2 slot depth : 1/4 +1/64 -0\n")
  expect drawing.unit == :inch
  expect drawing.dimensions.keys() == ["width", "#2 slot depth"]
  expect limits_of(drawing, "#2 slot depth") == "0.25 to 0.265625"
}

test "comments, blank lines, tabs and files from Windows" {
  drawing = parse("\u{feff}// Plate\r\n\r\nunits\tmm\r\nbore:\t10/10.2 // reamed: twice\r\n")
  expect limits_of(drawing, "bore") == "10 to 10.2"
  expect drawing.dimensions.get("bore")?.line == 4
}

test "the drawing and each size can say how much may be lost" {
  drawing = parse("units in\nmax-loss 5%\na: 1 ±.1\nb: 1 ±.1, max-loss 0.5%")
  expect drawing.max_loss == 500
  expect drawing.dimensions.values().map(dimension => dimension.max_loss) == [none, 50]
}

test "mistakes in the title block" {
  expect refusal("// nothing\n") == "1: the drawing is empty"
  expect refusal("units in") == "1: the drawing has no sizes"
  expect refusal(each("a: 1 ±.1", "units cm"))
    == "1: a drawing begins with `units in` or `units mm`"
  expect refusal("units in\nunits mm") == "2: a drawing has only one `units` line"
  expect refusal("units in\nmax-loss 1%\nmax-loss 2%")
    == "3: the drawing already has a `max-loss` line"
  expect refusal("units in\na: 1 ±.1\nmax-loss 2%") == "3: this line has to come before the sizes"
  expect refusal("units in\nmax-loss: 2.5") == "2: write `max-loss` with no colon after it"
}

test "mistakes in a size" {
  expect refusal("units in\n\nwidth 2.50") == "3: expected a size, as in `width: 2.50 ±.01`"
  expect refusal("units in\n: 2.50") == "2: a size needs a name before its colon"
  expect refusal("units in\na: 1 ±.1\na: 2 ±.1") == "3: `a` is already on line 2"
  expect refusal("units in\na: 1 ±0") == "2: `a` has a tolerance of zero"
  expect refusal("units in\na: 1 ±2") == "2: the lower limit is below zero"
  expect refusal("units mm\na: 2,5 ±0,1")
    == "2: only `max-loss` can follow a comma, and decimals take a point"
}
