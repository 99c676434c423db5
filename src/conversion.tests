fn between(low: Int, high: Int, unit: Unit, places: Places) -> Limits {
  Limits { low: unit.step(places) * low, high: unit.step(places) * high }
}

fn converted(drawn: Limits, unit: Unit, allowed: Loss) -> Text {
  rounded = convert(drawn, unit, allowed) else return "none"
  low = unit.figure(rounded.limits.low, rounded.places)
  "{low} to {unit.figure(rounded.limits.high, rounded.places)}"
}

test "allowing less loss takes more places" {
  drawn = between(2490, 2510, :inch, 3)  // This is 63.246 to 63.754 mm.
  expect converted(drawn, :millimeter, 5000) == "63.3 to 63.7"
  expect converted(drawn, :millimeter, 1000) == "63.25 to 63.75"
  expect converted(drawn, :millimeter, 0) == "63.246 to 63.754"
}

test "limits round inward, even where the nearest figure is outside" {
  // This is 25.4254 to 25.5778 mm.
  expect converted(between(1001, 1007, :inch, 3), :millimeter, 1000) == "25.43 to 25.57"
}

test "a loss of exactly what's allowed is accepted" {
  drawn = between(100, 125, :millimeter, 1)
  expect converted(drawn, :millimeter, 2000) == "10 to 12"
  expect converted(drawn, :millimeter, 1999) == "10.0 to 12.5"
}

test "a tolerance never shrinks to a single figure" {
  expect converted(between(999, 1001, :inch, 3), :millimeter, 9999) == "25.38 to 25.42"
}

test "millimeters have exact inches only sometimes" {
  expect converted(between(127, 254, :millimeter, 1), :inch, 0) == "0.5 to 1.0"
  expect converted(between(10, 11, :millimeter, 0), :inch, 0) == "none"
  expect converted(between(10, 11, :millimeter, 0), :inch, 1) == "0.393701 to 0.433070"
}

test "the share that's lost is rounded up" {
  expect share_lost(between(0, 3, :inch, 0), between(1, 3, :inch, 0)) == 3334
  expect share_lost(between(0, 4, :inch, 0), between(1, 3, :inch, 0)) == 5000
}
