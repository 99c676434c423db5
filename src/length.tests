test "an inch is exactly 25.4 mm" {
  expect Unit.inch.step(0) == Unit.millimeter.step(1) * 254
  expect Unit.millimeter.figure(Unit.inch.step(0), 1) == "25.4"
  expect Unit.millimeter.figure(Unit.inch.step(0) / 64, 6) == "0.396875"
}

test "each place is a tenth of the one before" {
  unit = each(Unit.all)
  places = each(0..max_places)
  expect unit.step(places) == unit.step(places + 1) * 10
}

test "a figure keeps its zeros and its sign" {
  thousandth = Unit.inch.step(3)
  expect Unit.inch.figure(2000 * thousandth, 0) == "2"
  expect Unit.inch.figure(2050 * thousandth, 4) == "2.0500"
  expect Unit.inch.figure(-thousandth, 3) == "-0.001"
  expect Unit.inch.figure(0, 2) == "0.00"
}

test "a millimeter can't be written in inches" {
  expect not Unit.inch.states_exactly(Unit.millimeter.step(0), each(0..=max_places))
}

test "a figure's digits count its steps" (unit: Unit, steps: u32, places: Places) {
  count = Int(steps) / 8  // This keeps the length in range with no places.
  figure = unit.figure(unit.step(places) * count, places)
  expect figure.replace(".", "").to_int() == count
  expect (figure.cut('.').1 else "").size == places
}

test "a span's two figures have the same places, and no more than they need" {
  thousandth = Unit.inch.step(3)
  expect Unit.inch.span(500 * thousandth, 502 * thousandth) == "0.500 to 0.502"
  expect Unit.inch.span(-1000 * thousandth, 0) == "-1 to 0"
}
