import sim
import ./drawing { limits_of, parse }
import ./helpers { refusal }

test "a line of the title block or a fit isn't taken for a size because it has a colon" {
  expect refusal(parse, "units in\ntolerance .XX: .001\nwidth: 2.50")
    == "2: `tolerance .XX` can't name a size, so write that line as in `tolerance .XX ±.01`"
  expect refusal(parse, "units in\npin: .499\nbore: .501\nfit pin in bore: .001 to .003")
    == "4: `fit pin in bore` can't name a size, so write that line as in `fit pin in bore`"
}

test "however a keyword's line is mistyped with a colon, it's refused and not lost" {
  start = each(
    "{each("tolerance", "tolerances")} {each("X", ".X", "X.XX", "fraction", ".XXX places")}",
    "{each("", "tol ", "decimals ")}{each(".X", ".XX", "X.XXX")}",
    each("tolerance", "tolerances", "units", "fit"),
    "{each("max-loss", "max loss")}{each("", " of bore")}",
    "fit {each("pin", "dowel pin")} in bore",
  )
  typed = each(start, start.upper_ascii(), start.replace(" ", "\t"))
  file = "units in\n{typed}: {each(".001", "0 to .001", "±.001", "5%")}\nwidth: 2.50"
  expect refusal(parse, file).starts_with("2: `{typed}` can't name a size")
}

test "a name may have a keyword in it, if it doesn't read as that keyword's line" {
  name = each("tolerance ring", "fit diameter", "press fit", "hole in lid", "X", "origin.x", "max")
  expect limits_of(parse("units in\n{name}: 1.0"), name) == "0.95 to 1.05"
}

type Word = general | unless | noted | ring | tol | intolerance | toleranced

test "a name that ends with `tolerance` is refused, whatever comes before" (words: List<Word>) {
  start = words.map(word => "{word.name}{sim.one_of([" ", "  ", "\t", "\u{a0}"])}").join("")
  name = "{start}{sim.one_of(["tolerance", "tolerances", "Tolerance", "TOLERANCES"])}"
  figure = sim.one_of([".001", "0 to .001", "±.001", "1/64"])
  file = "units {sim.one_of(["in", "mm"])}\n{name}{sim.one_of([":", " : "])}{figure}\nbore: 2.50"
  expect refusal(parse, file)
    == "2: `{name}` can't name a size, so write that line as in `tolerance .XX ±.01`"
}

test "a name that ends with another word is a size" (last: Word) {
  name = "{each("", "general ", "tolerance ", "close tolerance ")}{last.name}"
  expect limits_of(parse("units in\n{name}: 1.0"), name) == "0.95 to 1.05"
}

// A label in either unit would be wrong in the drawing or in its redrawing.
test "a name that's labeled with a unit is refused, wherever the label is" (
  unit: Unit,
  before: List<Word>,
  after: List<Word>,
) {
  start = before.map(word => word.name + sim.one_of(["", " ", " (", " (A) ", "[2]"])).join("")
  end = after.map(word => sim.one_of(["", " ", ") ", " (A) ", "[2]"]) + word.name).join("")
  size = sim.one_of(["12.70", "1 ±.1 {unit.symbol}", "R.5 MAX", "(1.5)", "1.0, max-loss 2%"])
  for spelling in ["in", "in.", "inch", "inches", "mm", "millimeters", "millimetres"] {
    typed = sim.one_of([spelling, spelling.upper_ascii(), spelling.replace("i", "I")])
    for label in ["({typed})", "[{typed}]"] {
      name = "{start}{label}{end}"
      expect refusal(parse, "units {unit.symbol}\na: 1.0\n{name}: {size}")
        == "3: `{name}` can't name a size, "
          + "so leave the unit out of the name, and write the figures in {unit.plural}"
    }
  }
}

test "a name that has a unit in any other way is a size" {
  name = each(
    "10 mm socket",
    "bore in inches",
    "bore (10 mm)",
    "bore (inner)",
    "pin [min]",
    "bore (in lid)",
    "bore ( mm )",
    "bore (mm]",
    "(a) mm (b)",
  )
  expect limits_of(parse("units {each("in", "mm")}\n{name}: 1.0"), name) == "0.95 to 1.05"
}
