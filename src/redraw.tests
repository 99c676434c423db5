import sim
import ./conversion { Loss }

fn redrawn(file: Str, is_centered: Bool = false) -> Text {
  text(sheet.convert(drawing.parse(file), none), is_centered) catch mistake {
    return "{mistake.line}: {mistake.message}"
  }
}

// What one size of an inch drawing becomes.
fn metric(size: Str, is_centered: Bool = false) -> Text {
  redrawn("units in\na: {size}", is_centered).trim_prefix("units mm\na: ").trim_suffix("\n")
}

fn centered_metric(size: Str) -> Text { metric(size, is_centered: true) }

test "only the units, the sizes and then the fits are written" {
  file = """
    // Pivot
    units inches
    max-loss 50%
    tolerance .XX ±.01
    main bore : 2.50 // reamed
    pin: 2.4 in to 2.45 in, max-loss 0%
    fit  pin   in  main bore
    cap: 1 MIN
    """
  expect redrawn(file)
    == "units mm\nmain bore: 63.5 ±0.2\npin: 60.96 to 62.23\ncap: 26 MIN\nfit pin in main bore\n"
}

test "a note reaches the shop in a name, and not in a comment" {
  expect redrawn("units in\nbore after plating: .500 ±.001 // reamed")
    == "units mm\nbore after plating: 12.700 ±0.025\n"
}

test "a callout keeps its marks" {
  expect metric("4X  Ø .250 ±.005THRU") == "4X Ø6.35 ±0.12 THRU"
  expect metric("⌀.5010/.5000 TYP THRU") == "⌀12.700 to 12.725 TYP THRU"
  expect metric("2X (R.50) TYP") == "2X R12.7 REF TYP"
}

test "the nominal is rounded to the limits' places, and a tie goes up" {
  expect metric("3/8 ±1/64") == "9.53 +0.39 -0.40"  // 3/8 in is 9.525 mm.
  expect metric("10 ±1") == "254 ±25"
}

test "the upper deviation comes first, and a zero is bare" {
  expect metric(each(".375 +.004 -0", ".375 -0 +.004")) == "9.525 +0.101 0"
  expect metric("1 -.010 -.005") == "25.40 -0.13 -0.25"
  expect metric("1 +.005 +.010") == "25.40 +0.25 +0.13"
}

test "a nominal that was on a limit or within them isn't rounded to outside them" {
  // .07 in is 1.778 mm, and .03 in is 0.762 mm.
  expect metric(".07 +0 -.05, max-loss 50%") == "1.7 0 -1.1"
  expect metric(".07 +.0001 -.05, max-loss 50%") == "1.7 0 -1.1"
  expect metric(".03 +.2 -0, max-loss 50%") == "1 +4 0"
  expect metric(".01 +.2 -0, max-loss 50%") == "1 +4 0"
}

test "a nominal that was outside the limits is only rounded" {
  expect metric(".07 -.0001 -.05, max-loss 50%") == "1.8 -0.1 -1.2"
  expect metric(".01 +.0001 +.2, max-loss 50%") == "0 +5 +1"
}

test "a reference may round to zero" {
  expect metric("1/1024 REF") == "0 REF"
  expect metric("1/1024 REF, max-loss 5%") == "0.02 REF"
  expect metric("1/64 REF, max-loss 99.99%") == "0.4 REF"
}

test "a size that needs more than 12 places is refused at its line" {
  expect metric(".00000000001 MAX, max-loss 0%") == "0.000000000254 MAX"
  expect metric("0 to .00000000001, max-loss 0%") == "0.000000000000 to 0.000000000254"
  fine = each(".000000000001 {each("MAX", "MIN", "REF")}", "0 to .000000000001", "1 ±.000000000001")
  expect redrawn("units in\nmax-loss 0%\na: 1.0\nb: {fine}\nc: {fine}")
    == "4: `b` needs 13 decimal places in millimeters, and a drawing can have only 12"
}

test "a centered size is the same however its limits were drawn" {
  size =
    each("2.50", "2.5 ±.005", "2.495 +.01 -0", "3 -.495 -.505", "2.505/2.495", "2.495 to 2.505")
  expect centered_metric(size) == "63.50 ±0.12"
}

test "a middle that falls between two steps has one more place, and so has its tolerance" {
  expect centered_metric(".5000/.5010") == "12.7125 ±0.0125"  // 12.700 to 12.725
  expect centered_metric("3/8 ±1/64") == "9.525 ±0.395"       // 9.13 to 9.92
  expect centered_metric("0 to 1") == "12.5 ±12.5"            // 0 to 25
  expect centered_metric("0 to .04") == "0.5 ±0.5"            // 0 to 1
}

test "centering keeps a callout's marks, and leaves a MAX, a MIN or a reference alone" {
  expect centered_metric("4X ⌀.266 +.005 -.001 TYP THRU") == "4X ⌀6.81 ±0.07 TYP THRU"
  size = each("R.03 MAX", ".255 MIN", "2X (Ø3.27) TYP", "1/1024 REF")
  expect centered_metric(size) == metric(size)
}

test "a middle that needs a 13th place is refused at its line, after any other size that's too fine" {
  expect centered_metric("0 to .00000000001, max-loss 0%") == "0.000000000127 ±0.000000000127"
  file = "units in\na: 1.0\nb: 0 to .000000000001\nc: 0 to .000000000001"
  expect redrawn(file).contains("b: 0.000000000000 to 0.000000000025")
  expect redrawn(file, is_centered: true)
    == "3: `b` needs 13 decimal places in millimeters to be centered, and a drawing can have only 12"

  finer = "{file}\nd: {each(".000000000001 MAX", "0 to .000000000001")}, max-loss 0%"
  expect redrawn(finer).starts_with("5: `d` needs 13")
  expect redrawn(finer, is_centered: true) == redrawn(finer)
}

test "a shaft whose name ends with `in` is still the shaft when it's read back" {
  sizes = "dowel: 1.0\ndowel in: 2.0\nbore: 3.0\nin bore: 4.0"
  expect drawing.parse(redrawn("units in\n{sizes}\nfit dowel in\t in bore")).pairs
    == [Pair { shaft: "dowel in", hole: "bore" }]
}

// Redraws a drawing, and expects to find its converted limits, marks and fits when it's read back.
fn expect_reads_back(sheet: Sheet, is_centered: Bool = false) {
  again = drawing.parse(text(sheet, is_centered))
  expect again.unit == sheet.drawn_in.other()
  expect again.pairs == sheet.fits.map(mating => mating.pair)
  expect again.dimensions.keys() == sheet.sizes.keys()
  for name, size in sheet.sizes {
    found = again.dimensions.get(name) else panic("they have the same names")
    expect found.marks == size.drawn.marks
    match size.change {
      :narrowed(_, rounded) => {
        expect found.extent is :limits(limits, :two_limits | :toleranced(_))
          and limits == rounded.limits
        if is_centered { expect found.written.contains(" ±") }
      }
      :rounded(drawn, rounded) => {
        expect found.extent is :single(one)
          and one.kind == drawn.kind
          and one.length == rounded.length
      }
    }
  }
}

fn is_odd_in_twelfth_place(size: ConvertedSize) -> Bool {
  size.change is :narrowed(_, rounded)
    and rounded.limits.tolerance() / rounded.unit.step(12) % 2 == 1
}

type WrittenPlaces = Int where 0 <= it <= max_written_places

test "any size that's redrawn reads back as its converted limits" (
  unit: Unit,
  places: WrittenPlaces,
  steps: (u16, u8, u8),
  allowed: Loss,
) {
  step = unit.step(places)
  small = unit.figure(step * steps.1, places)
  large = unit.figure(step * (Int(steps.1) + steps.2 + 1), places)
  nominal = unit.figure(step * (Int(steps.0) + steps.1 + steps.2 + 1), places)
  sizes: List<Text> = [
    "{nominal} ±{large}",
    "{nominal} +{large} -{small}",
    "{nominal} +0 -{large}",
    "{nominal} +{large} +{small}",
    "{nominal} -{small} -{large}",
    "0 +{large} +{small}",
    "{large} to {small}",
    "{large} MAX",
    "{small} MIN",
    "{small} REF",
  ]

  for size in sizes {
    marked =
      sim.one_of(["", "2X ", "Ø", "10X ⌀", "R"]) + size + sim.one_of(["", " THRU", " TYP THRU"])
    converted_sheet =
      sheet.convert(drawing.parse("units {unit.symbol}\na: {marked}"), max(allowed, 1))
    if converted_sheet.sizes.any((_, one) => one.places() > 12) {
      expect text(converted_sheet) fails Mistake { line: 2, .. }
      expect text(converted_sheet, is_centered: true) fails Mistake { line: 2, .. }
      continue
    }

    expect_reads_back(converted_sheet)
    if converted_sheet.sizes.any((_, one) => is_odd_in_twelfth_place(one)) {
      expect text(converted_sheet, is_centered: true) fails Mistake { line: 2, .. }
    } else {
      expect_reads_back(converted_sheet, is_centered: true)
    }
  }
}

test "the largest sizes read back" {
  (unit, most) = each(("in", 1_000_000_000), ("mm", 25_400_000_000))
  size = each("{most} +0 -1", "{most} -1 -2", "0 +{most} 0", "{most - 1} MIN", "({most})")
  converted_sheet = sheet.convert(drawing.parse("units {unit}\na: {size}"), each(1, 9999))
  expect_reads_back(converted_sheet, is_centered: each(false, true))
}

const odd_names: List<Text> = [
  "in",
  "in a",
  "a in",
  "in in",
  "a  in",
  "a\tin",
  "a\tin b",
  "a in\u{a0}",
  "1/2 in",
  "a/",
  "/a",
  "a, b",
  "4X R",
  "fit a",
  "#1",
  "-",
  "(in",
  "mm)",
  "\u{feff}a",
]

test "a fit between any two names reads back" {
  shaft = each(odd_names)
  for hole in odd_names {
    if hole == shaft { continue }
    source = drawing.parse("units in\n{shaft}: 1.0\n{hole}: 2.0\nfit {shaft}\t in \t{hole}")
    expect source.pairs == [Pair { shaft, hole }]
    expect_reads_back(sheet.convert(source, none))
  }
}
