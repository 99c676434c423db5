fn redrawn(file: Str) -> Text {
  text(sheet.convert(drawing.parse(file), none)) catch mistake {
    return "{mistake.line}: {mistake.message}"
  }
}

// What one size of an inch drawing becomes.
fn metric(size: Str) -> Text {
  redrawn("units in\na: {size}").trim_prefix("units mm\na: ").trim_suffix("\n")
}

test "only the units, the sizes and then the fits are written" {
  file = """
    // Pivot
    units inches
    max-loss 50%
    tolerance .XX ±.01
    main bore : 2.50 // reamed
    pin: 2.4 in to 2.45 in, max-loss 0%
    fit  pin   in  main bore
    cap: 1 MIN
    """
  expect redrawn(file)
    == "units mm\nmain bore: 63.5 ±0.2\npin: 60.96 to 62.23\ncap: 26 MIN\nfit pin in main bore\n"
}

test "a callout keeps its marks" {
  expect metric("4X  Ø .250 ±.005THRU") == "4X Ø6.35 ±0.12 THRU"
  expect metric("⌀.5010/.5000 TYP THRU") == "⌀12.700 to 12.725 TYP THRU"
  expect metric("2X (R.50) TYP") == "2X R12.7 REF TYP"
}

test "the nominal is rounded to the limits' places, and a tie goes up" {
  expect metric("3/8 ±1/64") == "9.53 +0.39 -0.40"  // 3/8 in is 9.525 mm.
  expect metric("10 ±1") == "254 ±25"
}

test "the upper deviation comes first, and a zero is bare" {
  expect metric(each(".375 +.004 -0", ".375 -0 +.004")) == "9.525 +0.101 0"
  expect metric("1 -.010 -.005") == "25.40 -0.13 -0.25"
  expect metric("1 +.005 +.010") == "25.40 +0.25 +0.13"
}

test "a nominal that was on a limit or within them isn't rounded to outside them" {
  // .07 in is 1.778 mm, and .03 in is 0.762 mm.
  expect metric(".07 +0 -.05, max-loss 50%") == "1.7 0 -1.1"
  expect metric(".07 +.0001 -.05, max-loss 50%") == "1.7 0 -1.1"
  expect metric(".03 +.2 -0, max-loss 50%") == "1 +4 0"
  expect metric(".01 +.2 -0, max-loss 50%") == "1 +4 0"
}

test "a nominal that was outside the limits is only rounded" {
  expect metric(".07 -.0001 -.05, max-loss 50%") == "1.8 -0.1 -1.2"
  expect metric(".01 +.0001 +.2, max-loss 50%") == "0 +5 +1"
}

test "a size that needs more than 12 places is refused at its line" {
  expect metric(".00000000001 MAX, max-loss 0%") == "0.000000000254 MAX"
  expect metric("0 to .00000000001, max-loss 0%") == "0.000000000000 to 0.000000000254"
  fine = each(".000000000001 {each("MAX", "MIN", "REF")}", "0 to .000000000001", "1 ±.000000000001")
  expect redrawn("units in\nmax-loss 0%\na: 1.0\nb: {fine}\nc: {fine}")
    == "4: `b` needs 13 decimal places in millimeters, and a drawing can have only 12"
}

test "a shaft whose name ends with `in` is still the shaft when it's read back" {
  sizes = "dowel: 1.0\ndowel in: 2.0\nbore: 3.0\nin bore: 4.0"
  expect drawing.parse(redrawn("units in\n{sizes}\nfit dowel in\t in bore")).pairs
    == [Pair { shaft: "dowel in", hole: "bore" }]
}
