// A figure of `steps` units in its last place.
fn written(kind: Kind, steps: Int, places: Places, unit: Unit = :inch) -> Single {
  Single { kind, length: unit.step(places) * steps, last_place: unit.step(places) }
}

fn converted(drawn: Single, allowed: Loss, unit: Unit = :millimeter) -> Text {
  rounded = convert(drawn, unit, allowed) else return "none"
  unit.figure(rounded.length, rounded.places)
}

test "a MAX goes down, a MIN up, and a reference to the nearest" {
  // .03 in is 0.762 mm, and .07 in is 1.778 mm.
  expect converted(written(each(:maximum, :reference), 3, 2), 1000) == "0.76"
  expect converted(written(:minimum, 3, 2), 1000) == "0.77"
  expect converted(written(:maximum, 7, 2), 1000) == "1.77"
  expect converted(written(each(:minimum, :reference), 7, 2), 1000) == "1.8"
}

test "a reference's tie goes up" {
  expect converted(written(:reference, 25, 2), 2000) == "6.4"  // This is 6.35 mm.
}

test "a move of exactly what's allowed is accepted" {
  drawn = Single {
    kind: :maximum,
    length: Unit.millimeter.step(1) * 254,
    last_place: Unit.millimeter.step(0),
  }

  expect converted(drawn, 4000) == "25"
  expect converted(drawn, 3999) == "25.4"
}

test "a MAX never goes down to zero, however much is allowed" {
  sixty_fourth = Unit.inch.step(0) / 64
  drawn = Single { kind: :maximum, length: sixty_fourth / 2, last_place: sixty_fourth }
  expect converted(drawn, each(6000, 9999)) == "0.1"
  expect converted(Single { ..drawn, kind: :reference }, 6000) == "0"
}

test "with no loss allowed, it's exact or there's no figure" {
  kind = each(Kind.all)
  expect converted(written(kind, 125, 3), 0) == "3.175"
  expect converted(written(kind, 127, 1, :millimeter), 0, :inch) == "0.5"
  expect converted(written(kind, 1, 0, :millimeter), 0, :inch) == "none"
}

test "the smallest and the largest figures" {
  expect converted(written(each(:minimum, :reference), 0, 2), 0) == "0"
  expect converted(written(each(Kind.all), 1_000_000_000, 0), 1000) == "25400000000"
  expect converted(written(:minimum, 25_399_999_999, 0, :millimeter), 1000, :inch)
    == "999999999.961"
  expect converted(written(:maximum, 1, 12, :millimeter), 1, :inch) == "0.00000000000003937"
}

test "the share that's lost is rounded up" {
  drawn = written(:reference, 3, 2)
  expect share_lost(drawn, drawn.length) == 0
  expect share_lost(drawn, Unit.millimeter.step(2) * 76) == 79
  expect share_lost(drawn, drawn.length + each(-1, 1) * Unit.inch.step(3)) == 1000
}
