test "the kinds of fit" {
  hole = Limits { low: 100, high: 110 }
  expect clearance(hole, Limits { low: 90, high: 95 }) == Clearance { least: 5, most: 20 }
  expect clearance(hole, Limits { low: 90, high: 100 }).kind() == :clearance
  expect clearance(hole, Limits { low: 90, high: 101 }).kind() == :transition
  expect clearance(hole, Limits { low: 109, high: 120 }).kind() == :transition
  expect clearance(hole, Limits { low: 110, high: 120 }).kind() == :interference
}
