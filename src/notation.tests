import sim

// Writes a size's limits, or its one figure, to six places and without the zeros at the end.
fn parsed(text: Str, unit: Unit = :inch) -> Text {
  match parse_figures(text, unit) {
    :alone(figure) => shown(figure.length, unit)
    :toleranced(limits, _) => "{shown(limits.low, unit)} to {shown(limits.high, unit)}"
  }
}

fn shown(length: Length, unit: Unit) -> Text { unit.figure(length, 6).without_trailing_zeros() }

test "decimals, fractions and mixed numbers" {
  expect parsed(each(".5", "0.500", "1/2", "32/64", ".5 in", "1/2\"")) == "0.5"
  expect parsed(each("1 3/64", "1-3/64", "1  3/64 in")) == "1.046875"
  expect parsed("12 mm", :millimeter) == "12"
}

test "a figure remembers how it was written" {
  expect parse_figures("2", :inch) is :alone(Figure { form: :decimal(0), .. })
  expect parse_figures("2.000", :inch) is :alone(Figure { form: :decimal(3), .. })
  expect parse_figures(each("1/2", "2 1/2"), :inch) is :alone(Figure { form: :fraction, .. })
}

test "plus or minus" {
  expect parsed(each("2.5 ±.01", "2.5+/-.01", "2.5 +- 0.010", "2 1/2 in ± .01 in"))
    == "2.49 to 2.51"
  expect parsed("1-1/2±1/64") == "1.484375 to 1.515625"
}

test "two deviations, in either order" {
  expect parsed(each(".375 +.004 -.001", ".375 −.001 +.004", "3/8+.004/-.001")) == "0.374 to 0.379"
  expect parsed(each(".375 .000 +.004", ".375 +.004/0.000")) == "0.375 to 0.379"
  expect parsed(".375 +.003 +.001") == "0.376 to 0.378"
  expect parsed(each("1 +0 -1/64", "1+0-1/64", "1 -1/64/+0", "1 0/-1/64")) == "0.984375 to 1"
  expect parsed(each("12 0 -0.043", "12 0/-0.043", "12 -0.043/0"), :millimeter) == "11.957 to 12"
}

test "two limits, in either order" {
  expect parsed(each(".500 to .502", ".502 to 1/2", ".502/.500", ".5 / .502")) == "0.5 to 0.502"
  expect parsed(each("10/10.2", "10.2/10.0", "10.2 to 10"), :millimeter) == "10 to 10.2"
  expect parsed(each(".998/1.000", "1/.998", ".998 to 1")) == "0.998 to 1"
  expect parsed("0 to .03") == "0 to 0.03"
}

test "a limit that begins with a point isn't taken as cut short" {
  expect parsed("24.95/.98", each(Unit.all)) == "0.98 to 24.95"
}

test "a fraction isn't taken for two limits, nor a limit after `to` as cut short" {
  expect parsed("99/100") == "0.99"
  expect parsed("1 1/4 to 1/2") == "0.5 to 1.25"
}

test "what could mean two things is refused" {
  expect parsed(each(".500-.502", ".500-502", ".500 +.002", "1-1/64 +0")) fails :one_deviation
  expect parsed("15/16", :millimeter) fails :metric_fraction
  expect parsed(each("3/2", "2/2", "1/0", "1 3/2")) fails :improper
  expect parsed(each("1 / 2", "1/ 2", "1 /2")) fails :spaced_fraction
  expect parsed(each("1 .002 -.001", "1,5", "1,000")) fails :not_a_size
}

test "one number isn't read as two" {
  expect parsed(each("2.3/8", ".499/500", "1/2/4")) fails :slashed_whole
  expect parsed(each("24.95/98", "10.2/10"), :millimeter) fails :shortened_limit
  expect parsed("2 000 -0.5", :millimeter) fails :grouped_digits
}

type Whole = Int where 1 <= it <= 999
type SixtyFourths = Int where 1 <= it <= 63
type Thousandths = Int where 0 <= it <= 999

fn reading(text: Str, unit: Unit) -> Written? {
  parse_figures(text, unit) catch _ { return none }
}

// Whatever follows it, another way to write a size has to mean the same as the plain way, if it's
// read at all.
fn expect_same_or_refused(other: Str, plain: Str, unit: Unit) {
  rest = each("", " {unit.symbol}", " ±.5", " +.5", " -.5", " +.5 -0", "/-.5", " to 5000", " 0")
  size = reading("{other}{rest}", unit)
  expect size is none or size == reading("{plain}{rest}", unit)
}

test "a mixed number is never misread" (whole: Whole, part: SixtyFourths) {
  joint = sim.one_of(["-", ".", ". ", ",", "_", "·", "\t", "\u{a0}"])
  fraction = "{part}{sim.one_of(["/", " / "])}64"
  expect_same_or_refused("{whole}{joint}{fraction}", "{whole} {part}/64", :inch)
}

test "a limit that's cut short is never misread" (
  unit: Unit,
  one: Thousandths,
  other: Thousandths,
) {
  whole = sim.one_of(["", "0", "12"])
  first = "{whole}.{one.zero_pad(3)}{sim.one_of(["/", " / ", " {unit.symbol}/"])}"
  decimals = other.zero_pad(3)
  kept = decimals.last_bytes(sim.one_of([3, 2, 1]))
  expect_same_or_refused("{first}{kept}", "{first}{whole}.{decimals}", unit)
}

test "thousands are never misread" (thousands: Whole, units: Thousandths) {
  rest = "{sim.one_of([0, units]).zero_pad(3)}{sim.one_of(["", ".0", ".5", "000"])}"
  joint = sim.one_of([" ", ",", "'", "\u{a0}", "\u{202f}"])
  expect_same_or_refused("{thousands}{joint}{rest}", "{thousands}{rest}", :millimeter)
}

test "other mistakes" {
  expect parsed(
    each("", ".", "5.", "-1", "1e3", "1 ±", "1 ±.1 max", "1.2.3", "1 to")
  ) fails :not_a_size
  expect parsed(each("12 mm", "1 ±0.1mm")) fails :wrong_unit
  expect parsed(".01 ±.02") fails :negative
}

test "the finest and the largest figures" {
  expect parse_figures(each(".000244140625", "1/4096"), :inch) is :alone(figure)
    and figure.length * 4096 == Unit.inch.step(0)
  expect parsed(".0000000000001") fails :too_many_places
  expect parsed(each("1/8192", "1/3")) fails :inexact
  expect parsed("1000000000") == "1000000000"
  expect parsed(each("1000000001", "1000000000 1/2", "1000000000 ±1")) fails :too_large
  expect parsed("9".repeat(each(20, 38, 60))) fails :too_large
}

test "a fraction with huge numbers is refused" {
  huge = "9".repeat(20)
  expect parsed(each("1/{huge}", "{huge}/{huge}9")) fails :huge_fraction
}

fn refusal(text: Str, unit: Unit) -> Text {
  _ = parse_figures(text, unit) catch problem { return problem.message }
  "accepted"
}

test "a decimal is refused for the places that it's written with, whatever its value" (
  unit: Unit,
  decimals: Thousandths,
) {
  (start, end) = sim.one_of([("", ""), ("", " ±.1"), ("2 ±", ""), ("2 +0 -", ""), ("2 to ", "")])
  for places in 4..=60 {
    figure = "1.{decimals.zero_pad(3).pad_end(places - 1, '0')}{sim.one_of([0, 1])}"
    expect refusal("{start}{figure}{end}", unit)
      == if places <= 12 { "accepted" } else { "a decimal may have at most 12 decimal places" }
  }
}

test "a fraction is refused for a reason that's true of it" (part: SixtyFourths) {
  whole = sim.one_of(["", "1 ", "1-", "2 ±"])
  for zeros in 0..=16 {
    scale = "0".repeat(zeros)
    expect refusal("{whole}{part}{scale}/64{scale}", :inch) == "accepted"
    expect refusal("{whole}{part}{scale}/67{scale}", :inch)
      == "a figure has to be exact in 12 decimal places"
  }

  for zeros in 18..=40 {
    scale = "0".repeat(zeros)
    expect refusal("{whole}{part}{scale}/64{scale}", :inch)
      .starts_with("write this fraction with smaller numbers")
  }
}

test "a figure reads back as it was written" (unit: Unit, steps: u16, places: u8) {
  kept = Int(places) % (max_written_places + 1)
  length = unit.step(kept) * steps
  expect parse_figures(unit.figure(length, kept), unit)
    == :alone(Figure { length, form: :decimal(kept) })
}

table Piece | text: Str {
  zero      | "0"
  one       | "1"
  large     | "999999999"
  point     | "."
  slash     | "/"
  space     | " "
  plus      | "+"
  minus     | "-"
  both      | "±"
  to        | "to"
  inch      | "in"
}

test "any jumble is read or refused, without a panic" (pieces: List<Piece>, unit: Unit) {
  _ = parse_figures(pieces.map(piece => piece.text).join(""), unit) catch _ { return }
}

test "percentages" {
  expect parse_loss(each("10%", "10 %", "10.00%")) == 1000
  expect parse_loss(each(".5%", "0.50%")) == 50
  expect parse_loss("0%") == 0 and parse_loss("99.99%") == 9999
  expect parse_loss(each("10", "%", ".%", "100%", "-1%", "0.001%", "1.2.%")) fails :not_a_loss
}
