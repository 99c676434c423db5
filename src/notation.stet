// Reads sizes as they're written on a drawing, such as 1 1/2 ±1/64 or .4988/.4995.
import scan { Scanner }
import ./conversion { Limits, Loss }
import ./length { Length, Places, Unit, ticks_in, twelfth_place }
import ./spelling

// This is fewer than a converted figure may have, so that there are always places to add.
pub const max_written_places = 12

const digits = ascii_set("0123456789")
const blanks = ascii_set(" \t")

pub table Problem | message: Str {
  not_a_size      | "expected a size such as 2.50, 1 1/2 ±1/64, .375 +.004 -0 or .500 to .502"
  one_deviation   | "expected two deviations, as in .375 +.004 -0, or limits, as in .500 to .502"
  wrong_unit      | "this figure isn't in the same unit as the rest"
  metric_fraction | "fractions are for inches, so write limits as in 15 to 16"
  improper        | "a fraction has to be less than 1, as in 1 1/2, so write limits as in 2 to 3"
  spaced_fraction | "write a fraction with no spaces, as in 1/2, or limits as in 1 to 2"
  slashed_whole   | "write a mixed number as in 2 3/8, or both limits in full, as in .998/1.000"
  shortened_limit | "write both limits in full, as in 24.95/24.98, 24.98/25.00 or 24.98 to 25"
  grouped_digits  | "write a figure with no spaces between its digits, as in 2000"
  too_many_places | "a decimal may have at most {max_written_places} decimal places"
  inexact         | "a figure has to be exact in {max_written_places} decimal places"
  huge_fraction
    | "write this fraction with smaller numbers, "
      + "and note that a figure has to be exact in {max_written_places} decimal places"
  too_large       | "this size is too large"
  negative        | "the lower limit is below zero"
  not_plus_minus  | "expected a tolerance such as ±.01 or +/-1/64"
  not_a_loss      | "expected a percentage from 0% to 99.99%, with at most two decimal places"
}

pub type Form = decimal(Places) | fraction
pub data Figure { length: Length, form: Form }

// A figure by itself leaves its tolerance to the caller. Two limits have no nominal.
pub type Written = alone(Figure) | toleranced(Limits, nominal: Length?)

pub spec fn is_exact_in_12_places(length: Int, unit: Unit) -> Bool {
  length % twelfth_place(unit) == 0
}

// Reads a size's figures, which have none of a callout's marks around them.
pub fn parse_figures(text: Str, unit: Unit) -> Written {
  claim if succeeds {
    match result {
      :alone(figure) => {
        is_exact_in_12_places(figure.length, unit) and figure.form is :fraction | :decimal(0..=12)
      }
      :toleranced(limits, _) =>
        is_exact_in_12_places(limits.low, unit) and is_exact_in_12_places(limits.high, unit)
    }
  }

  var input = scan.new(text)
  first = read_figure(edit input, unit)
  if input.skip_to_token() is none { return :alone(first) }

  (limits, nominal) = read_limits(edit input, first, unit)
  if input.skip_to_token() is not none { fail Problem.not_a_size }
  :toleranced(limits, nominal)
}

// Reads a title block's tolerance, such as ±.01.
pub fn parse_plus_minus(text: Str, unit: Unit) -> Length {
  claim if succeeds { is_exact_in_12_places(result, unit) }

  var input = scan.new(text)
  if not eat_plus_minus(edit input) { fail Problem.not_plus_minus }
  figure = read_figure(edit input, unit)
  if input.skip_to_token() is not none { fail Problem.not_plus_minus }
  figure.length
}

// Reads what follows a size's first figure. That figure is its nominal, unless it's a limit.
fn read_limits(edit input: Scanner, first: Figure, unit: Unit) -> (Limits, Length?) {
  proved require is_exact_in_12_places(first.length, unit)
  claim if succeeds {
    is_exact_in_12_places(result.0.low, unit) and is_exact_in_12_places(result.0.high, unit)
  }

  nominal = first.length
  if eat_plus_minus(edit input) {
    return (plus_minus(nominal, read_figure(edit input, unit).length), nominal)
  }

  if input.eat_token("to") {
    return (between(nominal, read_figure(edit input, unit).length), none)
  }

  if input.eat_token("/") {
    second = read_figure(edit input, unit)
    if first.form == :decimal(0) and second.form == :decimal(0) { fail Problem.spaced_fraction }

    // 24.95/98 may mean 24.95/24.98, and in inches 2.3/8 may mean 2 3/8.
    if second.form == :decimal(0) {
      fail if unit == :inch { Problem.slashed_whole } else { Problem.shortened_limit }
    }

    return (between(nominal, second.length), none)
  }

  one = read_deviation(edit input, unit)
  if input.skip_to_token() is none { fail Problem.one_deviation }
  _ = input.eat_token("/")
  (between(nominal + one, nominal + read_deviation(edit input, unit)), nominal)
}

pub fn plus_minus(nominal: Length, deviation: Length) -> Limits {
  claim if succeeds {
    result.low == nominal - deviation and result.high == nominal + deviation
  }

  between(nominal - deviation, nominal + deviation)
}

// Drawings put the high limit first as often as the low one.
fn between(one: i128, other: i128) -> Limits {
  claim if succeeds {
    (result.low, result.high) == (one, other) or (result.high, result.low) == (one, other)
  }

  if min(one, other) < 0 { fail Problem.negative }
  high = Length.of(max(one, other)) else fail Problem.too_large
  Limits { low: min(one, other), high }
}

fn eat_plus_minus(edit input: Scanner) -> Bool {
  input.eat_token("±") or input.eat_token("+/-") or input.eat_token("+-")
}

fn read_deviation(edit input: Scanner, unit: Unit) -> i128 {
  claim if succeeds { is_exact_in_12_places(result, unit) }

  if input.eat_token("+") { return read_figure(edit input, unit).length }
  if input.eat_token("-") or input.eat_token("−") { return -read_figure(edit input, unit).length }

  // Only a zero may go without a sign, as in 12 0 -0.043. The 000 of 2 000 isn't one.
  if input.eat_token("00") { fail Problem.grouped_digits }
  if read_figure(edit input, unit).length != 0 { fail Problem.not_a_size }
  0
}

// Reads a decimal, a fraction or a mixed number, and the unit's symbol if it follows.
fn read_figure(edit input: Scanner, unit: Unit) -> Figure {
  claim if succeeds {
    is_exact_in_12_places(result.length, unit) and result.form is :fraction | :decimal(0..=12)
  }

  _ = input.skip_to_token()
  figure = if eat_fraction(edit input, unit) is some(length) {
    Figure { length, form: :fraction }
  } else {
    read_decimal_or_mixed(edit input, unit)
  }

  if spelling.eat_unit(edit input) is some(named) and named != unit { fail Problem.wrong_unit }
  figure
}

fn read_decimal_or_mixed(edit input: Scanner, unit: Unit) -> Figure {
  whole = input.eat_while(digits)
  if input.eat(".") { return decimal(whole, read_digits(edit input), unit) }
  if whole.is_empty() { fail Problem.not_a_size }

  // A zero never begins a mixed number, so +0-1/64 is two deviations.
  figure = decimal(whole, "", unit)
  if figure.length == 0 { return figure }

  var ahead = input
  if not ahead.eat("-") { ahead.skip_while(blanks) }
  part = eat_fraction(edit ahead, unit) else return figure
  input = ahead
  Figure { length: Length.of(figure.length + part) else fail Problem.too_large, form: :fraction }
}

fn read_digits(edit input: Scanner) -> Str {
  found = input.eat_while(digits)
  if found.is_empty() { fail Problem.not_a_size }
  found
}

fn decimal(whole: Str, decimals: Str, unit: Unit) -> Figure {
  claim if succeeds {
    is_exact_in_12_places(result.length, unit) and result.form is :decimal(0..=12)
  }

  // Nothing is rounded. That `i128.parse` refuses a longer number is only tested.
  claim if succeeds
      and parsed_int(whole + decimals) is some(number)
      and 0 <= number < 10.power(38) {
    result.length * 10.power(decimals.size) == number * ticks_in(unit)
  }

  claim if succeeds { result.form is :decimal(places) and places == decimals.size }

  places = decimals.size
  if places > max_written_places { fail Problem.too_many_places }
  steps = i128.parse("{whole}{decimals}") catch _ { fail Problem.too_large }
  ticks = steps.checked_mul(unit.step(places)) else fail Problem.too_large
  Figure { length: Length.of(ticks) else fail Problem.too_large, form: :decimal(places) }
}

// Consumes nothing unless a fraction comes next.
fn eat_fraction(edit input: Scanner, unit: Unit) -> Length? {
  claim if succeeds and result is some(length) { is_exact_in_12_places(length, unit) }

  var ahead = input
  above = ahead.eat_while(digits)
  if above.is_empty() or not ahead.eat("/") { return none }
  below = ahead.eat_while(digits)
  if below.is_empty() or ahead.eat(".") { return none }  // 10/10.2 is a pair of limits.
  input = ahead

  // These two refusals keep limits such as 15/16 mm and 3/2 from being read as one size.
  if unit != :inch { fail Problem.metric_fraction }
  numerator = above.to_int() else fail Problem.huge_fraction
  denominator = below.to_int() else fail Problem.huge_fraction
  if numerator >= denominator { fail Problem.improper }
  fraction_of_inch(numerator, denominator)
}

fn fraction_of_inch(numerator: Int, denominator: Int) -> Length {
  require 0 <= numerator < denominator
  claim fails == (numerator * 10.power(12) % denominator != 0)
  claim if succeeds {
    result * denominator == numerator * ticks_in(:inch) and is_exact_in_12_places(result, :inch)
  }

  scaled = i128(numerator) * 10.pow(max_written_places)
  if scaled % denominator != 0 { fail Problem.inexact }
  scaled / denominator * Unit.inch.step(max_written_places)
}

// Reads a percentage such as 2.5%. The sign is required, since 0.1 could mean 10% or a length.
pub fn parse_loss(text: Str) -> Loss {
  number = text.strip_suffix("%") else fail Problem.not_a_loss
  (whole, after_point) = number.trim().cut('.')
  decimals = after_point else ""
  if decimals.size > 2 or whole.size + decimals.size == 0 { fail Problem.not_a_loss }
  hundredths = "{whole}{decimals.pad_end(2, '0')}".parse_digits(10) else fail Problem.not_a_loss
  Loss.of(hundredths) else fail Problem.not_a_loss
}
