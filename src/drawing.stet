// Reads a drawing: its title block, and then its sizes and fits.
part proofs/coarse_enough

import ./callout { Marks, Stated }
import ./conversion { Limits, Loss }
import ./implied { Tolerances }
import ./keyword { Keyword }
import ./length { Length, Unit, is_exact }
import ./lines { Entry, Mistake }
import ./notation { Figure, Form, is_exact_in_12_places }
import ./single { Single }
import ./size_name
import ./spelling

// What a size's two limits were worked out from.
pub type Basis =
  | two_limits                                   // They were written out, as in .500 to .502.
  | toleranced(nominal: Length)                  // A tolerance was written beside the figure.
  | implied(nominal: Length, deviation: Length)  // The figure stood alone.

pub type Extent = limits(Limits, Basis) | single(Single)

// The figure that its tolerance is measured from, if there is one.
pub fn Extent.nominal(self) -> Length? {
  match self {
    :limits(_, :toleranced(nominal)) | :limits(_, :implied(nominal, _)) => nominal
    :limits(_, :two_limits) | :single(_) => none
  }
}

pub data Dimension {
  name: Text,
  line: Int,
  written: Text,
  marks: Marks,
  extent: Extent,
  max_loss: Loss?,  // This overrides any other allowance.
}

// Whether it has the two limits of a shaft, a hole or a piece of stock. A radius is half of one.
pub fn Dimension.can_mate(self) -> Bool { @extent is :limits(_, _) and @marks.symbol != :radius }

// The names of two of the drawing's sizes.
pub data Pair { shaft: Text, hole: Text }

pub type Drawing {
  pub readonly unit: Unit,
  pub readonly max_loss: Loss? = none,
  tolerances: Tolerances = Tolerances {},
  pub readonly dimensions: Map<Text, Dimension> = Map(),
  pub readonly pairs: List<Pair> = [],
}
  claim every name, dimension in @dimensions { dimension.name == name }

  // No size is too fine to convert.
  claim every _, deviation in @tolerances.stated { is_exact_in_12_places(deviation, @unit) }
  claim every _, dimension in @dimensions { is_coarse_enough(dimension.extent, @unit) }

  // A fit is between two different sizes of this drawing, and neither is a radius or a single
  // figure.
  claim every pair in @pairs {
    @dimensions.get(pair.shaft) is some(shaft)
      and @dimensions.get(pair.hole) is some(hole)
      and pair.shaft != pair.hole
      and shaft.can_mate()
      and hole.can_mate()
  }

// Whether the size is coarse enough to convert under any allowance above 0%.
pub spec fn is_coarse_enough(extent: Extent, unit: Unit) -> Bool {
  match extent {
    :limits(limits, _) => leaves_room_to_round(limits, unit)
    :single(size) => {
      is_exact_in_12_places(size.length, unit)
        and size.last_place >= unit.step(12)
        and (size.kind != :maximum or size.length > 0)
    }
  }
}

// Whether the limits have at most 13 places, and differ by at least 1 in the 12th. A written figure
// has at most 12 places, and half of its last place takes one more.
pub spec fn leaves_room_to_round(limits: Limits, unit: Unit) -> Bool {
  opaque
  is_exact(limits.low, unit, 13)
    and is_exact(limits.high, unit, 13)
    and limits.high - limits.low >= unit.step(12)
}

pub fn parse(file: Str) -> Drawing {
  // No entry is passed over, and neither is a mistake in one.
  claim if succeeds {
    last lines.entries returned found
      and Drawing.add.calls.size == found.size - 1
      and Drawing.add never failed
  }

  entries = lines.entries(file)
  first = entries.first() else fail Mistake { line: 1, message: "the drawing is empty" }
  var drawing = Drawing { unit: parse_units(first) }
  for entry in entries[1..] {
    drawing.add(entry) catch failure {
      fail match failure {
        Mistake(mistake) => mistake
        notation.Problem(problem) => entry.mistake(problem.message)
        callout.Problem(problem) => entry.mistake(problem.message)
      }
    }
  }

  if drawing.dimensions.is_empty() { fail first.mistake("the drawing has no sizes") }
  drawing
}

// There's no default, since a wrong guess would be off by a factor of 25.4.
fn parse_units(entry: Entry) -> Unit {
  if entry.checked_text().words().list() is ["units", word]
      and spelling.declared_unit(word) is some(unit) {
    return unit
  }

  fail entry.mistake("a drawing begins with `units in` or `units mm`")
}

fn Drawing.add(edit self, entry: Entry) {
  claim if fails Mistake { line, .. } { line == entry.line }

  text = entry.checked_text()
  if text.cut(':') is (name, some(size)) { return @add_dimension(entry, name.trim(), size) }

  (word, rest) = first_word(text)
  keyword =
    Keyword.spelled(word) else fail entry.mistake("expected a size, as in `width: 2.50 ±.01`")
  match keyword {
    :units => fail entry.mistake("a drawing has only one `units` line")
    :max_loss => @set_max_loss(entry, rest)
    :tolerance => @add_tolerance(entry, rest)
    :fit => @add_pair(entry, rest)
  }
}

fn first_word(text: Str) -> (Str, Str) {
  word = text.words().first() else ""
  (word, text.trim().trim_prefix(word).trim())
}

fn Drawing.check_in_title_block(self, entry: Entry) {
  if not @dimensions.is_empty() { fail entry.mistake("this line has to come before the sizes") }
}

fn Drawing.set_max_loss(edit self, entry: Entry, percent: Str) {
  @check_in_title_block(entry)
  if @max_loss is not none {
    fail entry.mistake("the drawing already has a `max-loss` line")
  }

  @max_loss = notation.parse_loss(percent)
}

fn Drawing.add_tolerance(edit self, entry: Entry, text: Str) {
  @check_in_title_block(entry)
  (word, deviation) = first_word(text)
  form = implied.parse_form(word)
    else fail entry.mistake("expected `tolerance .XX ±.01` or `tolerance fraction ±1/64`")
  if @tolerances.stated.has(form) { fail entry.mistake("`{word}` already has a tolerance") }
  @tolerances.stated[form] = notation.parse_plus_minus(deviation, @unit)
}

fn Drawing.add_dimension(edit self, entry: Entry, name: Str, text: Str) {
  // A size has the marks and the extent that its callout states.
  claim if succeeds {
    @dimensions.get(name) is some(added)
      and added.line == entry.line
      and last callout.parse(_, unit) returned found
      and unit == @unit
      and added.marks == found.marks
      and is_extent_of(added.extent, found.size, @tolerances, @unit)
  }

  // It never takes the place of an earlier one.
  claim every earlier, dimension in old @dimensions { @dimensions.get(earlier) == dimension }

  claim if fails Mistake { line, .. } { line == entry.line }

  size_name.check(entry, name, @unit)
  if @dimensions.get(name) is some(earlier) {
    fail entry.mistake("`{name}` is already on line {earlier.line}")
  }

  (written, clause) = text.cut(',')
  max_loss = parse_own_loss(entry, clause)
  parsed = callout.parse(written, @unit)
  extent = @extent_of(entry, name, parsed.size)
  @dimensions[name] = Dimension {
    name,
    line: entry.line,
    written: written.words().list().join(" "),
    marks: parsed.marks,
    extent,
    max_loss,
  }
}

// Reads what follows a size's comma, if it has one.
fn parse_own_loss(entry: Entry, clause: Str?) -> Loss? {
  (word, percent) = first_word(try clause)
  if Keyword.spelled(word) != :max_loss {
    fail entry.mistake("only `max-loss` can follow a comma, and decimals take a point")
  }

  notation.parse_loss(percent)
}

// Whether it has the limits that were written, or else those that the title block implies.
spec fn is_extent_of(extent: Extent, stated: Stated, tolerances: Tolerances, unit: Unit) -> Bool {
  match stated {
    :single(size) => extent == :single(size)
    :ranged(:toleranced(given, nominal)) => {
      extent is :limits(limits, :two_limits | :toleranced(_))
        and limits == given
        and extent.nominal() == nominal
    }
    :ranged(:alone(figure)) => {
      extent is :limits(limits, :implied(_, deviation))
        and tolerances.deviation(figure.form, unit) == deviation
        and extent.nominal() == figure.length
        and limits.low == figure.length - deviation
        and limits.high == figure.length + deviation
    }
  }
}

fn Drawing.extent_of(self, entry: Entry, name: Str, stated: Stated) -> Extent {
  proved require has_written_figures(stated, @unit)
  claim if succeeds {
    is_extent_of(result, stated, @tolerances, @unit) and is_coarse_enough(result, @unit)
  }

  extent: Extent = match stated {
    :single(size) => :single(size)
    :ranged(:toleranced(limits, none)) => :limits(limits, :two_limits)
    :ranged(:toleranced(limits, some(nominal))) => :limits(limits, :toleranced(nominal))
    :ranged(:alone(figure)) => {
      deviation = @implied_deviation(entry, name, figure.form)
      proof implied_limits_leave_room(@tolerances, figure, deviation, @unit)
      :limits(notation.plus_minus(figure.length, deviation), :implied(figure.length, deviation))
    }
  }

  if extent is :limits(limits, _) and limits.tolerance() == 0 {
    fail entry.mistake("`{name}` has a tolerance of zero")
  }

  extent
}

fn Drawing.implied_deviation(self, entry: Entry, name: Str, form: Form) -> Length {
  @tolerances.deviation(form, @unit) else fail entry.mistake(
    "`{name}` needs a tolerance beside it, or a line `tolerance {implied.form_name(form)} ±...`"
  )
}

fn Drawing.add_pair(edit self, entry: Entry, text: Str) {
  claim if succeeds {
    @pairs.size == (old @pairs).size + 1 and (old @pairs).is_prefix_of(@pairs)
  }

  names = text.split_text(" in ").map(name => name.trim())
  [shaft, hole] = names else fail entry.mistake("expected `fit SHAFT in HOLE`, with just one `in`")
  for name in names {
    named =
      @dimensions.get(name) else fail entry.mistake("no size above this line is named `{name}`")
    if not named.can_mate() {
      fail entry.mistake("`{name}` is a radius, MAX, MIN or reference, so it can't be in a fit")
    }
  }

  if shaft == hole {
    fail entry.mistake("`{shaft}` can't be both the shaft and the hole")
  }

  @pairs.push(Pair { shaft, hole })
}
