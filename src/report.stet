// Lays out a converted drawing as plain tables.
import unicode
import ./conversion { Figures, Limits }
import ./drawing { Dimension }
import ./length { Unit }
import ./sheet { Converted, Fit, Sheet }
import ./stock { Item }

pub fn text(converted: Sheet, stock_list: List<Item>?) -> Text {
  var sections: List<Text> = [sizes_section(converted)]
  if not converted.fits.is_empty() { sections.push(fits_section(converted)) }
  if stock_list is some(items) { sections.push(stock_section(converted, items)) }
  sections.join("\n")
}

fn sizes_section(converted: Sheet) -> Text {
  from = converted.drawn_in
  to = from.other()
  var rows: List<List<Text>> = [
    ["Size", "As drawn", "Limits ({from.symbol})", "Limits ({to.symbol})", "Lost", "Allowed"],
  ]

  for _, size in converted.sizes {
    rows.push([
      size.drawn.name,
      as_drawn(size.drawn, from),
      limits_text(size.drawn.limits, from),
      figures_text(size.figures),
      percent(conversion.share_lost(size.drawn.limits, size.figures.limits)),
      percent(size.allowed),
    ])
  }

  "Sizes, from {from.plural} to {to.plural}\n"
    + unicode.format_table(rows, [:left, :left, :left, :left, :right, :right])
}

fn fits_section(converted: Sheet) -> Text {
  from = converted.drawn_in
  to = from.other()
  var rows: List<List<Text>> = [
    ["Shaft", "Hole", "As drawn ({from.symbol})", "Converted ({to.symbol})", "Fit"],
  ]

  for mating in converted.fits {
    rows.push([
      mating.pair.shaft,
      mating.pair.hole,
      from.span(mating.drawn.least, mating.drawn.most),
      to.span(mating.converted.least, mating.converted.most),
      kind_text(mating),
    ])
  }

  "Clearances, which are negative where the parts interfere\n" + unicode.format_table(rows, [])
}

// A transition fit that only just overlaps can narrow to one of the other kinds.
fn kind_text(mating: Fit) -> Text {
  before = mating.drawn.kind()
  after = mating.converted.kind()
  if before == after { after.name } else { "{after.name} (drawn as {before.name})" }
}

fn stock_section(converted: Sheet, items: [Item]) -> Text {
  var rows: List<List<Text>> = [["Size", "Stock", "Listed as", "Note"]]
  for name, size in converted.sizes {
    matches = stock.within(items, size.drawn.limits)
    if matches.is_empty() { rows.push([name, "(none)"]) }
    for item in matches {
      rows.push([name, item.name, item.written, cautions(item, size)])
    }
  }

  "Stock within the drawn limits\n" + unicode.format_table(rows, [])
}

fn cautions(item: Item, size: Converted) -> Text {
  var notes = List<Text>()
  if not size.figures.limits.contains(item.limits) { notes.push("outside the converted limits") }

  if item.is_nominal { notes.push("no tolerance listed") }
  notes.join("; ")
}

fn as_drawn(dimension: Dimension, unit: Unit) -> Text {
  deviation = dimension.implied_deviation else return dimension.written
  "{dimension.written} (implied ±{unit.shortest(deviation)})"
}

fn figures_text(figures: Figures) -> Text {
  figures.unit.range(figures.limits.low, figures.limits.high, figures.places)
}

fn limits_text(limits: Limits, unit: Unit) -> Text { unit.span(limits.low, limits.high) }

pub fn percent(hundredths: Int) -> Text {
  number = "{hundredths / 100}.{(hundredths % 100).zero_pad(2)}"
  "{number.without_trailing_zeros()}%"
}
