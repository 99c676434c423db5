// Lays out a converted drawing as plain tables.
import unicode
import ./conversion { Figures, Limits }
import ./drawing { Dimension }
import ./length { Unit }
import ./sheet { Sheet }

pub fn text(converted: Sheet) -> Text { sizes_section(converted) }

fn sizes_section(converted: Sheet) -> Text {
  from = converted.drawn_in
  to = from.other()
  var rows: List<List<Text>> = [
    ["Size", "As drawn", "Limits ({from.symbol})", "Limits ({to.symbol})", "Lost", "Allowed"],
  ]

  for size in converted.sizes {
    rows.push([
      size.drawn.name,
      as_drawn(size.drawn, from),
      limits_text(size.drawn.limits, from),
      figures_text(size.figures),
      percent(conversion.share_lost(size.drawn.limits, size.figures.limits)),
      percent(size.allowed),
    ])
  }

  "Sizes, from {from.plural} to {to.plural}\n"
    + unicode.format_table(rows, [:left, :left, :left, :left, :right, :right])
}

fn as_drawn(dimension: Dimension, unit: Unit) -> Text {
  deviation = dimension.implied_deviation else return dimension.written
  "{dimension.written} (implied ±{unit.shortest(deviation)})"
}

fn figures_text(figures: Figures) -> Text {
  low = figures.unit.figure(figures.limits.low, figures.places)
  "{low} to {figures.unit.figure(figures.limits.high, figures.places)}"
}

fn limits_text(limits: Limits, unit: Unit) -> Text { unit.span(limits.low, limits.high) }

pub fn percent(hundredths: Int) -> Text {
  number = "{hundredths / 100}.{(hundredths % 100).zero_pad(2)}"
  "{number.without_trailing_zeros()}%"
}
