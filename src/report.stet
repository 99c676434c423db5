// Lays out a converted drawing as plain tables.
import unicode
import ./conversion { Limits }
import ./drawing { Dimension }
import ./fit { Kind }
import ./length { Places, Unit, reads_as_range }
import ./sheet { ConvertedSize, Fit, Sheet }
import ./single { reads_as_single }
import ./stock { Item }

pub fn text(sheet: Sheet, stock_list: List<Item>?) -> Text {
  // No section that has something to say is left out.
  claim result.starts_with(sizes_section(sheet))
  claim sheet.fits.is_empty() or result.contains(fits_section(sheet))
  claim if stock_list is some(items) { result.ends_with(stock_section(sheet, items)) }

  var sections: List<Text> = [sizes_section(sheet)]
  if not sheet.fits.is_empty() { sections.push(fits_section(sheet)) }
  if stock_list is some(items) { sections.push(stock_section(sheet, items)) }
  sections.join("\n")
}

fn sizes_section(sheet: Sheet) -> Text {
  claim any unicode.format_table(rows, _) returned laid_out {
    rows.size > 0 and rows[1..] == size_rows(sheet) and result.ends_with(laid_out)
  }

  from = sheet.drawn_in
  to = from.other()
  headings: List<Text> = [
    "Size",
    "As drawn",
    "Limits ({from.symbol})",
    "Limits ({to.symbol})",
    "Lost",
    "Allowed",
  ]

  lines = [headings] + size_rows(sheet)
  "Sizes, from {from.plural} to {to.plural}\n"
    + unicode.format_table(lines, [:left, :left, :left, :left, :right, :right])
}

// Whether a cell reads as these two lengths, in any number of places.
spec fn shows_span(cell: [u8], low: Int, high: Int, unit: Unit) -> Bool {
  any places: Places { reads_as_range(cell, low, high, unit, places) }
}

spec fn shows_size(row: [Text], size: ConvertedSize, drawn_in: Unit) -> Bool {
  row.size == 6 and row[0] == size.drawn.name and match size.change {
    :narrowed(drawn, rounded) => {
      shows_span(row[2], drawn.low, drawn.high, drawn_in)
        and reads_as_range(
          row[3],
          rounded.limits.low,
          rounded.limits.high,
          rounded.unit,
          rounded.places,
        )
    }
    :rounded(drawn, rounded) => {
      reads_as_single(row[3], drawn.kind, rounded.length, rounded.unit, rounded.places)
        and any places: Places {
          reads_as_single(row[2], drawn.kind, drawn.length, drawn_in, places)
        }
    }
  }
}

fn size_rows(sheet: Sheet) -> List<List<Text>> {
  claim result.size == sheet.sizes.size
  claim every at, size in sheet.sizes.values() { shows_size(result[at], size, sheet.drawn_in) }

  sheet.sizes.map((_, size) => size_row(size, sheet.drawn_in))
}

fn size_row(size: ConvertedSize, from: Unit) -> List<Text> {
  claim shows_size(result, size, from)

  (before, after, lost) = match size.change {
    :narrowed(drawn, rounded) => {
      (
        from.span(drawn.low, drawn.high),
        rounded.text(),
        conversion.share_lost(drawn, rounded.limits),
      )
    }
    :rounded(drawn, rounded) => {
      (drawn.text(from), rounded.text(drawn.kind), Int(single.share_lost(drawn, rounded.length)))
    }
  }

  [size.drawn.name, as_drawn(size.drawn, from), before, after, percent(lost), percent(size.allowed)]
}

fn fits_section(sheet: Sheet) -> Text {
  claim any unicode.format_table(rows, _) returned laid_out {
    rows.size > 0 and rows[1..] == fit_rows(sheet) and result.ends_with(laid_out)
  }

  from = sheet.drawn_in
  to = from.other()
  headings: List<Text> = [
    "Shaft",
    "Hole",
    "As drawn ({from.symbol})",
    "Converted ({to.symbol})",
    "Fit",
  ]

  "Clearances, which are negative where the parts interfere\n"
    + unicode.format_table([headings] + fit_rows(sheet), [])
}

spec fn shows_fit(row: [Text], mating: Fit, drawn_in: Unit) -> Bool {
  row.size == 5
    and row[0] == mating.pair.shaft
    and row[1] == mating.pair.hole
    and shows_span(row[2], mating.drawn.least, mating.drawn.most, drawn_in)
    and shows_span(row[3], mating.converted.least, mating.converted.most, drawn_in.other())
    and names_kind(row[4], mating.drawn.kind(), mating.converted.kind())
}

spec fn names_kind(cell: [u8], drawn: Kind, converted: Kind) -> Bool {
  match (converted, drawn) {
    (:clearance, :clearance) => cell == "clearance"
    (:transition, :transition) => cell == "transition"
    (:interference, :interference) => cell == "interference"
    (:clearance, :transition) => cell == "clearance (drawn as transition)"
    (:interference, :transition) => cell == "interference (drawn as transition)"
    else => false
  }
}

fn fit_rows(sheet: Sheet) -> List<List<Text>> {
  claim result.size == sheet.fits.size
  claim every at, mating in sheet.fits { shows_fit(result[at], mating, sheet.drawn_in) }

  from = sheet.drawn_in
  sheet.fits.map(mating => [
    mating.pair.shaft,
    mating.pair.hole,
    from.span(mating.drawn.least, mating.drawn.most),
    from.other().span(mating.converted.least, mating.converted.most),
    kind_text(mating),
  ])
}

// A transition fit that only just overlaps can narrow to one of the other kinds.
fn kind_text(mating: Fit) -> Text {
  before = mating.drawn.kind()
  after = mating.converted.kind()
  if before == after { after.name } else { "{after.name} (drawn as {before.name})" }
}

fn stock_section(sheet: Sheet, items: [Item]) -> Text {
  claim any unicode.format_table(rows, _) returned laid_out {
    rows.size > 0
      and rows[1..] == sheet.sizes.values().flat_map(size => stock_rows(size, items))
      and result.ends_with(laid_out)
  }

  headings: List<Text> = ["Size", "Stock", "Listed as", "Note"]
  var matches = List<List<Text>>()
  for _, size in sheet.sizes { matches.append(stock_rows(size, items)) }
  "Stock within the drawn limits\n" + unicode.format_table([headings] + matches, [])
}

spec fn shows_item(row: [Text], item: Item, name: Str, converted: Limits) -> Bool {
  is_outside = item.limits.low < converted.low or item.limits.high > converted.high
  row.size == 4
    and row[0] == name
    and row[1] == item.name
    and row[2] == item.written
    and row[3].starts_with("outside the converted limits") == is_outside
    and row[3].ends_with("no tolerance listed") == item.is_nominal
}

spec fn lists_stock(
  rows: [List<Text>],
  items: [Item],
  name: Str,
  drawn: Limits,
  converted: Limits,
) -> Bool {
  good = items.filter(item => drawn.low <= item.limits.low and item.limits.high <= drawn.high)
  if good.is_empty() {
    rows is [[shown, "(none)"]] and shown == name
  } else {
    rows.size == good.size
      and every at, item in good { shows_item(rows[at], item, name, converted) }
  }
}

fn stock_rows(size: ConvertedSize, items: [Item]) -> List<List<Text>> {
  claim if size.change is :narrowed(drawn, rounded) and size.drawn.marks.symbol != :radius {
    lists_stock(result, items, size.drawn.name, drawn, rounded.limits)
  } else {
    result.is_empty()
  }

  if not size.drawn.can_mate() { return [] }
  :narrowed(drawn, rounded) = size.change else panic("a size that can mate has two limits")
  matches = stock.within(items, drawn)
  if matches.is_empty() { return [[size.drawn.name, "(none)"]] }
  matches.map(item => [size.drawn.name, item.name, item.written, cautions(item, rounded.limits)])
}

fn cautions(item: Item, converted: Limits) -> Text {
  var notes = List<Text>()
  if not converted.contains(item.limits) { notes.push("outside the converted limits") }

  if item.is_nominal { notes.push("no tolerance listed") }
  notes.join("; ")
}

fn as_drawn(dimension: Dimension, unit: Unit) -> Text {
  :limits(_, :implied(_, deviation)) = dimension.extent else return dimension.written
  "{dimension.written} (implied ±{unit.shortest(deviation)})"
}

pub fn percent(hundredths: Int) -> Text {
  number = "{hundredths / 100}.{(hundredths % 100).zero_pad(2)}"
  "{number.without_trailing_zeros()}%"
}
