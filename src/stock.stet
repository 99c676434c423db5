// Reads a stock list, and finds the items that fall within a size's limits.
import ./callout
import ./conversion { Limits }
import ./length { Length }
import ./lines { Entry }
import ./notation
import ./spelling

// Decimal places imply nothing about a supplier's tolerance. So an item that's listed without one
// is nominal, and both of its limits are its one figure.
pub data Item { name: Text, written: Text, limits: Limits, is_nominal: Bool }

pub fn parse(file: Str) -> List<Item> {
  claim if succeeds {
    last lines.entries returned found and result.size == found.size
  }

  lines.entries(file).map(entry => {
    parse_item(entry) catch notation.Problem(problem) { fail entry.mistake(problem.message) }
  })
}

fn parse_item(entry: Entry) -> Item {
  // An item has all of the tolerance that was listed, and no other.
  claim if succeeds {
    last notation.parse_figures returned size and match size {
      :toleranced(limits, _) => result.limits == limits and not result.is_nominal
      :alone(figure) =>
        result.limits.low == figure.length == result.limits.high and result.is_nominal
    }
  }

  (before, after) = entry.checked_text().cut(':')
  name = before.trim()
  size = after else fail entry.mistake("expected an item, as in `ground rod: 12 +0 -0.011 mm`")
  if size.has(':') {
    fail entry.mistake(
      "an item has just one colon, "
        + "so put the rest in a comment, as in `rod: .5 in // length: 36 in`"
    )
  }

  if name.is_empty() { fail entry.mistake("an item needs a name before its colon") }
  unit = spelling.unit_named_in(size) else fail entry.mistake("`{name}` needs a unit, `in` or `mm`")

  written = size.words().list().join(" ")
  match notation.parse_figures(callout.without_diameter(size), unit) {
    :toleranced(limits, _) => Item { name, written, limits, is_nominal: false }
    :alone(figure) => {
      Item {
        name,
        written,
        limits: Limits { low: figure.length, high: figure.length },
        is_nominal: true,
      }
    }
  }
}

pub fn within(items: [Item], limits: Limits) -> List<Item> {
  claim result
    == items.filter(item => limits.low <= item.limits.low and item.limits.high <= limits.high)

  // However a piece of the listed stock comes out, it makes a good part.
  claim every item in result {
    every piece: Length {
      if item.limits.low <= piece <= item.limits.high { limits.low <= piece <= limits.high }
    }
  }

  items.filter(item => limits.contains(item.limits))
}
