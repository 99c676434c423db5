// What a drawing's size may be named.
import unicode
import ./implied
import ./keyword { Keyword }
import ./length { Unit }
import ./lines { Entry, Mistake }
import ./spelling

// Refuses a name that's missing, or that suggests that its entry would be misread as a size.
pub fn check(entry: Entry, name: Str, unit: Unit) {
  claim if fails Mistake { line, .. } { line == entry.line }

  if name.is_empty() { fail entry.mistake("a size needs a name before its colon") }
  if keyword_meant_by(name) is some(keyword) {
    fail entry.mistake("`{name}` can't name a size, so write that line as in `{keyword.example}`")
  }

  // Even the drawing's own unit counts, as in `bore (in)`, since a redrawing keeps the name.
  if spelling.has_unit_label(name) {
    fail entry.mistake(
      "`{name}` can't name a size, "
        + "so leave the unit out of the name, and write the figures in {unit.plural}"
    )
  }
}

// Returns the keyword whose line was meant, if this name reads like one. Read as a size,
// `tolerance .XX: .001` would leave later figures with a tolerance that the designer didn't choose.
// A name can still begin with a keyword, as `tolerance ring` does.
fn keyword_meant_by(name: Str) -> Keyword? {
  lowered = name.lower_ascii()
  words = unicode.words(lowered)
  if words.any(word => implied.parse_form(word) is some(:decimal(places)) and places > 0) {
    return :tolerance
  }

  match words {
    ["units"] => :units
    ["max-loss", ..] | ["max", "loss", ..] => :max_loss
    ["tolerance" | "tolerances", form, ..] if implied.parse_form(form) is not none => :tolerance
    ["fit", ..] if words.size == 1 or words.has("in") => :fit
    [.., "tolerance" | "tolerances"] => :tolerance
    else => none
  }
}
