// Reads a drawing's callouts, such as 4X Ø.250 THRU: a size, and the marks around it.
import ./length { Unit }
import ./notation { Problem, Written }

const capitals = ascii_set_where(letter => letter is 'A'..='Z')

pub table Symbol | text: Str {
  diameter       | "Ø"
  diameter_sign  | "⌀"
  radius         | "R"
}

pub table Closing | word: Str {
  through         | "THRU"
  typical         | "TYP"
}

// The parts of a callout that change no limits. The count is kept as it was typed, with its X.
pub data Marks { count: Text? = none, symbol: Symbol? = none, closing: List<Closing> = [] }

pub data Callout { marks: Marks, size: Written }

pub fn parse(text: Str, unit: Unit) -> Callout {
  claim if succeeds {
    last notation.parse_figures(_, read_in) returned size
      and read_in == unit
      and result.size == size
  }

  (count, after_count) = cut_count(text.trim())
  (body, closing) = cut_closing(after_count)
  (symbol, figures) = cut_symbol(body)
  Callout { marks: Marks { count, symbol, closing }, size: notation.parse_figures(figures, unit) }
}

fn cut_count(text: Str) -> (Text?, Str) {
  word = text.words().first() else return (none, text)
  number = word.strip_suffix("X") else return (none, text)
  if number.is_empty() or not number.bytes.all(byte => byte.is_digit()) { return (none, text) }
  if number.bytes.all(byte => byte == '0') { fail Problem.zero_count }
  (word, text.trim_prefix(word).trim_start())
}

// Splits off the capitals that end the text, if there are any.
fn cut_last_word(text: Str) -> (Str, Str) {
  before = text.trim_end_chars(capitals)
  (before.trim_end(), text.trim_prefix(before))
}

fn cut_closing(text: Str) -> (Str, List<Closing>) {
  var rest = text, found = List<Closing>()
  loop {
    (before, word) = cut_last_word(rest)
    closing = Closing.all.first_where(known => known.word == word) else return (rest, found)
    if found.has(closing) { fail Problem.repeated_word }
    found.insert(0, closing)
    rest = before
  }
}

fn cut_symbol(text: Str) -> (Symbol?, Str) {
  symbol = Symbol.all.first_where(known => text.starts_with(known.text)) else return (none, text)
  (symbol, text.trim_prefix(symbol.text))
}
