// Reads a drawing's callouts, such as 4X Ø.250 THRU: a size, and the marks around it.
import ./length { Length, Unit, ticks_in }
import ./notation { Form, Written }
import ./single { Kind, Single }

const capitals = ascii_set_where(letter => letter is 'A'..='Z')

// What can be wrong with a callout, apart from its figures.
pub table Problem | message: Str {
  date_like
    | "put a date or a part number in a comment, after //, "
      + "or write a size's deviations with spaces, as in 20 0 -1"
  zero_count      | "a count has to be 1 or more, as in 4X"
  repeated_word   | "write THRU and TYP just once each"
  not_one_figure  | "a MAX, a MIN or a reference has just one figure, and no tolerance"
  zero_maximum    | "a MAX has to be above zero"
}

pub table Symbol | text: Str {
  diameter       | "Ø"
  diameter_sign  | "⌀"
  radius         | "R"
}

pub table Closing | word: Str {
  through         | "THRU"
  typical         | "TYP"
}

// The parts of a callout that change no limits. The count is kept as it was typed, with its X.
pub data Marks { count: Text? = none, symbol: Symbol? = none, closing: List<Closing> = [] }

// Writes a callout that has these marks.
pub fn Marks.around(self, size: Str) -> Text {
  count = if @count is some(typed) { "{typed} " } else { "" }
  closing = @closing.map(mark => " {mark.word}").join("")
  "{count}{@symbol?.text else ""}{size}{closing}"
}

pub type Stated = ranged(Written) | single(Single)
pub data Callout { marks: Marks, size: Stated }

pub fn parse(text: Str, unit: Unit) -> Callout {
  // The size is the one that its figures gave, and a tolerance is never dropped.
  claim if succeeds {
    last notation.parse_figures(_, read_in) returned written
      and read_in == unit
      and match result.size {
        :ranged(size) => size == written
        :single(size) => {
          written is :alone(figure)
            and size.length == figure.length
            and size.last_place == last_place(figure.form, unit)
        }
      }
  }

  if is_date_like(text.trim()) { fail Problem.date_like }
  (count, after_count) = cut_count(text.trim())
  (body, closing) = cut_closing(after_count)
  (inner, kind) = cut_kind(body)
  (symbol, figures) = cut_symbol(inner)
  marks = Marks { count, symbol, closing }
  written = notation.parse_figures(figures, unit)
  if kind is some(named) {
    return Callout { marks, size: :single(as_single(named, written, unit)) }
  }

  Callout { marks, size: :ranged(written) }
}

// 2027-01-07 would be read as 2027 with two deviations. Any mark, point or unit shows it's a size.
fn is_date_like(text: Str) -> Bool {
  text.count("-") == 2 and text.split('-').all(part => is_whole_number(part))
}

fn is_whole_number(text: Str) -> Bool {
  not text.is_empty() and text.bytes.all(byte => byte.is_digit())
}

fn as_single(kind: Kind, written: Written, unit: Unit) -> Single {
  :alone(figure) = written else fail Problem.not_one_figure
  if kind == :maximum and figure.length == 0 { fail Problem.zero_maximum }
  Single { kind, length: figure.length, last_place: last_place(figure.form, unit) }
}

fn last_place(form: Form, unit: Unit) -> Length {
  claim match form {
    :decimal(places) => result * 10.power(places) == ticks_in(unit)
    :fraction => result * 64 == ticks_in(:inch)
  }

  match form {
    :decimal(places) => unit.step(places)
    :fraction => Unit.inch.step(0) / 64
  }
}

fn cut_count(text: Str) -> (Text?, Str) {
  word = text.words().first() else return (none, text)
  number = word.strip_suffix("X") else return (none, text)
  if not is_whole_number(number) { return (none, text) }
  if number.bytes.all(byte => byte == '0') { fail Problem.zero_count }
  (word, text.trim_prefix(word).trim_start())
}

// Splits off the capitals that end the text, if there are any.
fn cut_last_word(text: Str) -> (Str, Str) {
  before = text.trim_end_chars(capitals)
  (before.trim_end(), text.trim_prefix(before))
}

fn cut_closing(text: Str) -> (Str, List<Closing>) {
  var rest = text, found = List<Closing>()
  loop {
    (before, word) = cut_last_word(rest)
    closing = Closing.all.first_where(known => known.word == word) else return (rest, found)
    if found.has(closing) { fail Problem.repeated_word }
    found.insert(0, closing)
    rest = before
  }
}

// Splits off a last word of MAX, MIN or REF, or a reference's brackets.
fn cut_kind(text: Str) -> (Str, Kind?) {
  if text.strip_prefix("(")?.strip_suffix(")") is some(inner) { return (inner.trim(), :reference) }
  (before, word) = cut_last_word(text)
  kind = Kind.all.first_where(known => known.word == word) else return (text, none)
  (before, kind)
}

fn cut_symbol(text: Str) -> (Symbol?, Str) {
  for symbol in Symbol.all {
    if text.strip_prefix(symbol.text) is some(rest) { return (symbol, rest) }
  }

  (none, text)
}

// Takes off a diameter's symbol, which is the only mark that a stock item's size may have.
pub fn without_diameter(text: Str) -> Str {
  (symbol, figures) = cut_symbol(text.trim_start())
  if symbol is some(:diameter | :diameter_sign) { figures } else { text }
}
