// What the tests of several modules share.
import ./lines { Mistake }

pub const sample_drawing: [u8] = embed "../samples/bracket.txt"
pub const sample_stock: [u8] = embed "../samples/stock.txt"

// The line and the message of the mistake that `parse` finds in a file.
pub fn refusal<T>(parse: fn(Str) -> T fails Mistake, file: Str) -> Text {
  _ = parse(file) catch mistake { return "{mistake.line}: {mistake.message}" }
  "accepted"
}

pub table Ending      | text: Str   | lines_ended: Int {
  line_feed           | "\n"        | 1
  windows             | "\r\n"      | 1
  carriage_return     | "\r"        | 1
  vertical_tab        | "\u{b}"     | 1
  next_line           | "\u{85}"    | 1
  line_separator      | "\u{2028}"  | 1
  paragraph_separator | "\u{2029}"  | 1
  page_break          | "\u{c}"     | 0
  page_break_in_crlf  | "\r\u{c}\n" | 2
}
