// What the tests of several modules share.
import ./lines { Mistake }

pub const sample_drawing: [u8] = embed "../samples/bracket.txt"
pub const sample_stock: [u8] = embed "../samples/stock.txt"

// The line and the message of the mistake that `parse` finds in a file.
pub fn refusal<T>(parse: fn(Str) -> T fails Mistake, file: Str) -> Text {
  _ = parse(file) catch mistake { return "{mistake.line}: {mistake.message}" }
  "accepted"
}

pub table Ending      | text: Str   | lines_ended: Int {
  line_feed           | "\n"        | 1
  windows             | "\r\n"      | 1
  carriage_return     | "\r"        | 1
  vertical_tab        | "\u{b}"     | 1
  next_line           | "\u{85}"    | 1
  line_separator      | "\u{2028}"  | 1
  paragraph_separator | "\u{2029}"  | 1
  page_break          | "\u{c}"     | 0
  page_break_in_crlf  | "\r\u{c}\n" | 2
}

// A drawing with every kind of callout.
pub const cover_plate = """
  // Cover plate
  units in
  tolerance .XX ±.01
  tolerance .XXX ±.005
  tolerance fraction ±1/64
  width: 2.50
  plate: 3/8
  holes: 4X Ø.250 THRU
  corners: 4X R.25 TYP
  fillet: R.03 MAX
  wall: .255 MIN
  overall: (3.27)
  bore: Ø.5010/.5000 THRU, max-loss 2%
  pin: Ø.4995 +0 -.001
  fit pin in bore
  slot: 2X .375 +.004 -0 THRU TYP
  """
