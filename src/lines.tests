table Ending          | text: Str   | lines_ended: Int {
  line_feed           | "\n"        | 1
  windows             | "\r\n"      | 1
  carriage_return     | "\r"        | 1
  vertical_tab        | "\u{b}"     | 1
  next_line           | "\u{85}"    | 1
  line_separator      | "\u{2028}"  | 1
  paragraph_separator | "\u{2029}"  | 1
  page_break          | "\u{c}"     | 0
  page_break_in_crlf  | "\r\u{c}\n" | 2
}

table Content | text: Str           | entry: Str {
  blank       | " "                 | ""
  comment     | "// rod: 1 in"      | ""
  size        | "\tØ rod: 1 ±.1 "   | "Ø rod: 1 ±.1"
  commented   | "rod: 1 in // a//b" | "rod: 1 in"
}

test "each line's entry is found, with its number, however the lines end" (
  written: List<(Content, Ending)>,
  last: Content,
) {
  var file = "", expected = List<Line>(), number = 1
  for (content, ending) in written {
    file.add("{content.text}{ending.text}")
    expected.push(Line { number, entry: content.entry })
    number += ending.lines_ended
  }

  file.add(last.text)
  expected.push(Line { number, entry: last.entry })
  expect entries(file) == expected.filter(line => not line.entry.is_empty())
}
