table Ending          | text: Str {
  line_feed           | "\n"
  windows             | "\r\n"
  carriage_return     | "\r"
  vertical_tab        | "\u{b}"
  next_line           | "\u{85}"
  line_separator      | "\u{2028}"
  paragraph_separator | "\u{2029}"
}

table Content | text: Str           | entry: Str {
  blank       | " "                 | ""
  comment     | "// rod: 1 in"      | ""
  size        | "\tØ rod: 1 ±.1 "   | "Ø rod: 1 ±.1"
  commented   | "rod: 1 in // a//b" | "rod: 1 in"
}

test "each line's entry is found, with its number, however the lines end" (
  written: List<(Content, Ending)>,
  last: Content,
) {
  var file = "", expected = List<Line>()
  for index, (content, ending) in written {
    file.add("{content.text}{ending.text}")
    expected.push(Line { number: index + 1, entry: content.entry })
  }

  file.add(last.text)
  expected.push(Line { number: written.size + 1, entry: last.entry })
  expect entries(file) == expected.filter(line => not line.entry.is_empty())
}
