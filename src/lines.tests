import ./helpers { Ending }

table Content | text: Str           | entry: Str {
  blank       | " "                 | ""
  comment     | "// rod: 1 in"      | ""
  size        | "\tØ rod: 1 ±.1 "   | "Ø rod: 1 ±.1"
  commented   | "rod: 1 in // a//b" | "rod: 1 in"
}

test "each line's entry is found, with its number, however the lines end" (
  written: List<(Content, Ending)>,
  last: Content,
) {
  var file = "", expected = List<Line>(), number = 1
  for (content, ending) in written {
    file.add("{content.text}{ending.text}")
    expected.push(Line { number, entry: content.entry })
    number += ending.lines_ended
  }

  file.add(last.text)
  expected.push(Line { number, entry: last.entry })
  expect entries(file) == expected.filter(line => not line.entry.is_empty())
}
