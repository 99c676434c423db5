import ./drawing
import ./helpers { Ending, sample_drawing, sample_stock }
import ./report
import ./sheet
import ./stock

table Content | text: Str           | entry: Str {
  blank       | " "                 | ""
  comment     | "// rod: 1 in"      | ""
  size        | "\tØ rod: 1 ±.1 "   | "Ø rod: 1 ±.1"
  commented   | "rod: 1 in // a//b" | "rod: 1 in"
}

test "each line's entry is found, with its number, however the lines end" (
  written: List<(Content, Ending)>,
  last: Content,
) {
  var file = "", expected = List<Entry>(), number = 1
  for (content, ending) in written {
    file.add("{content.text}{ending.text}")
    expected.push(Entry { line: number, text: content.entry })
    number += ending.lines_ended
  }

  file.add(last.text)
  expected.push(Entry { line: number, text: last.entry })
  expect entries(file) == expected.filter(entry => not entry.text.is_empty())
}

// The report for a drawing and a stock list, or the first mistake without its line.
fn outcome(source: Str, list: Str) -> Text {
  report.text(sheet.convert(drawing.parse(source), none), stock.parse(list)) catch mistake {
    mistake.message
  }
}

test "a page break reads as a new line does, wherever it is in either kind of file" {
  source = sample_drawing.utf8_lossy()
  list = sample_stock.utf8_lossy()
  (is_drawing, characters) = each((true, source.char_list()), (false, list.char_list()))
  for at in 0..=characters.size {
    start = characters[..at].map(character => "{character}").join("")
    end = characters[at..].map(character => "{character}").join("").trim_prefix("\n")
    paged = "{start}\u{c}{end}"
    plain = "{start}\n{end}"
    if is_drawing {
      expect outcome(paged, list) == outcome(plain, list)
    } else {
      expect outcome(source, paged) == outcome(source, plain)
    }
  }
}

test "any entry that's commented out with # or -- is refused at its line" {
  marker =
    each("", " ", "\t ", "// sheet 1\u{c}") + each("#", "# ", "##", "#\t1", "--", "-- ", "--1")
  advice = "a comment begins with //"
  written: List<Text> = [
    "units in",
    "max-loss 5%",
    "tolerance .XX ±.01",
    "pin: .49 in",
    "bore: .50 in",
    "fit pin in bore",
  ]

  for at, entry in written {
    for rest in [entry, "", "// 1", ".5 rod: .5 in", "a: .5//.4 in"] {
      source = (written[..at].list() + ["{marker}{rest}"] + written[at + 1..].list()).join("\n")
      expect drawing.parse(source) fails Mistake { line, message }
        and line == at + 1
        and message.starts_with(advice)
      list = "rod: .5 in\n".repeat(at) + "{marker}{rest}\nbar: 1 in"
      expect stock.parse(list) fails Mistake { line, message }
        and line == at + 1
        and message.starts_with(advice)
    }
  }
}

test "an entry that's commented out is reported only if it's the first mistake" {
  expect drawing.parse("units in\na: 1 ±0\n# b: 1.0") fails Mistake { line: 2, .. }
  expect stock.parse("rod\n-- bar: 1 in") fails Mistake { line: 1, .. }
}

test "a name may begin with # and a digit, or have # or -- later on, in either kind of file" {
  name = each("#{each(0..10)} screw", "-A- datum", "- - pin", "pin # 2", "pin -- old", "; pin")
  expect drawing.parse("units in\n {name}: .500 // # --").dimensions.keys() == [name]
  expect stock.parse("// # bars\n\t{name}: .5 in").map(item => item.name) == [name]
}
