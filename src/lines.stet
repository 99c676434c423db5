// What drawings and stock lists share: one entry on each line, and comments that begin with //.

pub data Line { number: Int, text: Text }

// Something in a file that its author has to mend.
pub data Mistake { line: Int, message: Text }

// Editors also end a line with any of these, and one that was missed would hide the next entry in a
// name or a comment. CR LF comes before CR, so that it counts once.
const other_endings: List<Text> = ["\r\n", "\r", "\u{b}", "\u{85}", "\u{2028}", "\u{2029}"]

fn with_line_feeds(file: Str) -> Text {
  var text: Text = file
  for ending in other_endings { text = text.replace(ending, "\n") }
  text
}

// Returns the lines that say something, without their comments.
pub fn entries(file: Str) -> List<Line> {
  var found = List<Line>()
  for index, line in with_line_feeds(file.trim_prefix("\u{feff}")).lines() {
    text = line.cut_text("//").0.trim()
    if not text.is_empty() { found.push(Line { number: index + 1, text }) }
  }

  found
}

pub fn Line.mistake(self, message: Str) -> Mistake { Mistake { line: @number, message } }
