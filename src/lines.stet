// What drawings and stock lists share: one entry on each line, and comments that begin with //.

pub data Line { number: Int, text: Text }

// Something in a file that its author has to mend.
pub data Mistake { line: Int, message: Text }

// Returns the lines that say something, without their comments.
pub fn entries(file: Str) -> List<Line> {
  var found = List<Line>()
  for index, line in file.trim_prefix("\u{feff}").lines() {
    text = line.cut_text("//").0.trim()
    if not text.is_empty() { found.push(Line { number: index + 1, text }) }
  }

  found
}

pub fn Line.mistake(self, message: Str) -> Mistake { Mistake { line: @number, message } }
