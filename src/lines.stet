// What drawings and stock lists share: lines that hold entries, and comments that begin with //.

// A size, a stock item or a keyword's line, without its comment.
pub type Entry { pub readonly line: Int, text: Text, has_doubled_slash: Bool = false }

// Something in a file that its author has to mend.
pub data Mistake { line: Int, message: Text }

// Editors also end a line with any of these, and one that was missed would hide the next entry in a
// name or a comment. CR LF comes before CR, so that it counts once.
const other_endings: List<Text> = ["\r\n", "\r", "\u{b}", "\u{85}", "\u{2028}", "\u{2029}"]

// A page break ends an entry and its comment too, but editors don't count it as a line's end. So
// several entries can be on the same line.
const form_feed = '\u{c}'

fn with_line_feeds(file: Str) -> Text {
  var text: Text = file
  for ending in other_endings { text = text.replace(ending, "\n") }
  text
}

// Refuses a file that isn't UTF-8, at the first line that has such bytes.
pub fn decode(file: [u8]) -> Str {
  claim fails == (file.utf8() is none)
  claim if succeeds { result.bytes == file }

  end = file.find_invalid_utf8() else file.size
  text = file[..end].utf8() else panic("it's UTF-8 up to the first invalid byte")
  if end == file.size { return text }
  fail Mistake {
    line: with_line_feeds(text).count("\n") + 1,
    message: "this line isn't UTF-8, so save the file as UTF-8 text",
  }
}

// Returns the file's entries, leaving out any that are blank or only a comment.
pub fn entries(file: Str) -> List<Entry> {
  var found = List<Entry>()
  for index, line in with_line_feeds(file.trim_prefix("\u{feff}")).lines() {
    for piece in line.split(form_feed) {
      (before, comment) = piece.cut_text("//")
      text = before.trim()
      if text.is_empty() { continue }
      has_doubled_slash = comment is some(after) and is_between_figures(before, after)
      found.push(Entry { line: index + 1, text, has_doubled_slash })
    }
  }

  found
}

// The // of .5010//.5000 may be a slip for one slash, and as a comment it would drop a limit.
fn is_between_figures(before: [u8], after: [u8]) -> Bool {
  before.last() is some('0'..='9') and after.first() is some('0'..='9' | '.')
}

// Other kinds of file begin a comment with # or --, but here it would be read as part of a name.
// `#10 screw` is a name.
fn looks_commented_out(entry: [u8]) -> Bool {
  entry.starts_with("--") or entry.starts_with("#") and entry.get(1) is not some('0'..='9')
}

// Refuses an entry whose comment may not be what its author meant. That's done here, and not by
// `entries`, so that mistakes in earlier entries come first.
pub fn Entry.checked_text(self) -> Str {
  if looks_commented_out(@text) {
    fail @mistake("a comment begins with //, and a name can't begin with -- or with # and no digit")
  }

  if @has_doubled_slash {
    fail @mistake(
      "write one slash between figures, as in .5010/.5000, or a space before a comment's //"
    )
  }

  @text
}

pub fn Entry.mistake(self, message: Str) -> Mistake { Mistake { line: @line, message } }
