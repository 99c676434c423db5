// The words that begin a drawing's entries, other than its sizes.

pub table Keyword | text: Str   | example: Str {
  units           | "units"     | "units in"
  max_loss        | "max-loss"  | "max-loss 5%"
  tolerance       | "tolerance" | "tolerance .XX ±.01"
  fit             | "fit"       | "fit pin in bore"
}

pub fn Keyword.spelled(word: Str) -> Keyword? {
  Keyword.all.first_where(known => known.text == word)
}
