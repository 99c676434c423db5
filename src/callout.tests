fn marks_of(text: Str) -> Marks { parse(text, :inch).marks }

test "a count, a symbol and closing words" {
  expect marks_of(".250") == Marks {}
  expect marks_of(each("4X Ø.250 THRU", " 4X\tØ .250THRU "))
    == Marks { count: "4X", symbol: :diameter, closing: [:through] }
  expect marks_of("12X R1/4 TYP") == Marks { count: "12X", symbol: :radius, closing: [:typical] }
  expect marks_of("⌀.25 THRU TYP")
    == Marks { symbol: :diameter_sign, closing: [:through, :typical] }
  expect marks_of(".25 TYP THRU") == Marks { closing: [:typical, :through] }
}

test "marks change no limits" {
  size =
    each("2", "1 1/2", "1-1/2 in", ".25 ±.01", "3/8 +1/64 -0", "12 0 -.04", ".502/.500", "1 to 2")
  marked =
    "{each("", "2X ")}{each("", "Ø", "⌀", "R")}{size}{each("", " THRU", " TYP", " THRU TYP")}"
  expect parse(marked, :inch).size == notation.parse_size(size, :inch)
}

test "a mark that's out of place, or not in capitals, is refused" {
  expect marks_of(
    each("4X.25", "4XØ.25", "4 X .25", "4x .25", "X .25", "1.5X .25", "4X", "2X 2X 1")
  ) fails :not_a_size
  expect marks_of(
    each("r.25", "RØ.25", "ØR.25", "ØØ.25", "R4X .25", ".25 R", "R")
  ) fails :not_a_size
  expect marks_of(
    each(".25 thru", ".25 THRUTYP", "THRU .25", ".25 THRU ±.01", ".25 THRU ALL", "TYP")
  ) fails :not_a_size
  expect marks_of("{each("0", "00")}X .25") fails :zero_count
  expect marks_of(each(".25 TYP TYP", ".25 THRU TYP THRU")) fails :repeated_word
}
