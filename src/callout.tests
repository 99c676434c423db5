fn marks_of(text: Str) -> Marks { parse(text, :inch).marks }

test "a count, a symbol and closing words" {
  expect marks_of(".250") == Marks {}
  expect marks_of(each("4X Ø.250 THRU", " 4X\tØ .250THRU "))
    == Marks { count: "4X", symbol: :diameter, closing: [:through] }
  expect marks_of("12X R1/4 TYP") == Marks { count: "12X", symbol: :radius, closing: [:typical] }
  expect marks_of("⌀.25 THRU TYP")
    == Marks { symbol: :diameter_sign, closing: [:through, :typical] }
  expect marks_of(".25 TYP THRU") == Marks { closing: [:typical, :through] }
}

test "marks change no limits" {
  size =
    each("2", "1 1/2", "1-1/2 in", ".25 ±.01", "3/8 +1/64 -0", "12 0 -.04", ".502/.500", "1 to 2")
  marked =
    "{each("", "2X ")}{each("", "Ø", "⌀", "R")}{size}{each("", " THRU", " TYP", " THRU TYP")}"
  expect parse(marked, :inch).size == :ranged(notation.parse_figures(size, :inch))
}

test "a diameter's symbol can be taken off by itself, and no other mark can" {
  size = notation.parse_figures(without_diameter(each("Ø.5", "⌀ .5 in", " Ø.5", ".5")), :inch)
  expect size is :alone(figure) and figure.length * 2 == Unit.inch.step(0)
  expect notation.parse_figures(
    without_diameter(each("R.5", "ØØ.5", "Ø⌀.5", "2X Ø.5")),
    :inch,
  ) fails :not_a_size
}

test "a mark that's out of place, or not in capitals, is refused" {
  expect marks_of(
    each("4X.25", "4XØ.25", "4 X .25", "4x .25", "X .25", "1.5X .25", "4X", "2X 2X 1")
  ) fails :not_a_size
  expect marks_of(
    each("r.25", "RØ.25", "ØR.25", "ØØ.25", "R4X .25", ".25 R", "R")
  ) fails :not_a_size
  expect marks_of(
    each(".25 thru", ".25 THRUTYP", "THRU .25", ".25 THRU ±.01", ".25 THRU ALL", "TYP")
  ) fails :not_a_size
  expect marks_of("{each("0", "00")}X .25") fails :zero_count
  expect marks_of(each(".25 TYP TYP", ".25 THRU TYP THRU")) fails :repeated_word
}

fn single_of(text: Str) -> Text {
  :single(size) = parse(text, :inch).size else return "ranged"
  "{Unit.inch.shortest(size.length)} {size.kind.word} by {Unit.inch.shortest(size.last_place)}"
}

test "a MAX, a MIN and a reference, with the last place of each" {
  expect single_of(each(".03 MAX", "R.03MAX", "4X R0.03 in MAX TYP")) == "0.03 MAX by 0.01"
  expect single_of(each(".250 MIN", "Ø.250 MIN THRU")) == "0.25 MIN by 0.001"
  expect single_of(each("1.50 REF", "(1.50)", "( Ø 1.50\" )", "2X (R1.50) TYP"))
    == "1.5 REF by 0.01"
  expect single_of("20 MIN") == "20 MIN by 1"
  expect single_of(each("1 1/8 MAX", "1-1/8 MAX")) == "1.125 MAX by 0.015625"
  expect single_of("(1/128)") == "0.0078125 REF by 0.015625"
}

test "a reference in brackets keeps its marks" {
  expect marks_of("2X (Ø75) TYP") == Marks { count: "2X", symbol: :diameter, closing: [:typical] }
}

test "a tolerance beside a MAX, a MIN or a reference is refused" {
  size = each(".25 ±.01", ".25 ±0", ".25 +.01 -0", ".25/.26", ".25 to .26")
  expect single_of(each("{size} {each(Kind.all).word}", "({size})")) fails :not_one_figure
  expect single_of(
    "{each(".25 MAX", ".25 MIN", ".25 REF", "(.25)")} {each("±.01", "+.01 -0")}"
  ) fails :not_a_size
}

test "only a MAX can't be zero" {
  expect single_of("{each("0", ".000", "0/64")} MAX") fails :zero_maximum
  expect single_of("0 MIN") == "0 MIN by 1"
  expect single_of("(.0)") == "0 REF by 0.1"
}

test "a MAX, a MIN or a bracket that's out of place is refused" {
  expect single_of(
    each("MAX", "MAX .03", ".03 max", ".03 Max", ".03 MAX MIN", ".25 THRU MIN")
  ) fails :not_a_size
  expect single_of(
    each("()", "(1.5", "1.5)", "((1.5))", "(1.5) REF", "(1.5 MAX)")
  ) fails :not_a_size
  expect single_of(each("Ø(1.5)", "(2X 1.5)", "(1.5 TYP)")) fails :not_a_size
}

table Piece | text: Str {
  count     | "4X"
  space     | " "
  diameter  | "Ø"
  radius    | "R"
  zero      | "0"
  figure    | ".25"
  both      | "±"
  open      | "("
  close     | ")"
  maximum   | "MAX"
  through   | "THRU"
}

test "any jumble is read or refused, without a panic" (pieces: List<Piece>, unit: Unit) {
  _ = parse(pieces.map(piece => piece.text).join(""), unit) catch _ { return }
}
