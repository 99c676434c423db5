// How either kind of file is cut into entries: its comments, its page breaks and its encoding.
import sim
import server/scenarios { run_command, write_file }
import ../helpers { Ending }
import ../main { printed, refused, with_tool }
import ../notation

test "a doubled slash doesn't drop a limit" with scenarios {
  with_tool(() => {
    advice = "write one slash between figures, as in .5010/.5000, or a space before a comment's //"
    write_file("part.txt", "units in\npin: .4985/.4995\nbore: .5010//.5000\n")
    expect run_command("part.txt") == refused(1, "part.txt:3: {advice}")
    write_file("pins.txt", "// dowels\npin: 9.98 mm +0.02//0\n")
    expect run_command("plate --stock pins.txt") == refused(1, "pins.txt:2: {advice}")
  })
}

test "a size or an item that's commented out with # or -- isn't read" with scenarios {
  with_tool(() => {
    advice = "a comment begins with //, and a name can't begin with -- or with # and no digit"
    write_file("part.txt", "units in\n#10 screw: .201\n  # pin: .490\npin: .495\n")
    expect run_command("part.txt --redraw") == refused(1, "part.txt:3: {advice}")
    write_file("part.txt", "units in\npin: .500\n")
    write_file("bar.txt", "#7 drill: .201 in\n-- rod: .5 in\n")
    expect run_command("part.txt --stock bar.txt") == refused(1, "bar.txt:2: {advice}")
  })
}

const not_utf8 = "this line isn't UTF-8, so save the file as UTF-8 text"

test "a file that isn't UTF-8 is refused at its line" with scenarios {
  with_tool(() => {
    write_file("part.txt", concat(["units in\r\nbore: .500 ", [u8(0xb1)], ".001"]))
    expect run_command("part.txt") == refused(1, "part.txt:2: {not_utf8}")
    write_file("latin", [u8(0xb1)])
    expect run_command("latin") == refused(1, "latin:1: {not_utf8}")
  })
}

// None of these is empty, so a CR and an LF that end two lines never make one CR LF.
table AnyLine | text: Str {
  blank       | " "
  comment     | "// Ø ±"
  units       | "units in"
  size        | "rod: .5 ±.001 in"
  mistaken    | "rod"
  doubled     | "rod: .5//.4 in"
}

// Windows-1252's ± and ellipsis, UTF-16's mark, a character that's cut off, an overlong LF and a
// surrogate.
const bad_bytes: List<List<u8>> = [
  [0xb1],
  [0x85],
  [0xff, 0xfe],
  [0xe2, 0x80],
  [0xc0, 0x8a],
  [0xed, 0xa0, 0x80],
]

test "the first line with bytes that aren't UTF-8 is named, before any other mistake" (
  earlier: List<AnyLine>,
) with scenarios {
  with_tool(() => {
    endings = Ending.all.filter(ending => ending.lines_ended == 1)
    var start: Text = sim.one_of(["", "\u{feff}"])
    for line in earlier { start.add("{line.text}{sim.one_of(endings).text}") }
    start.add(sim.one_of(["", "rod: .5 ", "rod: .5 in // ±"]))
    bad = sim.one_of(bad_bytes)
    end = if Sim.below(2) == 0 { bad } else { concat([bad, ".001\n", bad, "\n"]) }
    file = concat([start, end])
    write_file("bad", file)

    message = "{earlier.size + 1}: {not_utf8}"
    expect run_command("bad") == refused(1, "bad:{message}")
    expect run_command("", input: file) == refused(1, "standard input:{message}")
    expect run_command("plate --stock bad") == refused(1, "bad:{message}")
  })
}

test "a page break after a comment doesn't hide what follows it" with scenarios {
  with_tool(() => {
    write_file(
      "part.txt",
      "units in\n// sheet 1\u{c}tolerance .XX ±.001\nbore: 2.50 // reamed\u{c}pin: 2.49\n\u{c}\n"
        + "#10 screw: .201 +.004 -.001\u{c}10 mm socket: 2.000-.001-.003\n"
        + "blank: 20 -0-1 // sawn\u{c}fit pin in bore\n",
    )
    write_file(
      "stock.txt",
      "// drills\u{c}#7 drill (in): .201 in\nbar: 63.5 ±0.01 mm // ground\u{c}",
    )
    expect run_command("part.txt --stock stock.txt") == printed("""
      Sizes, from inches to millimeters
      Size          As drawn               Limits (in)     Limits (mm)        Lost  Allowed
      bore          2.50 (implied ±0.001)  2.499 to 2.501  63.475 to 63.525  1.58%      10%
      pin           2.49 (implied ±0.001)  2.489 to 2.491  63.221 to 63.271  1.58%      10%
      #10 screw     .201 +.004 -.001       0.200 to 0.205  5.08 to 5.20      5.52%      10%
      10 mm socket  2.000-.001-.003        1.997 to 1.999  50.724 to 50.774  1.58%      10%
      blank         20 -0-1                19 to 20        483 to 508        1.58%      10%

      Clearances, which are negative where the parts interfere
      Shaft  Hole  As drawn (in)   Converted (mm)  Fit
      pin    bore  0.008 to 0.012  0.204 to 0.304  clearance

      Stock within the drawn limits
      Size          Stock          Listed as      Note
      bore          bar            63.5 ±0.01 mm
      pin           (none)
      #10 screw     #7 drill (in)  .201 in        no tolerance listed
      10 mm socket  (none)
      blank         (none)
      """)
  })
}

test "a page break adds nothing to a mistake's line number" with scenarios {
  with_tool(() => {
    write_file("part.txt", "units in\n\u{c}\nwidth: 2.50 // sheet 1\u{c}bore: oops\n")
    expect run_command("part.txt")
      == refused(1, "part.txt:3: {notation.Problem.not_a_size.message}")
    write_file("part.txt", concat(["units in\n\u{c}\n// sheet 1\u{c}bore: .5 ", [u8(0xb1)], ".1"]))
    expect run_command("part.txt") == refused(1, "part.txt:3: {not_utf8}")
  })
}
