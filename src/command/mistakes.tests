// Mistakes in a drawing's sizes, and the lines that could be misread.
import server/scenarios { run_command, write_file }
import ../main { plate, printed, refused, with_tool }
import ../notation

test "a mistake names its line, and nothing else is printed" with scenarios {
  with_tool(() => {
    write_file("bad", "{plate}gap: .01 ±.02")
    expect run_command("bad") == refused(1, "bad:4: the lower limit is below zero")
    expect run_command("--max-loss 0%", input: "units mm\na: 10 to 11") == refused(
      1,
      "standard input:2: `a` has no exact figures in inches, so its max-loss can't be 0%",
    )
  })
}

test "a size that can't be converted at 0% is named only if the rest reads" with scenarios {
  with_tool(() => {
    input = "units mm\na: 10 ±0.1, max-loss 0%\n"
    expect run_command("", input: input).stderr.contains("standard input:2: ")
    expect run_command("", input: "{input}b: oops").stderr.contains("standard input:3: ")
  })
}

test "a line that can't be read is named before an earlier size that can't be converted"
    with scenarios {
  with_tool(() => {
    write_file("part.txt", "units mm\nwidth: 10 ±0.1, max-loss 0%\nbore: oops\n")
    expect run_command("part.txt")
      == refused(1, "part.txt:3: {notation.Problem.not_a_size.message}")
  })
}

test "a mistake with a MAX, a MIN or a reference names its line" with scenarios {
  with_tool(() => {
    write_file("part.txt", "units in\nbore: Ø.500 MIN\npin: Ø.498/.499\nfit pin in bore\n")
    expect run_command("part.txt") == refused(
      1,
      "part.txt:4: `bore` is a radius, MAX, MIN or reference, so it can't be in a fit",
    )
    write_file("part.txt", "units in\nfillet: R.03 MAX\nwall: .25 ±.01 MIN\n")
    expect run_command("part.txt")
      == refused(1, "part.txt:3: a MAX, a MIN or a reference has just one figure, and no tolerance")
    write_file("part.txt", "units mm\nmax-loss 0%\na: 12.7 MAX\nb: (12)\n")
    expect run_command("part.txt")
      == refused(1, "part.txt:4: `b` has no exact figures in inches, so its max-loss can't be 0%")
  })
}

test "a decimal with too many places isn't told that it's inexact" with scenarios {
  with_tool(() => {
    write_file("part.txt", "units in\nbore: .5000000000000 ±.001\n")
    expect run_command("part.txt")
      == refused(1, "part.txt:2: a decimal may have at most 12 decimal places")
    write_file("part.txt", "units in\nbore: 1/3 ±.001\n")
    expect run_command("part.txt")
      == refused(1, "part.txt:2: a figure has to be exact in 12 decimal places")
  })
}

test "a shortened limit in millimeters is refused, in either kind of file" with scenarios {
  with_tool(() => {
    advice = "write both limits in full, as in 24.95/24.98, 24.98/25.00 or 24.98 to 25"
    write_file("part.txt", "units mm\nwidth: 40 ±0.2\nbore: 24.95/98\n")
    expect run_command("part.txt") == refused(1, "part.txt:3: {advice}")
    write_file("pins.txt", "// dowels\npin: 9.98/10 mm\n")
    expect run_command("plate --stock pins.txt") == refused(1, "pins.txt:2: {advice}")
  })
}

test "a date isn't taken for a size" with scenarios {
  with_tool(() => {
    write_file("part.txt", "units in\nblank: 20+0-1\ndate: 2027-01-07\nbore: .500\n")
    expect run_command("part.txt --redraw") == refused(
      1,
      "part.txt:3: put a date or a part number in a comment, after //, "
        + "or write a size's deviations with spaces, as in 20 0 -1",
    )
  })
}

test "a general tolerance isn't taken for a size" with scenarios {
  with_tool(() => {
    write_file("part.txt", "units in\nGeneral Tolerance: .001\nbore: 2.50\n")
    expect run_command("part.txt") == refused(
      1,
      "part.txt:2: `General Tolerance` can't name a size, "
        + "so write that line as in `tolerance .XX ±.01`",
    )
  })
}

test "a unit in a size's name isn't ignored" with scenarios {
  with_tool(() => {
    write_file("part.txt", "units in\nwidth: 2.50\nbore (mm): 12.70\n")
    expect run_command("part.txt") == refused(
      1,
      "part.txt:3: `bore (mm)` can't name a size, "
        + "so leave the unit out of the name, and write the figures in inches",
    )
    write_file("part.txt", "units mm\nLength [MM] overall: 40 ±0.2\n")
    expect run_command("part.txt --redraw") == refused(
      1,
      "part.txt:2: `Length [MM] overall` can't name a size, "
        + "so leave the unit out of the name, and write the figures in millimeters",
    )
  })
}

test "`tolerance ring` is a name, full limits take a slash, and `//` can follow a figure"
    with scenarios {
  with_tool(() => {
    input = """
      units mm
      tolerance ring: 24.98/25.00
      bore: 25/24.98 // was 25//24.98
      slot: 24.98 to 25//milled
      seat: 20 +0.021/0
      """
    expect run_command("", input: input) == printed("""
      Sizes, from millimeters to inches
      Size            As drawn     Limits (mm)       Limits (in)          Lost  Allowed
      tolerance ring  24.98/25.00  24.98 to 25.00    0.98347 to 0.98425  0.94%      10%
      bore            25/24.98     24.98 to 25.00    0.98347 to 0.98425  0.94%      10%
      slot            24.98 to 25  24.98 to 25.00    0.98347 to 0.98425  0.94%      10%
      seat            20 +0.021/0  20.000 to 20.021  0.78741 to 0.78822  2.03%      10%
      """)
  })
}

test "`in.` isn't a unit on the `units` line" with scenarios {
  with_tool(() => {
    write_file("part.txt", "// Plate\nunits in.\nbore: .500\n")
    expect run_command("part.txt")
      == refused(1, "part.txt:2: a drawing begins with `units in` or `units mm`")
  })
}
