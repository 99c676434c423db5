// The converted drawing, with and without --centered.
import server/scenarios { run_command, write_file }
import ../helpers { cover_plate }
import ../main { printed, refused, with_tool }

test "an inch drawing is redrawn in millimeters" with scenarios {
  with_tool(() => {
    write_file("part.txt", cover_plate)
    expect run_command("part.txt --redraw") == printed("""
      units mm
      width: 63.50 ±0.25
      plate: 9.53 +0.39 -0.40
      holes: 4X Ø6.35 ±0.12 THRU
      corners: 4X R6.4 +0.2 -0.3 TYP
      fillet: R0.76 MAX
      wall: 6.477 MIN
      overall: 83.06 REF
      bore: Ø12.700 to 12.725 THRU
      pin: Ø12.687 0 -0.025
      slot: 2X 9.525 +0.101 0 THRU TYP
      fit pin in bore
      """)
  })
}

test "a metric drawing is redrawn in inches, under the option's allowance" with scenarios {
  with_tool(() => {
    input = """
      units mm
      bore: Ø20 +0.021/0
      shaft: Ø20 -0.007 -0.020
      key: 6 0 -0.03
      length: 100 ±0.3
      relief: R1 MAX
      thread: 20 MIN
      circle: 2X (Ø75) TYP
      fit shaft in bore
      """
    expect run_command("--redraw --max-loss 25%", input: input) == printed("""
      units in
      bore: Ø0.7875 +0.0007 0
      shaft: Ø0.7874 -0.0003 -0.0007
      key: 0.2362 0 -0.0011
      length: 3.937 ±0.011
      relief: R0.03 MAX
      thread: 0.79 MIN
      circle: 2X Ø2.95 REF TYP
      fit shaft in bore
      """)
  })
}

test "a drawing from Windows is redrawn with its marks, and a tab after a shaft's `in`"
    with scenarios {
  with_tool(() => {
    write_file(
      "part.txt",
      "\u{feff}units millimetres\r\ndowel 1/2 in: ⌀12.7 mm 0 -0.02\r\n"
        + "bore: 2X ⌀12.7 +0.027/0 TYP THRU\r\nfit dowel 1/2 in\t in bore\r\n",
    )
    expect run_command("part.txt --redraw") == printed("""
      units in
      dowel 1/2 in: ⌀0.50000 0 -0.00078
      bore: 2X ⌀0.500 +0.001 0 TYP THRU
      fit dowel 1/2 in\t in bore
      """)
  })
}

test "a size with too many places is refused only when it's redrawn" with scenarios {
  with_tool(() => {
    write_file("part.txt", "units mm\nwidth: 40 ±0.2\ngauge: 10 ±0.000000000001\n")
    expect run_command("part.txt").exit_code == 0
    expect run_command("part.txt --redraw") == refused(
      1,
      "part.txt:3: `gauge` needs 15 decimal places in inches, and a drawing can have only 12",
    )
  })
}

test "mistakes are refused in the same way with --redraw" with scenarios {
  with_tool(() => {
    for mistaken in ["a: wide", "a: 0 MAX", "fit a in gauge", "a: 10 to 11, max-loss 0%"] {
      input = "units mm\ngauge: 10 ±0.000000000001\n{mistaken}"
      plain = run_command("", input: input)
      expect plain.exit_code == 1 and plain.stderr.contains("standard input:3:")
      expect run_command("--redraw", input: input) == plain
      expect run_command("--redraw --centered", input: input) == plain
    }
  })
}

test "an inch drawing is redrawn with and without --centered" with scenarios {
  with_tool(() => {
    write_file(
      "part.txt",
      """
        // Cover plate
        units in
        tolerance .XX ±.01
        width: 2.50
        bolt holes: 4X Ø.266 +.005 -.001 THRU
        bore: Ø.7508/.7500 THRU
        boss: Ø.7490 +.0000 -.0005
        groove: 2X .139 +.005 -0 TYP
        fit boss in bore
        """,
    )
    expect run_command("part.txt --redraw --centered") == printed("""
      units mm
      width: 63.50 ±0.25
      bolt holes: 4X Ø6.81 ±0.07 THRU
      bore: Ø19.06 ±0.01 THRU
      boss: Ø19.018 ±0.006
      groove: 2X 3.594 ±0.063 TYP
      fit boss in bore
      """)
    expect run_command("part.txt --redraw") == printed("""
      units mm
      width: 63.50 ±0.25
      bolt holes: 4X Ø6.76 +0.12 -0.02 THRU
      bore: Ø19.05 to 19.07 THRU
      boss: Ø19.024 0 -0.012
      groove: 2X 3.531 +0.126 0 TYP
      fit boss in bore
      """)
  })
}

test "a metric drawing is centered in inches, under the option's allowance" with scenarios {
  with_tool(() => {
    input = """
      units mm
      bore: Ø25 +0.033/0
      shaft: Ø25 -0.007 -0.020
      fit shaft in bore
      collar: Ø30 +0.035 +0.022
      length: 100 ±0.3
      """
    expect run_command("--centered --max-loss 25% --redraw", input: input) == printed("""
      units in
      bore: Ø0.9849 ±0.0006
      shaft: Ø0.9837 ±0.0002
      collar: Ø1.1822 ±0.0002
      length: 3.937 ±0.011
      fit shaft in bore
      """)
  })
}

test "only the sizes with two limits are centered" with scenarios {
  with_tool(() => {
    input = """
      units in
      fillet: R.03 MAX
      wall: .255 MIN
      overall: 2X (3.27) TYP
      corner: 4X R.125 +.010 -0
      blank: 10 +2 -0
      gap: 0 +.008 -0
      """
    expect run_command("--redraw --centered", input: input) == printed("""
      units mm
      fillet: R0.76 MAX
      wall: 6.477 MIN
      overall: 2X 83.06 REF TYP
      corner: 4X R3.30 ±0.12
      blank: 279 ±25
      gap: 0.1 ±0.1
      """)
  })
}

test "a centered size keeps its own allowance" with scenarios {
  with_tool(() => {
    input = "units in\nbolt hole: Ø.266 +.005 -.001\ndowel hole: Ø.266 +.005 -.001, max-loss 2%\n"
    expect run_command("--redraw --centered", input: input)
      == printed("units mm\nbolt hole: Ø6.81 ±0.07\ndowel hole: Ø6.807 ±0.076")
  })
}

test "a drawing that can't be centered is refused at its line" with scenarios {
  with_tool(() => {
    write_file("part.txt", "units in\nbore: Ø.7500/.7508\nfillet: R.03 MAX\nfit fillet in bore\n")
    expect run_command("part.txt --redraw --centered") == refused(
      1,
      "part.txt:4: `fillet` is a radius, MAX, MIN or reference, so it can't be in a fit",
    )
    write_file("part.txt", "units in\nbore: Ø.7500/.7508\ngauge: 0 to .000000000001\n")
    expect run_command("part.txt --redraw").exit_code == 0
    expect run_command("part.txt --redraw --centered") == refused(
      1,
      "part.txt:3: `gauge` needs 13 decimal places in millimeters to be centered, "
        + "and a drawing can have only 12",
    )
  })
}

test "a middle has one more place only where it needs one" with scenarios {
  with_tool(() => {
    write_file("part.txt", "units in\nbore: Ø.5000/.5010\nplate: 3/8 ±1/64\ngap: 0 to .04\n")
    expect run_command("part.txt --redraw --centered") == printed("""
      units mm
      bore: Ø12.7125 ±0.0125
      plate: 9.525 ±0.395
      gap: 0.5 ±0.5
      """)
  })
}

test "a middle that needs a 13th place is refused, though the sizes above it are fine"
    with scenarios {
  with_tool(() => {
    write_file("part.txt", "units in\nbore: .500\ngauge: 0 to .000000000001\n")
    expect run_command("part.txt --redraw --centered") == refused(
      1,
      "part.txt:3: `gauge` needs 13 decimal places in millimeters to be centered, "
        + "and a drawing can have only 12",
    )
  })
}
