// These tests run the real main on a simulated machine.
import server/scenarios { CommandResult, run_command, start_command, write_file }
import ./helpers { sample_drawing, sample_stock }

pub const plate = "units in\nwidth: 2.50 ±.01\nslot: 3/8 +1/64 -0, max-loss 0%\n"

pub fn with_tool(scene: fn()) {
  scenarios.run(main, autostart: false, files: [("plate", plate)], scene)
}

pub fn printed(text: Str) -> CommandResult { CommandResult { stdout: "{text}\n" } }

pub fn refused(exit_code: u8, message: Str) -> CommandResult {
  CommandResult { exit_code, stderr: "drawing-limits: {message}\n" }
}

test "a mistake names its line, and nothing else is printed" with scenarios {
  with_tool(() => {
    write_file("bad", "{plate}gap: .01 ±.02")
    expect run_command("bad") == refused(1, "bad:4: the lower limit is below zero")
    expect run_command("--max-loss 0%", input: "units mm\na: 10 to 11") == refused(
      1,
      "standard input:2: `a` has no exact figures in inches, so its max-loss can't be 0%",
    )
  })
}

test "files that can't be read, and wrong options" with scenarios {
  with_tool(() => {
    expect run_command("x") == refused(2, "\"x\": no such file or folder")
    for percent in ["100%", "0.1"] {
      result = run_command("plate --max-loss {percent}")
      expect result.exit_code == 2 and result.stderr.contains("must be from 0% to 99.99%")
    }
  })
}

test "a reader that goes away ends the tool with 141" with scenarios {
  with_tool(() => {
    process = start_command("plate")
    process.close_output()
    expect process.wait_for_exit(1m) == 141
  })
}

test "the samples give the report that's in the README" with scenarios {
  with_tool(() => {
    write_file("bracket", sample_drawing)
    write_file("stock", sample_stock)
    expect run_command("bracket --stock stock") == printed("""
      Sizes, from inches to millimeters
      Size       As drawn                 Limits (in)           Limits (mm)        Lost  Allowed
      width      2.50 (implied ±0.01)     2.49 to 2.51          63.25 to 63.75    1.58%      10%
      thickness  1/4 (implied ±0.015625)  0.234375 to 0.265625  5.96 to 6.74      1.74%      10%
      slot       .375 +.004 -0            0.375 to 0.379        9.525 to 9.626     0.6%      10%
      bore       .5000/.5010              0.500 to 0.501        12.700 to 12.725  1.58%       2%
      pin        .4985 to .4995           0.4985 to 0.4995      12.662 to 12.687  1.58%      10%

      Clearances, which are negative where the parts interfere
      Shaft  Hole  As drawn (in)     Converted (mm)  Fit
      pin    bore  0.0005 to 0.0025  0.013 to 0.063  clearance

      Stock within the drawn limits
      Size       Stock                 Listed as        Note
      width      (none)
      thickness  6.35 mm ground plate  6.35 ±0.05 mm
      slot       9.6 mm end mill       9.6 mm           no tolerance listed
      bore       (none)
      pin        undersize dowel       .4990 ±.0002 in
      """)
  })
}

test "the sample is redrawn as in the README" with scenarios {
  with_tool(() => {
    expect run_command("--redraw", input: sample_drawing) == printed("""
      units mm
      width: 63.50 ±0.25
      thickness: 6.35 ±0.39
      slot: 9.525 +0.101 0
      bore: 12.700 to 12.725
      pin: 12.662 to 12.687
      fit pin in bore
      """)
  })
}

test "the sample is centered as in the README" with scenarios {
  with_tool(() => {
    expect run_command("--redraw --centered", input: sample_drawing) == printed("""
      units mm
      width: 63.50 ±0.25
      thickness: 6.35 ±0.39
      slot: 9.5755 ±0.0505
      bore: 12.7125 ±0.0125
      pin: 12.6745 ±0.0125
      fit pin in bore
      """)
  })
}

test "a general tolerance isn't taken for a size" with scenarios {
  with_tool(() => {
    write_file("part.txt", "units in\nGeneral Tolerance: .001\nbore: 2.50\n")
    expect run_command("part.txt") == refused(
      1,
      "part.txt:2: `General Tolerance` can't name a size, "
        + "so write that line as in `tolerance .XX ±.01`",
    )
  })
}

test "a shortened limit in millimeters is refused, in either kind of file" with scenarios {
  with_tool(() => {
    advice = "write both limits in full, as in 24.95/24.98, 24.98/25.00 or 24.98 to 25"
    write_file("part.txt", "units mm\nwidth: 40 ±0.2\nbore: 24.95/98\n")
    expect run_command("part.txt") == refused(1, "part.txt:3: {advice}")
    write_file("pins.txt", "// dowels\npin: 9.98/10 mm\n")
    expect run_command("plate --stock pins.txt") == refused(1, "pins.txt:2: {advice}")
  })
}

test "what's only like a misreading is still read" with scenarios {
  with_tool(() => {
    input = """
      units mm
      tolerance ring: 24.98/25.00
      bore: 25/24.98 // was 25//24.98
      slot: 24.98 to 25//milled
      seat: 20 +0.021/0
      """
    expect run_command("", input: input) == printed("""
      Sizes, from millimeters to inches
      Size            As drawn     Limits (mm)       Limits (in)          Lost  Allowed
      tolerance ring  24.98/25.00  24.98 to 25.00    0.98347 to 0.98425  0.94%      10%
      bore            25/24.98     24.98 to 25.00    0.98347 to 0.98425  0.94%      10%
      slot            24.98 to 25  24.98 to 25.00    0.98347 to 0.98425  0.94%      10%
      seat            20 +0.021/0  20.000 to 20.021  0.78741 to 0.78822  2.03%      10%
      """)
  })
}

test "a mistake with a MAX, a MIN or a reference names its line" with scenarios {
  with_tool(() => {
    write_file("part.txt", "units in\nbore: Ø.500 MIN\npin: Ø.498/.499\nfit pin in bore\n")
    expect run_command("part.txt") == refused(
      1,
      "part.txt:4: `bore` is a radius, MAX, MIN or reference, so it can't be in a fit",
    )
    write_file("part.txt", "units in\nfillet: R.03 MAX\nwall: .25 ±.01 MIN\n")
    expect run_command("part.txt")
      == refused(1, "part.txt:3: a MAX, a MIN or a reference has just one figure, and no tolerance")
    write_file("part.txt", "units mm\nmax-loss 0%\na: 12.7 MAX\nb: (12)\n")
    expect run_command("part.txt")
      == refused(1, "part.txt:4: `b` has no exact figures in inches, so its max-loss can't be 0%")
  })
}

test "--redraw with --stock is a wrong option, whatever the files hold" with scenarios {
  with_tool(() => {
    write_file("part.txt", "units in\nbore: .500\n")
    write_file("stock.txt", "rod: .5 in\n")
    for command in ["part.txt --redraw --stock stock.txt", "--stock x --redraw stock.txt"] {
      result = run_command(command)
      expect result.exit_code == 2 and result.stdout == ""
      expect result.stderr.contains("can't go with --stock")
    }
  })
}

test "--centered without --redraw is a wrong option, whatever the files hold" with scenarios {
  with_tool(() => {
    write_file("part.txt", "units in\nbore: Ø.7500/.7508\n")
    for command in ["part.txt --centered", "--centered x", "part.txt --centered --stock x"] {
      result = run_command(command)
      expect result.exit_code == 2 and result.stdout == ""
      expect result.stderr.contains("needs --redraw")
    }
  })
}

test "a unit in a size's name isn't ignored" with scenarios {
  with_tool(() => {
    write_file("part.txt", "units in\nwidth: 2.50\nbore (mm): 12.70\n")
    expect run_command("part.txt") == refused(
      1,
      "part.txt:3: `bore (mm)` can't name a size, "
        + "so leave the unit out of the name, and write the figures in inches",
    )
    write_file("part.txt", "units mm\nLength [MM] overall: 40 ±0.2\n")
    expect run_command("part.txt --redraw") == refused(
      1,
      "part.txt:2: `Length [MM] overall` can't name a size, "
        + "so leave the unit out of the name, and write the figures in millimeters",
    )
  })
}

test "a date isn't taken for a size" with scenarios {
  with_tool(() => {
    write_file("part.txt", "units in\nblank: 20+0-1\ndate: 2027-01-07\nbore: .500\n")
    expect run_command("part.txt --redraw") == refused(
      1,
      "part.txt:3: put a date or a part number in a comment, after //, "
        + "or write a size's deviations with spaces, as in 20 0 -1",
    )
  })
}

test "a decimal with too many places isn't told that it's inexact" with scenarios {
  with_tool(() => {
    write_file("part.txt", "units in\nbore: .5000000000000 ±.001\n")
    expect run_command("part.txt")
      == refused(1, "part.txt:2: a decimal may have at most 12 decimal places")
    write_file("part.txt", "units in\nbore: 1/3 ±.001\n")
    expect run_command("part.txt")
      == refused(1, "part.txt:2: a figure has to be exact in 12 decimal places")
  })
}

test "a size that can't be converted at 0% is named only if the rest reads" with scenarios {
  with_tool(() => {
    input = "units mm\na: 10 ±0.1, max-loss 0%\n"
    expect run_command("", input: input).stderr.contains("standard input:2: ")
    expect run_command("", input: "{input}b: oops").stderr.contains("standard input:3: ")
  })
}
