// These tests run the real main on a simulated machine, to try its samples, options and exit codes.
// The rest of its tests are in command/, by subject, and use the helpers that are here.
import server/scenarios { CommandResult, run_command, start_command, write_file }
import ./helpers { sample_drawing, sample_stock }

pub const plate = "units in\nwidth: 2.50 ±.01\nslot: 3/8 +1/64 -0, max-loss 0%\n"

pub fn with_tool(scene: fn()) {
  scenarios.run(main, autostart: false, files: [("plate", plate)], scene)
}

pub fn printed(text: Str) -> CommandResult { CommandResult { stdout: "{text}\n" } }

pub fn refused(exit_code: u8, message: Str) -> CommandResult {
  CommandResult { exit_code, stderr: "drawing-limits: {message}\n" }
}

test "the samples give the report that's in the README" with scenarios {
  with_tool(() => {
    write_file("bracket", sample_drawing)
    write_file("stock", sample_stock)
    expect run_command("bracket --stock stock") == printed("""
      Sizes, from inches to millimeters
      Size       As drawn                 Limits (in)           Limits (mm)        Lost  Allowed
      width      2.50 (implied ±0.01)     2.49 to 2.51          63.25 to 63.75    1.58%      10%
      thickness  1/4 (implied ±0.015625)  0.234375 to 0.265625  5.96 to 6.74      1.74%      10%
      slot       .375 +.004 -0            0.375 to 0.379        9.525 to 9.626     0.6%      10%
      bore       .5000/.5010              0.500 to 0.501        12.700 to 12.725  1.58%       2%
      pin        .4985 to .4995           0.4985 to 0.4995      12.662 to 12.687  1.58%      10%

      Clearances, which are negative where the parts interfere
      Shaft  Hole  As drawn (in)     Converted (mm)  Fit
      pin    bore  0.0005 to 0.0025  0.013 to 0.063  clearance

      Stock within the drawn limits
      Size       Stock                 Listed as        Note
      width      (none)
      thickness  6.35 mm ground plate  6.35 ±0.05 mm
      slot       9.6 mm end mill       9.6 mm           no tolerance listed
      bore       (none)
      pin        undersize dowel       .4990 ±.0002 in
      """)
  })
}

test "the sample is redrawn as in the README" with scenarios {
  with_tool(() => {
    expect run_command("--redraw", input: sample_drawing) == printed("""
      units mm
      width: 63.50 ±0.25
      thickness: 6.35 ±0.39
      slot: 9.525 +0.101 0
      bore: 12.700 to 12.725
      pin: 12.662 to 12.687
      fit pin in bore
      """)
  })
}

test "the sample is centered as in the README" with scenarios {
  with_tool(() => {
    expect run_command("--redraw --centered", input: sample_drawing) == printed("""
      units mm
      width: 63.50 ±0.25
      thickness: 6.35 ±0.39
      slot: 9.5755 ±0.0505
      bore: 12.7125 ±0.0125
      pin: 12.6745 ±0.0125
      fit pin in bore
      """)
  })
}

test "--redraw with --stock is a wrong option, whatever the files hold" with scenarios {
  with_tool(() => {
    write_file("part.txt", "units in\nbore: .500\n")
    write_file("stock.txt", "rod: .5 in\n")
    for command in ["part.txt --redraw --stock stock.txt", "--stock x --redraw stock.txt"] {
      result = run_command(command)
      expect result.exit_code == 2 and result.stdout == ""
      expect result.stderr.contains("can't go with --stock")
    }
  })
}

test "--centered without --redraw is a wrong option, whatever the files hold" with scenarios {
  with_tool(() => {
    write_file("part.txt", "units in\nbore: Ø.7500/.7508\n")
    for command in ["part.txt --centered", "--centered x", "part.txt --centered --stock x"] {
      result = run_command(command)
      expect result.exit_code == 2 and result.stdout == ""
      expect result.stderr.contains("needs --redraw")
    }
  })
}

test "a file that can't be read, or a wrong percentage, exits with 2" with scenarios {
  with_tool(() => {
    expect run_command("x") == refused(2, "\"x\": no such file or folder")
    for percent in ["100%", "0.1"] {
      result = run_command("plate --max-loss {percent}")
      expect result.exit_code == 2 and result.stderr.contains("must be from 0% to 99.99%")
    }
  })
}

test "a reader that goes away ends the tool with 141" with scenarios {
  with_tool(() => {
    process = start_command("plate")
    process.close_output()
    expect process.wait_for_exit(1m) == 141
  })
}
