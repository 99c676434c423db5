// The report's tables of sizes and of clearances.
import server/scenarios { run_command, write_file }
import ../helpers { cover_plate }
import ../main { printed, with_tool }

test "an inch drawing is reported in both units" with scenarios {
  with_tool(() => {
    expect run_command("plate") == printed("""
      Sizes, from inches to millimeters
      Size   As drawn      Limits (in)           Limits (mm)            Lost  Allowed
      width  2.50 ±.01     2.49 to 2.51          63.25 to 63.75        1.58%      10%
      slot   3/8 +1/64 -0  0.375000 to 0.390625  9.525000 to 9.921875     0%       0%
      """)
  })
}

test "a metric drawing is reported in both units, from standard input" with scenarios {
  with_tool(() => {
    expect run_command("", input: "units mm\nbore: 20 +0.021 0") == printed("""
      Sizes, from millimeters to inches
      Size  As drawn     Limits (mm)       Limits (in)          Lost  Allowed
      bore  20 +0.021 0  20.000 to 20.021  0.78741 to 0.78822  2.03%      10%
      """)
  })
}

test "an implied tolerance is shown" with scenarios {
  with_tool(() => {
    expect run_command("", input: "units in\nwidth: 2.50") == printed("""
      Sizes, from inches to millimeters
      Size   As drawn               Limits (in)     Limits (mm)      Lost  Allowed
      width  2.50 (implied ±0.005)  2.495 to 2.505  63.38 to 63.62  5.52%      10%
      """)
  })
}

test "the option overrides the drawing's allowance, but not a size's own" with scenarios {
  with_tool(() => {
    input = "units in\nmax-loss 0%\na: 2.50 ±.01\nb: 2.50 ±.01, max-loss 2%"
    expect run_command("", input: input).stdout.contains("63.246 to 63.754")
    expect run_command("--max-loss 1% --max-loss 50%", input: input)
      == run_command("--max-loss 50%", input: input)
    expect run_command("--max-loss 50%", input: input) == printed("""
      Sizes, from inches to millimeters
      Size  As drawn   Limits (in)   Limits (mm)       Lost  Allowed
      a     2.50 ±.01  2.49 to 2.51  63.3 to 63.7    21.26%      50%
      b     2.50 ±.01  2.49 to 2.51  63.25 to 63.75   1.58%       2%
      """)
  })
}

test "a callout's marks are shown as drawn, and a radius has no row for stock" with scenarios {
  with_tool(() => {
    write_file("stock", "6.4 drill: 6.4 mm")
    input = "units in\nholes: 4X Ø.250 ±.005 THRU, max-loss 6%\ncorners: 4X  R.25 TYP"
    expect run_command("--stock stock", input: input) == printed("""
      Sizes, from inches to millimeters
      Size     As drawn                      Limits (in)     Limits (mm)    Lost  Allowed
      holes    4X Ø.250 ±.005 THRU           0.245 to 0.255  6.23 to 6.47  5.52%       6%
      corners  4X R.25 TYP (implied ±0.005)  0.245 to 0.255  6.23 to 6.47  5.52%      10%

      Stock within the drawn limits
      Size   Stock      Listed as  Note
      holes  6.4 drill  6.4 mm     no tolerance listed
      """)
  })
}

test "every kind of callout has a row, and only those that can mate are matched with stock"
    with scenarios {
  with_tool(() => {
    write_file("part.txt", cover_plate)
    write_file("stock.txt", "0.5 drill: 0.5 mm\n6.4 drill: 6.4 mm\nflat bar: 9.5 ±0.1 mm\n")
    expect run_command("part.txt --stock stock.txt") == printed("""
      Sizes, from inches to millimeters
      Size     As drawn                        Limits (in)           Limits (mm)        Lost  Allowed
      width    2.50 (implied ±0.01)            2.49 to 2.51          63.25 to 63.75    1.58%      10%
      plate    3/8 (implied ±0.015625)         0.359375 to 0.390625  9.13 to 9.92      0.48%      10%
      holes    4X Ø.250 THRU (implied ±0.005)  0.245 to 0.255        6.23 to 6.47      5.52%      10%
      corners  4X R.25 TYP (implied ±0.01)     0.24 to 0.26          6.1 to 6.6        1.58%      10%
      fillet   R.03 MAX                        0.03 MAX              0.76 MAX          0.79%      10%
      wall     .255 MIN                        0.255 MIN             6.477 MIN            0%      10%
      overall  (3.27)                          3.27 REF              83.06 REF         0.79%      10%
      bore     Ø.5010/.5000 THRU               0.500 to 0.501        12.700 to 12.725  1.58%       2%
      pin      Ø.4995 +0 -.001                 0.4985 to 0.4995      12.662 to 12.687  1.58%      10%
      slot     2X .375 +.004 -0 THRU TYP       0.375 to 0.379        9.525 to 9.626     0.6%      10%

      Clearances, which are negative where the parts interfere
      Shaft  Hole  As drawn (in)     Converted (mm)  Fit
      pin    bore  0.0005 to 0.0025  0.013 to 0.063  clearance

      Stock within the drawn limits
      Size   Stock      Listed as    Note
      width  (none)
      plate  flat bar   9.5 ±0.1 mm
      holes  6.4 drill  6.4 mm       no tolerance listed
      bore   (none)
      pin    (none)
      slot   (none)
      """)
  })
}

test "a MAX, a MIN or a reference may move by a share of its last place" with scenarios {
  with_tool(() => {
    input = """
      units in
      edge: 1/16 MAX
      burr: 1/128 MAX, max-loss 60%
      depth: 1 MIN
      land: .125 MAX
      gap: .125 MAX, max-loss 20%
      pitch: .25 REF, max-loss 20%
      span: 1 1/8 REF, max-loss 0%
      """
    expect run_command("", input: input) == printed("""
      Sizes, from inches to millimeters
      Size   As drawn   Limits (in)    Limits (mm)    Lost  Allowed
      edge   1/16 MAX   0.0625 MAX     1.58 MAX      1.89%      10%
      burr   1/128 MAX  0.0078125 MAX  0.1 MAX      24.81%      60%
      depth  1 MIN      1 MIN          26 MIN        2.37%      10%
      land   .125 MAX   0.125 MAX      3.175 MAX        0%      10%
      gap    .125 MAX   0.125 MAX      3.17 MAX     19.69%      20%
      pitch  .25 REF    0.25 REF       6.4 REF      19.69%      20%
      span   1 1/8 REF  1.125 REF      28.575 REF       0%       0%
      """)
  })
}

test "clearances before and after converting" with scenarios {
  with_tool(() => {
    input = """
      units in
      bore: .5000/.5010
      running: .4990/.4999
      snug: .4990/.5005
      barely: .49000/.50001
      pressed: .5012/.5018
      fit running in bore
      fit snug in bore
      fit barely in bore
      fit pressed in bore
      """
    expect run_command("", input: input).stdout.cut_text("\n\n").1 == """
      Clearances, which are negative where the parts interfere
      Shaft    Hole  As drawn (in)        Converted (mm)    Fit
      running  bore  0.0001 to 0.0020     0.003 to 0.050    clearance
      snug     bore  -0.0005 to 0.0020    -0.012 to 0.050   transition
      barely   bore  -0.00001 to 0.01100  0.000 to 0.275    clearance (drawn as transition)
      pressed  bore  -0.0018 to -0.0002   -0.045 to -0.006  interference

      """
  })
}

test "the clearances of a drawing in millimeters are headed with the right units" with scenarios {
  with_tool(() => {
    input = "units mm\nbore: 25.4 to 25.654\npin: 24.892 to 25.146\nfit pin in bore"
    expect run_command("", input: input).stdout.cut_text("\n\n").1 == """
      Clearances, which are negative where the parts interfere
      Shaft  Hole  As drawn (mm)   Converted (in)  Fit
      pin    bore  0.254 to 0.762  0.01 to 0.03    clearance

      """
  })
}

test "sizes of every kind of fit are reported, and matched with stock that has a diameter sign"
    with scenarios {
  with_tool(() => {
    write_file(
      "part.txt",
      """
        units inches
        bore: .7500/.7508
        bush: .7513/.7518
        locator: .7497/.7503
        plug: .74000/.75001
        fit bush in bore
        fit locator in bore
        fit plug in bore
        """,
    )
    write_file(
      "stock.txt",
      """
        rod: ⌀3/4"
        blank: Ø19.095 mm
        gauge: .7504 to .7508 in
        stub: .74 in
        """,
    )
    expect run_command("part.txt --stock stock.txt") == printed("""
      Sizes, from inches to millimeters
      Size     As drawn       Limits (in)         Limits (mm)          Lost  Allowed
      bore     .7500/.7508    0.7500 to 0.7508    19.05 to 19.07      1.58%      10%
      bush     .7513/.7518    0.7513 to 0.7518    19.0831 to 19.0957  0.79%      10%
      locator  .7497/.7503    0.7497 to 0.7503    19.043 to 19.057    8.14%      10%
      plug     .74000/.75001  0.74000 to 0.75001  18.80 to 19.05      1.68%      10%

      Clearances, which are negative where the parts interfere
      Shaft    Hole  As drawn (in)        Converted (mm)      Fit
      bush     bore  -0.0018 to -0.0005   -0.0457 to -0.0131  interference
      locator  bore  -0.0003 to 0.0011    -0.007 to 0.027     transition
      plug     bore  -0.00001 to 0.01080  0.00 to 0.27        clearance (drawn as transition)

      Stock within the drawn limits
      Size     Stock  Listed as          Note
      bore     rod    ⌀3/4"              no tolerance listed
      bore     gauge  .7504 to .7508 in  outside the converted limits
      bush     blank  Ø19.095 mm         no tolerance listed
      locator  rod    ⌀3/4"              no tolerance listed
      plug     rod    ⌀3/4"              no tolerance listed
      plug     stub   .74 in             outside the converted limits; no tolerance listed
      """)
  })
}
