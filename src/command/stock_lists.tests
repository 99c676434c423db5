// Stock lists, and the report's table of stock.
import sim
import server/scenarios { run_command, write_file }
import ../main { printed, refused, with_tool }
import ../notation

test "stock is listed for each size, with any cautions" with scenarios {
  with_tool(() => {
    write_file(
      "stock",
      """
        ground flat: 63.5 ±0.05 mm
        rolled flat: 63.5 ±0.5 mm
        bar: 2 1/2 in
        offcut: 2.500 to 2.510 in
        scrap: 63.752 mm
        """,
    )
    expect run_command("plate --stock stock").stdout.cut_text("\n\n").1 == """
      Stock within the drawn limits
      Size   Stock        Listed as          Note
      width  ground flat  63.5 ±0.05 mm
      width  bar          2 1/2 in           no tolerance listed
      width  offcut       2.500 to 2.510 in  outside the converted limits
      width  scrap        63.752 mm          outside the converted limits; no tolerance listed
      slot   (none)

      """
  })
}

test "every stock list is searched, and an item that's listed twice is shown twice" with scenarios {
  with_tool(() => {
    write_file("part.txt", "units in\nbore: .500\nslot: .375 ±.002\npin: .250\n")
    write_file("bar.txt", "rod: .5 ±.0002 in // bin: 4\n12.7 drill: 12.7 mm")
    write_file("drills.txt", "12.7 drill: 12.7 mm\n9.5 drill: 9.5 mm\n")
    expect run_command("part.txt --stock bar.txt --stock drills.txt") == printed("""
      Sizes, from inches to millimeters
      Size  As drawn                Limits (in)       Limits (mm)        Lost  Allowed
      bore  .500 (implied ±0.0005)  0.4995 to 0.5005  12.688 to 12.712  5.52%      10%
      slot  .375 ±.002              0.373 to 0.377    9.475 to 9.575    1.58%      10%
      pin   .250 (implied ±0.0005)  0.2495 to 0.2505  6.338 to 6.362    5.52%      10%

      Stock within the drawn limits
      Size  Stock       Listed as     Note
      bore  rod         .5 ±.0002 in
      bore  12.7 drill  12.7 mm       no tolerance listed
      bore  12.7 drill  12.7 mm       no tolerance listed
      slot  9.5 drill   9.5 mm        no tolerance listed
      pin   (none)
      """)
  })
}

table StockLine | text: Str {
  for_width     | "flat: 63.5 ±0.05 mm"
  also_width    | "bar: 2 1/2 in"
  for_slot      | "drill: 9.6 mm"
  for_neither   | "wire: 1 mm"
  comment       | "// Bar"
}

type StockLists = List<List<StockLine>> where 1 <= it.size <= 4

test "several stock lists give the same report as one" (lists: StockLists) with scenarios {
  with_tool(() => {
    var command = "plate", whole = ""
    for index, list in lists {
      text = list.map(line => line.text).join("\n")
      write_file("list{index}", "{sim.one_of(["", "\u{feff}"])}{text}{sim.one_of(["", "\n"])}")
      command.add(" --stock list{index}")
      whole.add("{text}\n")
    }

    write_file("whole", whole)
    expected = run_command("plate --stock whole")
    expect expected.stdout.contains("Stock within the drawn limits")
    expect run_command(command) == expected
  })
}

test "a mistake in the stock list names that file" with scenarios {
  with_tool(() => {
    write_file("stock", "bar: 12 mm\nrod: 12")
    expect run_command("plate --stock stock")
      == refused(1, "stock:2: `rod` needs a unit, `in` or `mm`")
    expect run_command("plate --stock x") == refused(2, "\"x\": no such file or folder")
  })
}

test "a stock item's length isn't taken for its size" with scenarios {
  with_tool(() => {
    write_file("part.txt", "units in\nbore: .500\n")
    write_file("bar.txt", "flat: .25 in\nrod: .5 in, length: 36 in\n")
    expect run_command("part.txt --stock bar.txt") == refused(
      1,
      "bar.txt:2: an item has just one colon, "
        + "so put the rest in a comment, as in `rod: .5 in // length: 36 in`",
    )
  })
}

test "the drawing is checked first, and then each stock list in order" with scenarios {
  with_tool(() => {
    write_file("part.txt", "units in\nbore: .500\n")
    write_file("bar.txt", "rod: .5 in\n")
    write_file("pins.txt", "// dowels\npin: 9.98/10 mm\n")
    write_file("drills.txt", "drill\n")
    in_pins = refused(
      1,
      "pins.txt:2: write both limits in full, as in 24.95/24.98, 24.98/25.00 or 24.98 to 25",
    )

    expect run_command("part.txt --stock bar.txt --stock pins.txt --stock drills.txt") == in_pins
    expect run_command("part.txt --stock pins.txt --stock x") == in_pins
    expect run_command("part.txt --stock x --stock pins.txt")
      == refused(2, "\"x\": no such file or folder")
    expect run_command("--stock pins.txt --stock x", input: "units in")
      == refused(1, "standard input:1: the drawing has no sizes")
  })
}

test "an empty stock list matches nothing" with scenarios {
  with_tool(() => {
    write_file("part.txt", "units in\ntolerance fraction ±1/64\nshim: 99/100\nstroke: 1 1/4 to 1/2")
    write_file("empty.txt", "")
    expect run_command("part.txt --stock empty.txt") == printed("""
      Sizes, from inches to millimeters
      Size    As drawn                    Limits (in)           Limits (mm)      Lost  Allowed
      shim    99/100 (implied ±0.015625)  0.974375 to 1.005625  24.75 to 25.54  0.48%      10%
      stroke  1 1/4 to 1/2                0.50 to 1.25          13 to 31        5.52%      10%

      Stock within the drawn limits
      Size    Stock   Listed as  Note
      shim    (none)
      stroke  (none)
      """)
  })
}

test "a stock item may be a diameter, but not a radius" with scenarios {
  with_tool(() => {
    write_file("part.txt", "units in\nbore: .500\n")
    write_file("bar.txt", "rod: Ø.5 in\nhalf round: R.25 in\n")
    expect run_command("part.txt --stock bar.txt")
      == refused(1, "bar.txt:2: {notation.Problem.not_a_size.message}")
  })
}
