// drawing-limits [DRAWING] [--stock FILE]... [--max-loss PERCENT] [--redraw [--centered]]
//
// Converts a drawing's toleranced sizes between inches and millimeters.
import cli
import io
import system
import ./conversion { Loss }
import ./drawing
import ./lines { Mistake }
import ./notation
import ./redraw
import ./report
import ./sheet
import ./stock { Item }

// Converts a drawing's toleranced sizes from inches to millimeters, or back.
data Options {
  drawing: cli.File?,     // the drawing, or standard input if there's none
  stock: List<cli.File>,  // a list of stock to match against each size
  max_loss: Percent?,     // how much of a tolerance may be given up (the drawing's figure, or 10%)
  is_redraw: Bool,        // print the converted drawing in place of the report
  is_centered: Bool,      // with --redraw, write each size as the middle of its limits, with ±
}
  where not is_redraw or stock.is_empty(), "--redraw prints no stock, so it can't go with --stock",
    is_redraw or not is_centered, "--centered changes the converted drawing, so it needs --redraw"

Options is cli.Cli {
  drawing as "DRAWING",
  stock as "--stock FILE",
  max_loss as "--max-loss PERCENT",
  is_redraw as "--redraw",
  is_centered as "--centered"
}

type Percent { loss: Loss }

Percent is Shown {
  fn text(self) -> Text { report.percent(@loss) }
}

Percent is FromText {
  misfit = "must be from 0% to 99.99%, with its % sign and at most two decimal places"

  fn read(text: Str) -> Percent? {
    Percent { loss: notation.parse_loss(text) catch _ { return none } }
  }
}

// The ways that a run can fail. Each one holds the message for the user.
type Failure = mistake(Text) | read_failed(Text) | write_failed(Text)

fn name_of(file: cli.File?) -> Str { file?.text() else "standard input" }

fn read_text(file: cli.File?) -> Text {
  bytes = io.reader_or_stdin(file?.path()).read_all() catch e { fail Failure.read_failed("{e}") }
  lines.decode(bytes) catch mistake { fail located(mistake, file) }
}

fn located(mistake: Mistake, file: cli.File?) -> Failure {
  :mistake("{name_of(file)}:{mistake.line}: {mistake.message}")
}

fn read_stock(file: cli.File) -> List<Item> {
  source = read_text(file)
  stock.parse(source) catch mistake { fail located(mistake, file) }
}

fn read_all_stock(files: [cli.File]) -> List<Item> {
  // Each list is read once, in the order given, and all of its items are kept.
  claim before read_text(file) { file == files.get(stock.parse.calls.size) }
  claim if succeeds {
    stock.parse.calls.size == files.size
      and result == stock.parse.calls.flat_map(call => call.result else [])
  }

  files.flat_map(file => read_stock(file))
}

fn run(options: Options) {
  // What's printed is made from the drawing that was read, under the options that were given.
  claim before sheet.convert(parsed, requested) {
    last drawing.parse returned read
      and identical(read, parsed)
      and requested == options.max_loss?.loss
  }

  claim before report.text(shown, _) { last sheet.convert returned made and identical(made, shown) }
  claim before redraw.text(shown, is_centered) {
    last sheet.convert returned made
      and identical(made, shown)
      and is_centered == options.is_centered
  }

  claim before report.text(_, items) {
    if options.stock.is_empty() {
      items is none
    } else {
      last read_all_stock(files) returned listed and files == options.stock and items == listed
    }
  }

  claim if succeeds and not options.is_redraw {
    last report.text returned text and io.printed() == text.bytes
  }

  claim if succeeds and options.is_redraw {
    last redraw.text returned text and io.printed() == text.bytes
  }

  // After a mistake in any file, nothing is printed.
  claim if fails :mistake(_) | :read_failed(_) { io.with_stdout never called }

  source = read_text(options.drawing)
  converted_sheet = sheet.convert(drawing.parse(source), options.max_loss?.loss) catch mistake {
    fail located(mistake, options.drawing)
  }

  output = if options.is_redraw {
    redraw.text(converted_sheet, options.is_centered) catch mistake {
      fail located(mistake, options.drawing)
    }
  } else {
    stock_list = if options.stock.is_empty() { none } else { some(read_all_stock(options.stock)) }
    report.text(converted_sheet, stock_list)
  }

  io.with_stdout(print => print(output)) catch e {
    fail Failure.write_failed("the output is incomplete: {e.text()}")
  }
}

// Prints the message on standard error, with any control characters escaped, and returns the code.
fn report_error(exit_code: u8, message: Str) -> u8 {
  io.report(exit_code, "drawing-limits: {system.unquoted_line(message)}")
}

fn main() -> u8 {
  options = cli.read<Options>("drawing-limits") catch e { return cli.report(e) }
  run(options) catch failure {
    return match failure {
      :mistake(message) => report_error(1, message)
      :read_failed(message) => report_error(2, message)
      :write_failed(message) => report_error(3, message)
    }
  }

  0
}
