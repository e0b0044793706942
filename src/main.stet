// The command: it reads the two files, writes the chart, and reports on standard error.
import cli
import io
import system
import ./band { Band, spanning }
import ./chart
import ./line_error { LineError }
import ./report
import ./stock { Part }
import ./study { Study }
import ./sweep { Sweep }
import ./tolerance { Percentage }
import ./touchstone

// Finds the two stocked parts that best match an antenna across a band, and draws a Smith chart.
data Options {
  sweep: cli.File,         // the antenna's sweep, as a one-port Touchstone file
  stock: cli.File,         // the values in stock, such as 4.7nH, 10pF ±5%
  band: Band,              // the frequencies to match, such as 863-870MHz
  span: Band?,             // leave out what's outside this and the band, such as 800MHz-1GHz
  tolerance: Percentage?,  // for each value that has none of its own, such as 5%
  out: cli.File?,          // where to save the SVG, in place of standard output
}

Options is cli.Cli {
  sweep as "SWEEP",
  stock as "-s --stock FILE",
  band as "-b --band LOW-HIGH",
  span as "--span LOW-HIGH",
  tolerance as "--tolerance PERCENT",
  out as "-o --out FILE"
}

// Each case holds the message for the user.
type Failure = bad_input(Text) | read_failed(Text) | write_failed(Text)

claim never uses files except [run]

// Unicode's line breaks, apart from LF. Each has to end a line, or a comment would hide the values
// after it. CR LF is first, so that it counts as one.
const line_breaks: List<Text> = ["\r\n", "\r", "\u{b}", "\u{c}", "\u{85}", "\u{2028}", "\u{2029}"]

// Analyzers write comments in all sorts of encodings, so a file needn't be valid UTF-8.
fn decode(contents: [u8]) -> Text {
  var text: Text = contents.utf8_lossy().trim_prefix("\u{feff}")
  for line_break in line_breaks { text = text.replace(line_break, "\n") }
  text
}

fn load<T: Owned>(path: Path, name: Str, parse: fn(Str) -> T fails LineError) -> T {
  contents = io.read(path) catch e { fail Failure.read_failed("{e}") }
  parse(decode(contents)) catch e {
    place = if e.line_number is some(number) { "{name}:{number}" } else { "{name}" }
    fail Failure.bad_input("{place}: {e.message}")
  }
}

fn refuse_to_overwrite(out: Path, input: Path) {
  is_input = io.is_same_file(out, input) catch e { fail Failure.write_failed("{e}") }
  if is_input {
    fail Failure.write_failed("--out names one of the input files")
  }
}

fn run(options: Options) {
  // What's drawn and reported is the study of the sweep and the stock that were read, in the user's
  // band and span.
  claim before Study.of(measured, band, parts, span) {
    identical(band, options.band)
      and identical(span, options.span)
      and any load<Sweep>(path, _, _) returned loaded {
        path == options.sweep.path() and identical(loaded, measured)
      }
      and any load<List<Part>>(path, _, _) returned loaded {
        path == options.stock.path() and identical(loaded[..], parts)
      }
  }

  claim before chart.draw(drawn) {
    last Study.of returned some(found) and identical(drawn, found)
  }

  claim before io.print_error(text) {
    last Study.of returned some(found) and text == report.of(found)
  }

  claim if succeeds { io.print_error called }

  // There's one output, which goes where the user asked, and a run fails if it can't be written.
  claim io.save_or_print.calls.size <= 1
  claim before io.save_or_print(out, _) { identical(out, options.out?.path()) }
  claim if succeeds { io.save_or_print returned _ }

  // The chart is only saved once its file is known to be neither input.
  claim never uses files except [files.read, io.save_or_print]
  claim before io.save_or_print(out, _) {
    if out is some(path) {
      io.is_same_file(path, options.sweep.path()) returned false
        and io.is_same_file(path, options.stock.path()) returned false
    }
  }

  measured = load(options.sweep.path(), options.sweep.text(), touchstone.parse)
  parts =
    load(options.stock.path(), options.stock.text(), text => stock.parse(text, options.tolerance))
  swept = spanning(measured.samples)
  found = Study.of(measured, options.band, parts, options.span) else fail Failure.bad_input(
    "nothing was measured in the band {options.band}; the sweep spans {swept}"
  )

  if options.out is some(out) {
    refuse_to_overwrite(out.path(), options.sweep.path())
    refuse_to_overwrite(out.path(), options.stock.path())
  }

  svg = chart.draw(found)
  io.save_or_print(options.out?.path(), add => add(svg)) catch e {
    fail Failure.write_failed("{e}")
  }

  io.print_error(report.of(found))
}

// Prints the message on standard error, with any control characters escaped, and returns the code.
fn report_error(exit_code: u8, message: Str) -> u8 {
  io.report(exit_code, "smith: {system.unquoted_line(message)}")
}

fn main() -> u8 {
  options = cli.read<Options>("smith", reject_repeats: true) catch e { return cli.report(e) }
  run(options) catch failure {
    return match failure {
      :bad_input(message) => report_error(1, message)
      :read_failed(message) => report_error(2, message)
      :write_failed(message) => report_error(3, message)
    }
  }

  0
}
