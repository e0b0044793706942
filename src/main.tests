// These tests run the real main on a simulated machine.
import codec
import sha256
import unicode
import server/scenarios { CommandResult, read_file, run_command, write_file }
import ./chart_model
import ./numeral
import ./run_model { Job, SomeJob, SomeRewriting }
import ./runs/inputs { Inputs, example_antenna_stock, warning_free_sweep }

// This antenna is 25 ohms at 100 MHz, with some reactance on either side.
const whip =
  "! A whip\n# MHz Z RI R 50\n90 0.5 -0.4\n99 0.5 -0.04\n100 0.5 0\n101 0.5 0.04\n110 0.5 0.4\n"

pub const drawer = "10nH, 39nH, 150nH  # coils\n10pF, 33pF\n"

// Only this file can name `main`, so the tests in runs/ come here for their machine.
pub fn with_tool(scene: fn()) {
  scenarios.run(main, autostart: false, files: [("whip", whip), ("drawer", drawer)], scene)
}

pub fn refusal(exit_code: u8, message: Str) -> CommandResult {
  CommandResult { exit_code, stderr: "smith: {message}\n" }
}

test "the report gives the pair, and the worst reflection before and after" with scenarios {
  with_tool(() => {
    result = run_command("whip --stock drawer --band 99-101MHz")
    expect result.exit_code == 0
    expect result.stderr == """
      Band:    99 MHz - 101 MHz, 3 measurements
      Bare:    worst reflection 0.334 at 99 MHz (SWR 2.00, return loss 9.5 dB)
      Matched: worst reflection 0.057 at 99 MHz (SWR 1.12, return loss 24.9 dB)
      From the antenna, fit 39 nH in series, then 33 pF in parallel.
      Warning: Only 3 frequencies were measured in the band, so sweep it more finely.

      """
  })
}

test "a frequency keeps its twelfth digit, and a part's value keeps them all" with scenarios {
  measurements = """
    850 -0.49953 -0.32650
    860 -0.50890 -0.24887
    870 -0.50916 -0.16949
    876 -0.50478 -0.12164
    880 -0.49995 -0.08986
    886.000000001 -0.48984 -0.04260
    """

  stock_list = "6.800000000000001nH, 5.599999999999999e-12F\n"
  with_tool(() => {
    Inputs(measurements, stock_list).expect_report(
      "--band 850-886MHz",
      """
        Band:    850 MHz - 886 MHz, 5 measurements
        Bare:    worst reflection 0.597 at 850 MHz (SWR 3.96, return loss 4.5 dB)
        Matched: worst reflection 0.332 at 880 MHz (SWR 2.00, return loss 9.6 dB)
        From the antenna, fit 6.800000000000001 nH in series, then 5.599999999999999 pF in parallel.
        """,
    )
  })
}

test "a part's code isn't read as farads" with scenarios {
  with_tool(() => {
    expect Inputs(warning_free_sweep, "5.6nH\n101F\n").run("--band 850-890MHz") == refusal(
      1,
      "stock.txt:2: '101F' needs a prefix, as in 4.7nH or 10pF, since it could be a part's code",
    )
  })
}

const inside_900_to_950 =
  "910 -0.41665 0.13505\n920 -0.37237 0.20055\n930 -0.32155 0.25940\n940 -0.26548 0.31084"

const report_900_to_950 = """
  Band:    900 MHz - 950 MHz, 6 measurements
  Bare:    worst reflection 0.458 at 900 MHz (SWR 2.69, return loss 6.8 dB)
  Matched: worst reflection 0.246 at 950 MHz (SWR 1.65, return loss 12.2 dB)
  From the antenna, fit 2.2 nH in series, then 3.9 pF in parallel.
  """

test "a measurement that a script wrote just outside the band is on its edge" with scenarios {
  measurements = """
    890 -0.48121 -0.01152
    899.9999999999999 -0.45323 0.06393
    {inside_900_to_950}
    950.0000000000001 -0.20554 0.35445
    960 -0.14307 0.39009
    """

  with_tool(() => {
    Inputs(measurements, example_antenna_stock)
      .expect_report("--band 900-950MHz", report_900_to_950)
  })
}

test "a sweep that a script ended just inside the band doesn't fall short of it" with scenarios {
  measurements =
    "0 1 0\n900 -0.45323 0.06393\n{inside_900_to_950}\n949.9999999999999 -0.20554 0.35445\n"
  with_tool(() => {
    Inputs(measurements, example_antenna_stock).expect_report(
      "--band 900.0000000000001-950MHz",
      "{report_900_to_950}\nWarning: Skipped 1 measurement at 0 Hz.",
    )
  })
}

// At some angles, a magnitude of 1 rounds to just below or above that.
test "a magnitude of 1 is reported as total reflection, at any angle" with scenarios {
  with_tool(() => {
    stub = Inputs { sweep: "# MHz MA\n100 1 {each(0..360)}", stock: drawer }
    expect stub.run("-b 100-100MHz").stderr.lines()[1..] == [
      "Bare:    worst reflection 1.000 at 100 MHz (SWR ∞, return loss 0.0 dB)",
      "No pair can help, since the antenna reflects all its power somewhere in the band.",
    ]
  })
}

test "a byte-order mark or a Latin-1 comment changes nothing" with scenarios {
  with_tool(() => {
    expected = run_command("whip -s drawer -b 99-101MHz")
    degree_sign: [u8; 1] = [0xb0]
    write_file("whip", concat(["! 23 ", degree_sign, "C\n", whip]))
    write_file("drawer", "\u{feff}{drawer}")
    expect run_command("whip -s drawer -b 99-101MHz") == expected
  })
}

test "a comment ends with its line, whichever way the lines end" with scenarios {
  with_tool(() => {
    expected = run_command("whip -s drawer -b 99-101MHz")
    line_end = each("\r", "\r\n")
    write_file("drawer", drawer.replace("\n", line_end))
    write_file("whip", whip.replace("\n101 ", " ! the middle{line_end}101 "))
    expect run_command("whip -s drawer -b 99-101MHz") == expected

    write_file("typo", "1nH{line_end}4n7")
    expect run_command("whip -s typo -b 99-101MHz").stderr.starts_with("smith: typo:2: ")
  })
}

test "a line separator after a comment doesn't hide the coils" with scenarios {
  with_tool(() => {
    write_file("pasted", "# Coils\u{2028}39nH\n# Capacitors\n33pF\n")
    expect run_command("whip -s pasted -b 99-101MHz").stderr.lines()[3]
      == "From the antenna, fit 39 nH in series, then 33 pF in parallel."
  })
}

// Unicode's line breaks are all of its whitespace, apart from the spaces and the tab.
fn is_line_break(char: Char) -> Bool {
  char.is_space() and char != '\t' and unicode.category(char) is not :space_separator
}

test "in either file, a comment ends at any line break, and at no other character" {
  var line_breaks = List<Int>(), in_stock = List<Int>(), in_sweep = List<Int>()
  for code in 0..=0xffff {
    char = Char.of(u32(code)) else continue
    if is_line_break(char) { line_breaks.push(code) }
    if stock.parse(decode("1pF # note{char}2pF")).size == 2 { in_stock.push(code) }
    measured = touchstone.parse(decode("# MHz RI\n1 0 0 ! note{char}2 0 0"))
    if measured.samples.size == 2 { in_sweep.push(code) }
  }

  expect in_stock == line_breaks
  expect in_sweep == line_breaks
}

test "bad input is refused with its place" with scenarios {
  with_tool(() => {
    write_file("empty", "")
    write_file("typo", "1nH\n4n7")
    expect run_command("empty -s drawer -b 1-2GHz")
      == refusal(1, "empty: there are no measurements")
    expect run_command("whip -s typo -b 1-2GHz")
      == refusal(1, "typo:2: '4n7' isn't a value such as 4.7nH or 10pF, from 1e-18 to 1e18 H or F")
    expect run_command("whip -s drawer -b 91-98MHz") == refusal(
      1,
      "nothing was measured in the band 91 MHz - 98 MHz; the sweep spans 90 MHz - 110 MHz",
    )
    expect run_command("x -s drawer -b 1-2GHz") == refusal(2, "\"x\": no such file or folder")
  })
}

test "a wrong command line is explained" with scenarios {
  with_tool(() => {
    result = run_command("whip -s drawer -b 101-99MHz")
    expect result.exit_code == 2
    expect result.stderr.contains("must be a low and a high frequency")
    expect run_command("--help").stdout.contains("--band LOW-HIGH")
    expect run_command("--help").stdout.contains("--span LOW-HIGH")
  })
}

test "an option that's given twice is refused, so that neither value is dropped" with scenarios {
  with_tool(() => {
    write_file("coils", "39nH")
    (name, options) = each(
      ("--stock", "-s coils --stock drawer -b 99-101MHz"),
      ("--stock", "-s coils --stock drawer -b 99-101MHz -o coils"),
      ("--band", "-s drawer -b 90-90MHz --band 110-110MHz"),
      ("--span", "-s drawer -b 99-101MHz --span 90-110MHz --span 95-105MHz"),
      ("--tolerance", "-s drawer -b 99-101MHz --tolerance 1% --tolerance 5%"),
      ("--out", "-s drawer -b 99-101MHz -o first.svg --out second.svg"),
    )

    expect run_command("whip {options}") == refusal(2, "{name} was given twice (see --help)")
    expect read_file("coils") == "39nH"
  })
}

test "the chart is printed, or saved with --out" with scenarios {
  with_tool(() => {
    printed = run_command("whip -s drawer -b 99-101MHz")
    expect printed.stdout.starts_with("<svg ") and printed.stdout.ends_with("</svg>\n")
    expect run_command("whip -s drawer -b 99-101MHz -o chart.svg")
      == CommandResult { stderr: printed.stderr }
    expect read_file("chart.svg") == printed.stdout
  })
}

test "the chart never replaces an input, and a failed save is reported" with scenarios {
  with_tool(() => {
    expect run_command("whip -s drawer -b 99-101MHz -o {each("whip", "./drawer")}")
      == refusal(3, "--out names one of the input files")
    expect read_file("whip") == whip and read_file("drawer") == drawer
    expect run_command("whip -s drawer -b 99-101MHz -o nowhere/chart.svg").exit_code == 3
  })
}

// Runs the command on the job's files, and compares all that it prints with the model.
fn expect_model_followed(job: Job) {
  result = Inputs.of(job).run("-b {job.band_option()}{job.span_option()}")
  expect result.exit_code == 0
  fitted = job.expect_report(result.stderr)
  chart_model.expect_chart(result.stdout, job, fitted, result.stderr)
}

test "a match follows the file's reference impedance" with scenarios {
  job = run_model.dipole(each(12.5, 50.0, 75.0, 300.0))
  expect job.is_helped()
  with_tool(() => expect_model_followed(job))
}

test "any run follows the model" (job: SomeJob) with scenarios {
  with_tool(() => expect_model_followed(job.job()))
}

test "any run with tolerances follows the model" (job: SomeJob, percents: [u8; 4]) with scenarios {
  with_tool(() => expect_model_followed(job.with_tolerances(percents)))
}

test "any run with a span follows the model" (job: SomeJob, percents: [u8; 4], edges: [u8; 2])
    with scenarios {
  stocked = each(job.job(), job.with_tolerances(percents))
  with_tool(() => expect_model_followed(stocked.with_span(edges)))
}

test "rewriting frequencies that round to the same 12 digits changes nothing" (
  some_job: SomeJob,
  edges: [u8; 2],
  ways: [SomeRewriting; 11],
) with scenarios {
  job = some_job.job().with_span(edges)
  span = job.span else panic("it has a span")
  hertz = job.loads.map(load => load.hertz)
    + [job.loads[1].hertz, job.loads[5].hertz, span.low, span.high]

  // These are above 100 MHz, so their twelfth digit is worth at least a thousandth of a hertz.
  rewritten = List.filled_by(11, at => {
    ways[at].of((hertz[at] * 1000.0).to_int() else panic("it's in range"), -3)
  })

  plain = Inputs.of(job)
  var sweep = plain.sweep
  for at in 0..7 {
    sweep = sweep.replace("\n{hertz[at]} ", "\n{rewritten[at]} ")
  }

  // The first dash ends the low edge, so that one can't have a negative exponent.
  (band_low, span_low) = (without_exponent(rewritten[7]), without_exponent(rewritten[9]))
  with_tool(() => {
    expected = plain.run("-b {job.band_option()}{job.span_option()}")
    expect expected.exit_code == 0
    expect Inputs { ..plain, sweep }.run(
      "-b {band_low}-{rewritten[8]}Hz --span {span_low}-{rewritten[10]}Hz"
    ) == expected
  })
}

fn without_exponent(number: Str) -> Text {
  (numeral.Numeral.read(number) else panic("'{number}' isn't a number")).text()
}

// The digests are of the charts that the program drew before parts had tolerances.
test "with no tolerance above zero, the chart is what it always was" with scenarios {
  (stock_list, digest) = each(
    (
      "5.6nH, 10nH, 3.3pF, 5.6pF",
      "78e5058e99af45c5f4377b5380b9a3d49efacfa5bc1a2115368d295c383da3fa",
    ),
    ("1000mH", "bb19b5ff5f34b901156711a5575329aff5d14e1014b359f92e0781a8633a6607"),
  )

  with_tool(() => {
    expect Inputs(warning_free_sweep, stock_list).run("-b 840-880MHz -o chart.svg").exit_code == 0
    expect codec.hex(sha256.sha256(read_file("chart.svg") else "")) == digest
  })
}
