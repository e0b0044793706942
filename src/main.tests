// These tests run the real main on a simulated machine. They cover its command line, and how it
// reads and writes files. The other subjects are in runs/.
import unicode
import server/scenarios { CommandResult, read_file, run_command, write_file }
import ./runs/inputs { Inputs, stock_for_868, warning_free_sweep }

// This antenna is 25 ohms at 100 MHz, with some reactance on either side.
const whip =
  "! A whip\n# MHz Z RI R 50\n90 0.5 -0.4\n99 0.5 -0.04\n100 0.5 0\n101 0.5 0.04\n110 0.5 0.4\n"

pub const drawer = "10nH, 39nH, 150nH  # coils\n10pF, 33pF\n"

// Only this file can name `main`, so the tests in runs/ come here for their machine.
pub fn with_tool(scene: fn()) {
  scenarios.run(main, autostart: false, files: [("whip", whip), ("drawer", drawer)], scene)
}

pub fn refusal(exit_code: u8, message: Str) -> CommandResult {
  CommandResult { exit_code, stderr: "smith: {message}\n" }
}

test "a byte-order mark or a Latin-1 comment changes nothing" with scenarios {
  with_tool(() => {
    expected = run_command("whip -s drawer -b 99-101MHz")
    degree_sign: [u8; 1] = [0xb0]
    write_file("whip", concat(["! 23 ", degree_sign, "C\n", whip]))
    write_file("drawer", "\u{feff}{drawer}")
    expect run_command("whip -s drawer -b 99-101MHz") == expected
  })
}

test "a comment ends with its line, whichever way the lines end" with scenarios {
  with_tool(() => {
    expected = run_command("whip -s drawer -b 99-101MHz")
    line_end = each("\r", "\r\n")
    write_file("drawer", drawer.replace("\n", line_end))
    write_file("whip", whip.replace("\n101 ", " ! the middle{line_end}101 "))
    expect run_command("whip -s drawer -b 99-101MHz") == expected

    write_file("typo", "1nH{line_end}4n7")
    expect run_command("whip -s typo -b 99-101MHz").stderr.starts_with("smith: typo:2: ")
  })
}

test "a line separator after a comment doesn't hide the coils" with scenarios {
  with_tool(() => {
    write_file("pasted", "# Coils\u{2028}39nH\n# Capacitors\n33pF\n")
    expect run_command("whip -s pasted -b 99-101MHz").stderr.lines()[3]
      == "From the antenna, fit 39 nH in series, then 33 pF in parallel."
  })
}

// Unicode's line breaks are all of its whitespace, apart from the spaces and the tab.
fn is_line_break(char: Char) -> Bool {
  char.is_space() and char != '\t' and unicode.category(char) is not :space_separator
}

test "in either file, a comment ends at any line break, and at no other character" {
  var line_breaks = List<Int>(), in_stock = List<Int>(), in_sweep = List<Int>()
  for code in 0..=0xffff {
    char = Char.of(u32(code)) else continue
    if is_line_break(char) { line_breaks.push(code) }
    if stock.parse(decode("1pF # note{char}2pF")).size == 2 { in_stock.push(code) }
    measured = touchstone.parse(decode("# MHz RI\n1 0 0 ! note{char}2 0 0"))
    if measured.samples.size == 2 { in_sweep.push(code) }
  }

  expect in_stock == line_breaks
  expect in_sweep == line_breaks
}

test "bad input is refused with its place" with scenarios {
  with_tool(() => {
    write_file("empty", "")
    write_file("typo", "1nH\n4n7")
    expect run_command("empty -s drawer -b 1-2GHz")
      == refusal(1, "empty: there are no measurements")
    expect run_command("whip -s typo -b 1-2GHz")
      == refusal(1, "typo:2: '4n7' isn't a value such as 4.7nH or 10pF, from 1e-18 to 1e18 H or F")
    expect run_command("whip -s drawer -b 91-98MHz") == refusal(
      1,
      "nothing was measured in the band 91 MHz - 98 MHz; the sweep spans 90 MHz - 110 MHz",
    )
    expect run_command("x -s drawer -b 1-2GHz") == refusal(2, "\"x\": no such file or folder")
  })
}

test "a part's code isn't read as farads" with scenarios {
  with_tool(() => {
    expect Inputs(warning_free_sweep, "5.6nH\n101F\n").run("--band 850-890MHz") == refusal(
      1,
      "stock.txt:2: '101F' needs a prefix, as in 4.7nH or 10pF, since it could be a part's code",
    )
  })
}

test "a wrong command line is explained" with scenarios {
  with_tool(() => {
    result = run_command("whip -s drawer -b 101-99MHz")
    expect result.exit_code == 2
    expect result.stderr.contains("must be a low and a high frequency")
    expect run_command("--help").stdout.contains("--band LOW-HIGH")
    expect run_command("--help").stdout.contains("--span LOW-HIGH")
  })
}

test "an option that's given twice is refused, so that neither value is dropped" with scenarios {
  with_tool(() => {
    write_file("coils", "39nH")
    (name, options) = each(
      ("--stock", "-s coils --stock drawer -b 99-101MHz"),
      ("--stock", "-s coils --stock drawer -b 99-101MHz -o coils"),
      ("--band", "-s drawer -b 90-90MHz --band 110-110MHz"),
      ("--span", "-s drawer -b 99-101MHz --span 90-110MHz --span 95-105MHz"),
      ("--tolerance", "-s drawer -b 99-101MHz --tolerance 1% --tolerance 5%"),
      ("--out", "-s drawer -b 99-101MHz -o first.svg --out second.svg"),
    )

    expect run_command("whip {options}") == refusal(2, "{name} was given twice (see --help)")
    expect read_file("coils") == "39nH"
  })
}

test "the chart is printed, or saved with --out" with scenarios {
  with_tool(() => {
    printed = run_command("whip -s drawer -b 99-101MHz")
    expect printed.stdout.starts_with("<svg ") and printed.stdout.ends_with("</svg>\n")
    expect run_command("whip -s drawer -b 99-101MHz -o chart.svg")
      == CommandResult { stderr: printed.stderr }
    expect read_file("chart.svg") == printed.stdout
  })
}

test "the chart never replaces an input, and a failed save is reported" with scenarios {
  with_tool(() => {
    expect run_command("whip -s drawer -b 99-101MHz -o {each("whip", "./drawer")}")
      == refusal(3, "--out names one of the input files")
    expect read_file("whip") == whip and read_file("drawer") == drawer
    expect run_command("whip -s drawer -b 99-101MHz -o nowhere/chart.svg").exit_code == 3
  })
}

test "a refused run writes no chart, and leaves both inputs as they were" with scenarios {
  measurements = """
    800 0.05 -0.74
    860 -0.38 -0.37
    864 -0.39 -0.33
    868 -0.4 -0.29
    872 -0.41 -0.25
    876 -0.42 -0.21
    950 -0.1 0.5
    1000 0.1 0.66
    1800 0.3 -0.2
    3000 -0.62 0.81
    """

  (options, expected) = each(
    (
      "--band 900-910MHz --out chart.svg",
      refusal(
        1,
        "nothing was measured in the band 900 MHz - 910 MHz; the sweep spans 800 MHz - 3 GHz",
      ),
    ),
    (
      "--band 860-876MHz --band 864-872MHz --out chart.svg",
      refusal(2, "--band was given twice (see --help)"),
    ),
    ("--band 860-876MHz --out stock.txt", refusal(3, "--out names one of the input files")),
  )

  given = Inputs(measurements, stock_for_868)
  with_tool(() => {
    expect given.run(options) == expected
    expect read_file("chart.svg") is none
    expect read_file("a.s1p") == given.sweep and read_file("stock.txt") == given.stock
  })
}
