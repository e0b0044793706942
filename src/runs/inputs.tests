// The tests in this folder run the whole command, and each file has one subject. This is how they
// give it its input.
import server/scenarios { CommandResult, read_file, run_command, write_file }
import ../run_model { Job }
import ../svg_reader

// The text of the two files.
pub data Inputs { sweep: Text, stock: Text }

// Each line of the measurements has megahertz, and a reflection's real and imaginary parts.
pub fn Inputs.new(measurements: Str, stock: Str) -> Inputs {
  Inputs { sweep: "# MHz S RI R 50\n{measurements}", stock }
}

pub fn Inputs.of(job: Job) -> Inputs { Inputs { sweep: job.sweep_file(), stock: job.stock_file() } }

pub fn Inputs.run(self, options: Str) -> CommandResult {
  write_file("a.s1p", @sweep)
  write_file("stock.txt", @stock)
  run_command("a.s1p --stock stock.txt {options}")
}

// Checks that a run saves chart.svg and prints this report, and that the panel has its warnings.
pub fn Inputs.expect_report(self, options: Str, report: Str) {
  expect @run("{options} --out chart.svg") == CommandResult { stderr: "{report}\n" }
  picture = svg_reader.read(read_file("chart.svg") else panic("the chart was saved"))
  expect picture.panel_texts("warning").join(" ")
    == report.lines().filter_map(line => line.strip_prefix("Warning: ")).join(" ")
}

// This has just enough frequencies for the band 850-890MHz to get no warning.
pub const warning_free_sweep =
  "850 0.34 -0.42\n860 0.30 -0.40\n870 0.26 -0.39\n880 0.22 -0.38\n890 0.18 -0.38\n"

// This has a pair that matches that sweep.
pub const matching_stock = "5.6nH, 10nH, 3.3pF, 5.6pF\n"

// This is for measurements that are taken from examples/antenna.s1p.
pub const example_antenna_stock = "2.2nH, 2.7nH, 6.8nH, 8.2nH, 3.9pF, 5.6pF, 10pF\n"

// This has a pair for the sweeps that are matched across 860-876MHz.
pub const stock_for_868 = "2.7nH, 5.6nH, 8.2nH, 3.3pF, 5.6pF, 15pF\n"
