// Measurements at 0 Hz, which are skipped with a warning.
import server/scenarios
import ../main { refusal, with_tool }
import ../run_model { SomeJob }
import ./inputs { Inputs, matching_stock, warning_free_sweep }

fn after_zero(measurements: Str) -> Inputs { Inputs("0 1 0\n{measurements}", matching_stock) }

test "a sweep that starts at 0 Hz is matched, with a warning" with scenarios {
  with_tool(() => {
    after_zero(warning_free_sweep).expect_report(
      "--band 850-890MHz",
      """
        Band:    850 MHz - 890 MHz, 5 measurements
        Bare:    worst reflection 0.540 at 850 MHz (SWR 3.35, return loss 5.3 dB)
        Matched: worst reflection 0.124 at 890 MHz (SWR 1.28, return loss 18.1 dB)
        From the antenna, fit 10 nH in parallel, then 3.3 pF in series.
        Warning: Skipped 1 measurement at 0 Hz.
        """,
    )
  })
}

test "measurements at 0 Hz get one warning, and count in no other" with scenarios {
  with_tool(() => {
    measurements = "0.000E+09 1.5 0\n" + warning_free_sweep.replace("870 ", "-0.0 1e30 0\n870 ")
    Inputs(measurements, matching_stock).expect_report(
      "--band 860-860MHz",
      """
        Band:    860 MHz - 860 MHz, 1 measurement
        Bare:    worst reflection 0.500 at 860 MHz (SWR 3.00, return loss 6.0 dB)
        Matched: worst reflection 0.044 at 860 MHz (SWR 1.09, return loss 27.1 dB)
        From the antenna, fit 10 nH in parallel, then 3.3 pF in series.
        Warning: Skipped 2 measurements at 0 Hz.
        """,
    )
  })
}

test "a measurement at 0 Hz doesn't save a run that has to fail" with scenarios {
  with_tool(() => {
    expect after_zero("").run("--band 850-890MHz") == refusal(1, "a.s1p: there are no measurements")
    expect after_zero("1e-999 1 0\n{warning_free_sweep}").run("--band 850-890MHz")
      == refusal(1, "a.s1p:3: the frequency has to be a number from 1e-18 to 1e18 Hz")
    expect after_zero("0 1 oops\n{warning_free_sweep}").run("--band 850-890MHz")
      == refusal(1, "a.s1p:3: a measurement isn't a number")
    expect after_zero(warning_free_sweep).run("--band 1-2MHz") == refusal(
      1,
      "nothing was measured in the band 1 MHz - 2 MHz; the sweep spans 850 MHz - 890 MHz",
    )
    expect after_zero(warning_free_sweep).run("--band 0-890MHz").exit_code == 2
  })
}

// A line at 0 Hz, and where it goes among the data.
data SomeZero { place: u8, spelling: u8, values: (Finite, Finite) }
type Finite = F64 where it.is_finite()  // Any other value isn't a number, and is refused.

const zero_spellings: List<Text> = ["0", "-0.0", "0.000E+09", "+.0e-999"]

fn with_zeros(sweep_file: Str, zeros: [SomeZero]) -> Text {
  var lines: List<Text> = sweep_file.lines().map(line => "{line}")
  for zero in zeros {
    frequency = zero_spellings[Int(zero.spelling) % zero_spellings.size]
    lines.insert(1 + Int(zero.place) % lines.size, "{frequency} {zero.values.0} {zero.values.1}")
  }

  lines.join("\n")
}

test "adding measurements at 0 Hz changes nothing but their warning" (
  some_job: SomeJob,
  first: SomeZero,
  others: [SomeZero],
) with scenarios {
  job = some_job.job()
  zeros = [first] + others
  warning = "Skipped {zeros.size.with_noun("measurement")} at 0 Hz."

  // The second band is thinly measured, and reaches below the sweep. The third comes with a span.
  band = each(
    job.band_option(),
    "1-{job.loads[1].hertz}Hz",
    "{job.band_option()} --span {job.band_option()}",
  )
  with_tool(() => {
    plain = Inputs.of(job)
    without = plain.run("-b {band}")
    result = Inputs { ..plain, sweep: with_zeros(plain.sweep, zeros) }.run("-b {band}")
    expect result.exit_code == 0 and result.stderr == "{without.stderr}Warning: {warning}\n"

    // The warning ends the chart's description, and has one line of the SVG for the panel.
    lines =
      result.stdout.replace("\nWarning: {warning}</desc>", "</desc>").lines().map(line => "{line}")
    expect lines.count(line => line.ends_with(">{warning}</text></g>")) == 1
    expect lines.filter(line => not line.ends_with(">{warning}</text></g>")).join("\n") + "\n"
      == without.stdout
  })
}
