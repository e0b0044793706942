// What --span leaves out, and what it doesn't change.
import server/scenarios { CommandResult, read_file }
import ../main { refusal, with_tool }
import ../run_model { SomeJob }
import ./inputs { Inputs, stock_for_868 }

// This runs far past 860-876MHz on both sides, and reflects more than 1 at each end.
const wide_sweep = """
  50 1.01 -0.10
  400 0.45 -0.88
  800 0.05 -0.74
  860 -0.38 -0.37
  864 -0.39 -0.33
  868 -0.40 -0.29
  872 -0.41 -0.25
  876 -0.42 -0.21
  1000 0.10 0.66
  1800 0.30 -0.20
  3000 -0.62 0.81
  """

const wide = Inputs(wide_sweep, stock_for_868)

test "--span leaves out the far ends, and the warning of their reflections" with scenarios {
  with_tool(() => {
    wide.expect_report(
      "--band 860-876MHz --span 800MHz-1GHz",
      """
        Band:    860 MHz - 876 MHz, 5 measurements
        Span:    800 MHz - 1 GHz, 4 measurements left out
        Bare:    worst reflection 0.530 at 860 MHz (SWR 3.26, return loss 5.5 dB)
        Matched: worst reflection 0.179 at 860 MHz (SWR 1.44, return loss 15.0 dB)
        From the antenna, fit 15 pF in series, then 8.2 nH in parallel.
        """,
    )
  })
}

test "a measurement just outside the span is left out" with scenarios {
  with_tool(() => {
    wide.expect_report(
      "--band 860-868MHz --span 800.001-999.999MHz",
      """
        Band:    860 MHz - 868 MHz, 3 measurements
        Span:    800.001 MHz - 999.999 MHz, 6 measurements left out
        Bare:    worst reflection 0.530 at 860 MHz (SWR 3.26, return loss 5.5 dB)
        Matched: worst reflection 0.179 at 860 MHz (SWR 1.44, return loss 15.0 dB)
        From the antenna, fit 15 pF in series, then 8.2 nH in parallel.
        Warning: Only 3 frequencies were measured in the band, so sweep it more finely.
        """,
    )
  })
}

test "--span works with tolerances, and a reflection above 1 on its edge stays" with scenarios {
  with_tool(() => {
    wide.expect_report(
      "--band 860-876MHz --span 0.4-3GHz --tolerance 5%",
      """
        Band:    860 MHz - 876 MHz, 5 measurements
        Span:    400 MHz - 3 GHz, 1 measurement left out
        Bare:    worst reflection 0.530 at 860 MHz (SWR 3.26, return loss 5.5 dB)
        Matched: worst reflection 0.179 at 860 MHz (SWR 1.44, return loss 15.0 dB)
        Limits:  worst reflection 0.202 at 860 MHz (SWR 1.51, return loss 13.9 dB), part 1 low, part 2 high
        From the antenna, fit 15 pF ±5% in series, then 8.2 nH ±5% in parallel.
        Warning: The reflection is above 1 in 1 measurement, so check the calibration.
        """,
    )
  })
}

test "a band that's the same as the span doesn't reach past the sweep" with scenarios {
  with_tool(() => {
    wide.expect_report(
      "--band 862-874MHz --span 862-874MHz",
      """
        Band:    862 MHz - 874 MHz, 3 measurements
        Span:    862 MHz - 874 MHz, 8 measurements left out
        Bare:    worst reflection 0.511 at 864 MHz (SWR 3.09, return loss 5.8 dB)
        Matched: worst reflection 0.134 at 864 MHz (SWR 1.31, return loss 17.5 dB)
        From the antenna, fit 15 pF in series, then 8.2 nH in parallel.
        Warning: Only 3 frequencies were measured in the band, so sweep it more finely.
        """,
    )
  })
}

test "a span that cuts into the band does what one that ends with the band does" with scenarios {
  with_tool(() => {
    whole = wide.run("--band 860-876MHz --span 860-876MHz -o chart.svg")
    expect wide.run("--band 860-876MHz --span 868-872MHz -o chart.svg") == CommandResult {
      stderr: whole.stderr.replace(
        "Span:    860 MHz - 876 MHz, 6 ",
        "Span:    868 MHz - 872 MHz, 6 ",
      ),
    }
  })
}

test "a span that misses the band keeps its measurements, and gets no warning" with scenarios {
  measurements = wide_sweep.replace("50 1.01 -0.10\n400 0.45 -0.88", "950 -0.1 0.5")
  with_tool(() => {
    Inputs(measurements, stock_for_868).expect_report(
      "--band 860-876MHz --span 1-2GHz",
      """
        Band:    860 MHz - 876 MHz, 5 measurements
        Span:    1 GHz - 2 GHz, 3 measurements left out
        Bare:    worst reflection 0.530 at 860 MHz (SWR 3.26, return loss 5.5 dB)
        Matched: worst reflection 0.179 at 860 MHz (SWR 1.44, return loss 15.0 dB)
        From the antenna, fit 15 pF in series, then 8.2 nH in parallel.
        """,
    )
  })
}

test "a span that reaches past the sweep changes nothing" with scenarios {
  with_tool(() => {
    wide.expect_report(
      "--band 860-876MHz",
      """
        Band:    860 MHz - 876 MHz, 5 measurements
        Bare:    worst reflection 0.530 at 860 MHz (SWR 3.26, return loss 5.5 dB)
        Matched: worst reflection 0.179 at 860 MHz (SWR 1.44, return loss 15.0 dB)
        From the antenna, fit 15 pF in series, then 8.2 nH in parallel.
        Warning: The reflection is above 1 in 2 measurements, so check the calibration.
        """,
    )

    chart_without = read_file("chart.svg")
    wide.expect_report(
      "--band 860-876MHz --span 1MHz-6GHz",
      """
        Band:    860 MHz - 876 MHz, 5 measurements
        Bare:    worst reflection 0.530 at 860 MHz (SWR 3.26, return loss 5.5 dB)
        Matched: worst reflection 0.179 at 860 MHz (SWR 1.44, return loss 15.0 dB)
        From the antenna, fit 15 pF in series, then 8.2 nH in parallel.
        Warning: The reflection is above 1 in 2 measurements, so check the calibration.
        """,
    )
    expect read_file("chart.svg") == chart_without
  })
}

test "a span that leaves nothing out changes nothing in the report or the chart" (
  some_job: SomeJob,
  percents: [u8; 4],
) with scenarios {
  job = some_job.with_tolerances(percents)
  (given, options) = (Inputs.of(job), "-b {job.band_option()}")
  with_tool(() => {
    without = given.run(options)
    expect without.exit_code == 0
    expect given.run("{options} --span {job.loads[0].hertz}-{job.loads[6].hertz}Hz") == without
    expect given.run("{options} --span 1Hz-1000GHz") == without
  })
}

test "a span that can't be read or runs backward is a wrong option" with scenarios {
  with_tool(() => {
    span = each("1000-800MHz", "800-1000", "868MHz", "0-1GHz", "wide", "")
    result = wide.run("--band 860-876MHz --span={span} -o chart.svg")
    expect result.exit_code == 2 and result.stdout == "" and read_file("chart.svg") is none
    expect result.stderr.contains("--span")
    expect result.stderr.contains("must be a low and a high frequency")
  })
}

test "a span doesn't save a run that has to fail" with scenarios {
  with_tool(() => {
    expect Inputs(wide_sweep.replace("0.30 -0.20", "0.30"), stock_for_868)
        .run("--band 860-876MHz --span 800MHz-1GHz")
      == refusal(1, "a.s1p:11: expected a frequency and two numbers, as in a one-port file")
    expect wide.run("--band 900-910MHz --span 800MHz-1GHz") == refusal(
      1,
      "nothing was measured in the band 900 MHz - 910 MHz; the sweep spans 50 MHz - 3 GHz",
    )
  })
}
