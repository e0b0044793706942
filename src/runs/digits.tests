// A frequency is rounded to 12 digits, and a part's value isn't rounded.
import server/scenarios
import ../main { with_tool }
import ../numeral
import ../rewriting { SomeRewriting }
import ../run_model { SomeJob }
import ./inputs { Inputs, example_antenna_stock }

test "a frequency keeps its twelfth digit, and a part's value keeps them all" with scenarios {
  measurements = """
    850 -0.49953 -0.32650
    860 -0.50890 -0.24887
    870 -0.50916 -0.16949
    876 -0.50478 -0.12164
    880 -0.49995 -0.08986
    886.000000001 -0.48984 -0.04260
    """

  stock_list = "6.800000000000001nH, 5.599999999999999e-12F\n"
  with_tool(() => {
    Inputs(measurements, stock_list).expect_report(
      "--band 850-886MHz",
      """
        Band:    850 MHz - 886 MHz, 5 measurements
        Bare:    worst reflection 0.597 at 850 MHz (SWR 3.96, return loss 4.5 dB)
        Matched: worst reflection 0.332 at 880 MHz (SWR 2.00, return loss 9.6 dB)
        From the antenna, fit 6.800000000000001 nH in series, then 5.599999999999999 pF in parallel.
        """,
    )
  })
}

const inside_900_to_950 =
  "910 -0.41665 0.13505\n920 -0.37237 0.20055\n930 -0.32155 0.25940\n940 -0.26548 0.31084"

const report_900_to_950 = """
  Band:    900 MHz - 950 MHz, 6 measurements
  Bare:    worst reflection 0.458 at 900 MHz (SWR 2.69, return loss 6.8 dB)
  Matched: worst reflection 0.246 at 950 MHz (SWR 1.65, return loss 12.2 dB)
  From the antenna, fit 2.2 nH in series, then 3.9 pF in parallel.
  """

test "a measurement that a script wrote just outside the band is on its edge" with scenarios {
  measurements = """
    890 -0.48121 -0.01152
    899.9999999999999 -0.45323 0.06393
    {inside_900_to_950}
    950.0000000000001 -0.20554 0.35445
    960 -0.14307 0.39009
    """

  with_tool(() => {
    Inputs(measurements, example_antenna_stock)
      .expect_report("--band 900-950MHz", report_900_to_950)
  })
}

test "a sweep that a script ended just inside the band doesn't fall short of it" with scenarios {
  measurements =
    "0 1 0\n900 -0.45323 0.06393\n{inside_900_to_950}\n949.9999999999999 -0.20554 0.35445\n"
  with_tool(() => {
    Inputs(measurements, example_antenna_stock).expect_report(
      "--band 900.0000000000001-950MHz",
      "{report_900_to_950}\nWarning: Skipped 1 measurement at 0 Hz.",
    )
  })
}

test "rewriting frequencies that round to the same 12 digits changes nothing" (
  some_job: SomeJob,
  edges: [u8; 2],
  ways: [SomeRewriting; 11],
) with scenarios {
  job = some_job.job().with_span(edges)
  span = job.span else panic("it has a span")
  hertz = job.loads.map(load => load.hertz)
    + [job.loads[1].hertz, job.loads[5].hertz, span.low, span.high]

  // These are above 100 MHz, so their twelfth digit is worth at least a thousandth of a hertz.
  rewritten = List.filled_by(11, at => {
    ways[at].of((hertz[at] * 1000.0).to_int() else panic("it's in range"), -3)
  })

  plain = Inputs.of(job)
  var sweep = plain.sweep
  for at in 0..7 {
    sweep = sweep.replace("\n{hertz[at]} ", "\n{rewritten[at]} ")
  }

  // The first dash ends the low edge, so that one can't have a negative exponent.
  (band_low, span_low) = (without_exponent(rewritten[7]), without_exponent(rewritten[9]))
  with_tool(() => {
    expected = plain.run("-b {job.band_option()}{job.span_option()}")
    expect expected.exit_code == 0
    expect Inputs { ..plain, sweep }.run(
      "-b {band_low}-{rewritten[8]}Hz --span {span_low}-{rewritten[10]}Hz"
    ) == expected
  })
}

fn without_exponent(number: Str) -> Text {
  (numeral.Numeral.read(number) else panic("'{number}' isn't a number")).text()
}
