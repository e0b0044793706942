// Parts with tolerances, from the stock list or from --tolerance.
import server/scenarios { run_command }
import ../main { refusal, with_tool }
import ../run_model { SomeJob }
import ./inputs { Inputs, warning_free_sweep }

const short_antenna_at_915 =
  "902 0.55 -0.62\n908 0.54 -0.62\n915 0.53 -0.63\n922 0.52 -0.63\n928 0.51 -0.64\n"

test "an entry that's used twice varies independently" with scenarios {
  with_tool(() => {
    Inputs(short_antenna_at_915, "15nH ±10%\n").expect_report(
      "--band 908-928MHz",
      """
        Band:    908 MHz - 928 MHz, 4 measurements
        Bare:    worst reflection 0.823 at 915 MHz (SWR 10.32, return loss 1.7 dB)
        Matched: worst reflection 0.252 at 928 MHz (SWR 1.68, return loss 12.0 dB)
        Limits:  worst reflection 0.354 at 928 MHz (SWR 2.09, return loss 9.0 dB), part 1 high, part 2 low
        From the antenna, fit 15 nH ±10% in series, then 15 nH ±10% in parallel.
        Warning: Only 4 frequencies were measured in the band, so sweep it more finely.
        """,
    )
  })
}

test "--tolerance applies to the whole stock" with scenarios {
  with_tool(() => {
    stock_list = "15nH, 18nH, 22nH, 2.2pF, 4.7pF\n"
    Inputs(short_antenna_at_915, stock_list).expect_report(
      "--band 902-928MHz --tolerance 10%",
      """
        Band:    902 MHz - 928 MHz, 5 measurements
        Bare:    worst reflection 0.829 at 902 MHz (SWR 10.68, return loss 1.6 dB)
        Matched: worst reflection 0.274 at 928 MHz (SWR 1.75, return loss 11.2 dB)
        Limits:  worst reflection 0.333 at 928 MHz (SWR 2.00, return loss 9.6 dB), part 1 high, part 2 low
        From the antenna, fit 15 nH ±10% in series, then 22 nH ±10% in parallel.
        """,
    )
  })
}

const chip_antenna_at_2440 =
  "2400 -0.52 0.31\n2420 -0.49 0.34\n2440 -0.46 0.37\n2460 -0.42 0.39\n2480 -0.38 0.41\n"

test "an entry's own tolerance outranks --tolerance, and picks its reel" with scenarios {
  with_tool(() => {
    stock_list = "2.2nH, 2.2 nH +/- 0.1 nH\n1.8pF ±0.25pF, 1.8pF±100fF\n1nH ±2.0%, 1.5pF\n"
    Inputs(chip_antenna_at_2440, stock_list).expect_report(
      "--band 2400-2480MHz --tolerance 20%",
      """
        Band:    2.4 GHz - 2.48 GHz, 5 measurements
        Bare:    worst reflection 0.605 at 2.4 GHz (SWR 4.07, return loss 4.4 dB)
        Matched: worst reflection 0.224 at 2.48 GHz (SWR 1.58, return loss 13.0 dB)
        Limits:  worst reflection 0.277 at 2.48 GHz (SWR 1.77, return loss 11.1 dB), part 1 high, part 2 high
        From the antenna, fit 1.8 pF ±0.1 pF in series, then 2.2 nH ±0.1 nH in parallel.
        """,
    )
  })
}

test "the report says when only exact parts would help" with scenarios {
  with_tool(() => {
    measurements =
      "863 0.05 -0.06\n865 0.05 -0.05\n867 0.04 -0.05\n869 0.04 -0.04\n870 0.03 -0.04\n"
    Inputs(measurements, "10nH ±10%, 3.9pF ±10%\n").expect_report(
      "--band 863-870MHz",
      """
        Band:    863 MHz - 870 MHz, 5 measurements
        Bare:    worst reflection 0.078 at 863 MHz (SWR 1.17, return loss 22.1 dB)
        No pair in stock is sure to help, though one would with exact parts.
        """,
    )
  })
}

test "a tolerance of zero makes a part exact" with scenarios {
  with_tool(() => {
    stock_list = "2.2nH ±0%, 1.8pF, 1nH, 1.5pF\n"
    Inputs(chip_antenna_at_2440, stock_list).expect_report(
      "--band 2400-2480MHz --tolerance 2.50%",
      """
        Band:    2.4 GHz - 2.48 GHz, 5 measurements
        Bare:    worst reflection 0.605 at 2.4 GHz (SWR 4.07, return loss 4.4 dB)
        Matched: worst reflection 0.224 at 2.48 GHz (SWR 1.58, return loss 13.0 dB)
        Limits:  worst reflection 0.248 at 2.48 GHz (SWR 1.66, return loss 12.1 dB), part 1 high, part 2 exact
        From the antenna, fit 1.8 pF ±2.5% in series, then 2.2 nH in parallel.
        """,
    )
  })
}

test "a pair of exact parts has no line for its limits" with scenarios {
  with_tool(() => {
    stock_list = "10nH ±0%, 3.3pF ±0pF, 12nH, 0.5pF\n"
    Inputs(warning_free_sweep, stock_list).expect_report(
      "--band 850-890MHz --tolerance 20%",
      """
        Band:    850 MHz - 890 MHz, 5 measurements
        Bare:    worst reflection 0.540 at 850 MHz (SWR 3.35, return loss 5.3 dB)
        Matched: worst reflection 0.124 at 890 MHz (SWR 1.28, return loss 18.1 dB)
        From the antenna, fit 10 nH in parallel, then 3.3 pF in series.
        """,
    )
  })
}

test "tolerances of zero change nothing in the report or the chart" (some_job: SomeJob)
    with scenarios {
  job = some_job.job()
  (given, options) = (Inputs.of(job), "-b {job.band_option()}")
  with_tool(() => {
    without = given.run(options)
    expect given.run("{options} --tolerance 0%") == without
    stock = given.stock.replace("H", "H ±0%").replace("F", "F +/- 0.0 pF")
    expect Inputs { ..given, stock }.run("{options} --tolerance 10%") == without
  })
}

test "--tolerance only takes a percentage from 0 to below 100" with scenarios {
  with_tool(() => {
    percent =
      each("100%", "1e2%", "-1%", "-1e-999%", "5", "0", "%", "±5%", "0.1pF", "nan%", "5%%", "")
    result = run_command("whip -s drawer -b 99-101MHz --tolerance={percent}")
    expect result.exit_code == 2 and result.stdout == ""
    expect result.stderr.contains("must be a percentage from 0 to below 100")
  })
}

// This is below 100, though as a float it wouldn't be.
test "an entry is refused if --tolerance takes it out of range" with scenarios {
  with_tool(() => {
    expect Inputs(warning_free_sweep, "1e20mH\n1pF")
        .run("-b 850-890MHz --tolerance 99.999999999999999999%")
      == refusal(1, "stock.txt:2: '1pF' has a tolerance that takes it outside 1e-18 to 1e18 H or F")
  })
}

test "a bad tolerance is refused with its line's number" with scenarios {
  with_tool(() => {
    expect Inputs(warning_free_sweep, "10nH ±5%\n0.5pF ±500fF\n").run("--band 850-890MHz")
      == refusal(
        1,
        "stock.txt:2: '0.5pF ±500fF' has a tolerance that takes it outside 1e-18 to 1e18 H or F",
      )
    expect Inputs(warning_free_sweep, "10nH ±5%\n3.3pF ±0.25pF\n4.7nH ±0.1pF\n")
        .run("--band 850-890MHz")
      == refusal(
        1,
        "stock.txt:3: '4.7nH ±0.1pF' needs a tolerance of 0 or more, as a percentage or in the part's own unit",
      )
  })
}
