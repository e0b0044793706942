// The warnings, in the report and in the chart's panel. That of 0 Hz has a file of its own.
import server/scenarios
import ../main { drawer, with_tool }
import ./inputs { Inputs, example_antenna_stock, matching_stock }

test "the report says when no pair helps, and warns of a band past the sweep" with scenarios {
  with_tool(() => {
    result = Inputs("100 0 0", drawer).run("-b {each("99-100MHz", "100-101MHz")}")
    expect result.exit_code == 0
    expect result.stderr.lines()[1..] == [
      "Bare:    worst reflection 0.000 at 100 MHz (SWR 1.00, return loss ∞ dB)",
      "No pair in stock lowers the worst reflection by more than 0.001.",
      "Warning: The band reaches past the sweep, so only 100 MHz - 100 MHz was judged.",
      "Warning: Only 1 frequency was measured in the band, so sweep it more finely.",
    ]
  })
}

test "the report warns of a reflection above 1" with scenarios {
  with_tool(() => {
    result = Inputs { sweep: "# MHz MA\n100 1.02 5\n101 1 3", stock: drawer }.run("-b 100-101MHz")
    expect result.exit_code == 0
    expect result.stderr.lines()[1..] == [
      "Bare:    worst reflection 1.020 at 100 MHz (SWR ∞, return loss -0.2 dB)",
      "No pair can help, since the antenna reflects all its power somewhere in the band.",
      "Warning: The reflection is above 1 in 1 measurement, so check the calibration.",
      "Warning: Only 2 frequencies were measured in the band, so sweep it more finely.",
    ]
  })
}

test "a pair that was judged on one frequency of a wide band comes with a warning" with scenarios {
  with_tool(() => {
    Inputs("800 0.5 -0.5\n865 0.3 -0.4\n950 -0.2 -0.5\n", matching_stock).expect_report(
      "--band 801-949MHz",
      """
        Band:    801 MHz - 949 MHz, 1 measurement
        Bare:    worst reflection 0.500 at 865 MHz (SWR 3.00, return loss 6.0 dB)
        Matched: worst reflection 0.049 at 865 MHz (SWR 1.10, return loss 26.3 dB)
        From the antenna, fit 10 nH in parallel, then 3.3 pF in series.
        Warning: Only 1 frequency was measured in the band, so sweep it more finely.
        """,
    )
  })
}

test "a thinly measured band is warned of when no pair is offered" with scenarios {
  with_tool(() => {
    measurements = "850 0.01 0.01\n860 0.01 0\n860 0.012 0\n870 0 0.01\n880 -0.02 0\n890 -0.05 0\n"
    Inputs(measurements, matching_stock).expect_report(
      "--band 850-880MHz",
      """
        Band:    850 MHz - 880 MHz, 5 measurements
        Bare:    worst reflection 0.020 at 880 MHz (SWR 1.04, return loss 34.0 dB)
        No pair in stock lowers the worst reflection by more than 0.001.
        Warning: Only 4 frequencies were measured in the band, so sweep it more finely.
        """,
    )
  })
}

test "a band that's mostly unmeasured is warned of" with scenarios {
  measurements = """
    850 -0.49953 -0.32650
    852 -0.50211 -0.31118
    854 -0.50433 -0.29574
    856 -0.50621 -0.28021
    858 -0.50773 -0.26458
    920 -0.37237 0.20055
    """

  with_tool(() => {
    Inputs(measurements, example_antenna_stock).expect_report(
      "--band 850-915MHz",
      """
        Band:    850 MHz - 915 MHz, 5 measurements
        Bare:    worst reflection 0.597 at 850 MHz (SWR 3.96, return loss 4.5 dB)
        Matched: worst reflection 0.085 at 858 MHz (SWR 1.19, return loss 21.4 dB)
        From the antenna, fit 6.8 nH in series, then 5.6 pF in parallel.
        Warning: Nothing was measured between 858 MHz and 915 MHz, so sweep the band more finely.
        """,
    )
  })
}

const gap_of_a_third = """
  850 -0.49953 -0.32650
  860 -0.50890 -0.24887
  870 -0.50916 -0.16949
  890 -0.48121 -0.01152
  900 -0.45323 0.06393
  910 -0.41665 0.13505
  """

test "a gap of exactly a third of the band isn't warned of" with scenarios {
  with_tool(() => {
    Inputs("0 1 0\n{gap_of_a_third}", example_antenna_stock).expect_report(
      "--band 850-910MHz",
      """
        Band:    850 MHz - 910 MHz, 6 measurements
        Bare:    worst reflection 0.597 at 850 MHz (SWR 3.96, return loss 4.5 dB)
        Matched: worst reflection 0.319 at 910 MHz (SWR 1.94, return loss 9.9 dB)
        From the antenna, fit 10 pF in series, then 8.2 nH in parallel.
        Warning: Skipped 1 measurement at 0 Hz.
        """,
    )
  })
}

test "the lower of two equal gaps is named, in its place among the warnings" with scenarios {
  measurements = """
    0 1 0
    850 -0.49953 -0.32650
    852 -0.50211 -0.31118
    880 -0.49995 -0.08986
    882 -0.49696 -0.07403
    910 -0.41665 0.13505
    """

  with_tool(() => {
    Inputs(measurements, example_antenna_stock).expect_report(
      "--band 840-910MHz",
      """
        Band:    840 MHz - 910 MHz, 5 measurements
        Bare:    worst reflection 0.597 at 850 MHz (SWR 3.96, return loss 4.5 dB)
        Matched: worst reflection 0.319 at 910 MHz (SWR 1.94, return loss 9.9 dB)
        From the antenna, fit 10 pF in series, then 8.2 nH in parallel.
        Warning: The band reaches past the sweep, so only 850 MHz - 910 MHz was judged.
        Warning: Nothing was measured between 852 MHz and 880 MHz, so sweep the band more finely.
        Warning: Skipped 1 measurement at 0 Hz.
        """,
    )
  })
}

test "a gap can start at a measurement that the span leaves out" with scenarios {
  measurements = """
    800 -0.34530 -0.65040
    872 -0.50808 -0.15354
    874 -0.50662 -0.13758
    876 -0.50478 -0.12164
    878 -0.50256 -0.10573
    880 -0.49995 -0.08986
    900 -0.45323 0.06393
    """

  options = "--band 850-880MHz --span 850-880MHz --tolerance 5%"
  with_tool(() => {
    Inputs(measurements, example_antenna_stock).expect_report(options, """
      Band:    850 MHz - 880 MHz, 5 measurements
      Span:    850 MHz - 880 MHz, 2 measurements left out
      Bare:    worst reflection 0.531 at 872 MHz (SWR 3.26, return loss 5.5 dB)
      Matched: worst reflection 0.074 at 880 MHz (SWR 1.16, return loss 22.7 dB)
      Limits:  worst reflection 0.117 at 880 MHz (SWR 1.26, return loss 18.7 dB), part 1 high, part 2 high
      From the antenna, fit 10 pF ±5% in series, then 6.8 nH ±5% in parallel.
      Warning: Nothing was measured between 850 MHz and 872 MHz, so sweep the band more finely.
      """)
  })
}

test "all four warnings come in order" with scenarios {
  with_tool(() => {
    Inputs("0 1.2 0\n850 0.34 -0.42\n860 0.30 -0.40\n950 1.01 0.1\n", matching_stock).expect_report(
      "--band 840-865MHz",
      """
        Band:    840 MHz - 865 MHz, 2 measurements
        Bare:    worst reflection 0.540 at 850 MHz (SWR 3.35, return loss 5.3 dB)
        Matched: worst reflection 0.100 at 850 MHz (SWR 1.22, return loss 20.0 dB)
        From the antenna, fit 10 nH in parallel, then 3.3 pF in series.
        Warning: The band reaches past the sweep, so only 850 MHz - 860 MHz was judged.
        Warning: The reflection is above 1 in 1 measurement, so check the calibration.
        Warning: Only 2 frequencies were measured in the band, so sweep it more finely.
        Warning: Skipped 1 measurement at 0 Hz.
        """,
    )
  })
}
