// The ways to write a sweep and a stock list, each read through to the report.
import server/scenarios
import ../main { with_tool }
import ./inputs { Inputs }

test "impedances in kilohertz are matched at 75 ohms, with values in any prefix" with scenarios {
  sweep = """
    # kHz Z RI R 75
    7000 0.4 -0.62
    7050 0.41 -0.55
    7100 0.42 -0.48
    7150 0.43 -0.41
    7200 0.44 -0.34
    """

  with_tool(() => {
    Inputs { sweep, stock: "1.2uH, 1.5µH, 2200nH\n330pF, 0.47nF\n" }.expect_report(
      "--band 7-7.2MHz",
      """
        Band:    7 MHz - 7.2 MHz, 5 measurements
        Bare:    worst reflection 0.563 at 7 MHz (SWR 3.58, return loss 5.0 dB)
        Matched: worst reflection 0.275 at 7 MHz (SWR 1.76, return loss 11.2 dB)
        From the antenna, fit 2.2 µH in parallel, then 2.2 µH in parallel.
        """,
    )
  })
}

test "decibels are matched in any order, with comments, tabs and CR LF" with scenarios {
  lines = ["2.44\t-4.6 141", "2.40\t-4.4 149", "2.48\t-5.1 133", "2.42\t-4.5 145", "2.46\t-4.8 137"]
  sweep = "! A chip antenna\r\n# db\r\n" + lines.map(line => "{line} ! a note\r\n").join("")
  stock = "# Coils\r\n1nH, 2.2 nH\r\n1.5pF, 1.8e-12F # and 2pF, on order\r\n"
  with_tool(() => {
    Inputs { sweep, stock }.expect_report(
      "-b 2400MHz-2.48GHz",
      """
        Band:    2.4 GHz - 2.48 GHz, 5 measurements
        Bare:    worst reflection 0.603 at 2.4 GHz (SWR 4.03, return loss 4.4 dB)
        Matched: worst reflection 0.220 at 2.48 GHz (SWR 1.56, return loss 13.2 dB)
        From the antenna, fit 1.8 pF in series, then 2.2 nH in parallel.
        """,
    )
  })
}

test "admittances are matched, with a tolerance that's written in two ways" with scenarios {
  sweep = "# MHz Y MA R 50\n144 1.9 12\n145 1.92 9\n146 1.94 6\n147 1.95 3\n148 1.96 0\n"
  with_tool(() => {
    Inputs { sweep, stock: "33nH ±1.65nH, 33nH ±5%, 22pF, 10pF\n" }.expect_report(
      "--band 144-148MHz",
      """
        Band:    144 MHz - 148 MHz, 5 measurements
        Bare:    worst reflection 0.327 at 144 MHz (SWR 1.97, return loss 9.7 dB)
        Matched: worst reflection 0.115 at 148 MHz (SWR 1.26, return loss 18.8 dB)
        Limits:  worst reflection 0.145 at 148 MHz (SWR 1.34, return loss 16.8 dB), part 1 high, part 2 exact
        From the antenna, fit 33 nH ±1.65 nH in series, then 22 pF in parallel.
        """,
    )
  })
}
