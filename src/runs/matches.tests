// The pair that's offered, and how the report and the chart show it.
import codec
import sha256
import server/scenarios { read_file, run_command }
import ../chart_model
import ../main { drawer, with_tool }
import ../run_model { Job, SomeJob }
import ./inputs { Inputs, stock_for_868, warning_free_sweep }

test "the report gives the pair, and the worst reflection before and after" with scenarios {
  with_tool(() => {
    result = run_command("whip --stock drawer --band 99-101MHz")
    expect result.exit_code == 0
    expect result.stderr == """
      Band:    99 MHz - 101 MHz, 3 measurements
      Bare:    worst reflection 0.334 at 99 MHz (SWR 2.00, return loss 9.5 dB)
      Matched: worst reflection 0.057 at 99 MHz (SWR 1.12, return loss 24.9 dB)
      From the antenna, fit 39 nH in series, then 33 pF in parallel.
      Warning: Only 3 frequencies were measured in the band, so sweep it more finely.

      """
  })
}

test "total reflection at one frequency of the band means that no pair is offered" with scenarios {
  sweep = "# MHz S MA R 50\n860 0.5 -136\n864 0.6 -140\n868 1 -144\n872 0.6 -149\n876 0.5 -153\n"
  with_tool(() => {
    Inputs { sweep, stock: stock_for_868 }.expect_report(
      "--band 860-876MHz",
      """
        Band:    860 MHz - 876 MHz, 5 measurements
        Bare:    worst reflection 1.000 at 868 MHz (SWR ∞, return loss 0.0 dB)
        No pair can help, since the antenna reflects all its power somewhere in the band.
        """,
    )
  })
}

// At some angles, a magnitude of 1 rounds to just below or above that.
test "a magnitude of 1 is reported as total reflection, at any angle" with scenarios {
  with_tool(() => {
    stub = Inputs { sweep: "# MHz MA\n100 1 {each(0..360)}", stock: drawer }
    expect stub.run("-b 100-100MHz").stderr.lines()[1..] == [
      "Bare:    worst reflection 1.000 at 100 MHz (SWR ∞, return loss 0.0 dB)",
      "No pair can help, since the antenna reflects all its power somewhere in the band.",
    ]
  })
}

// Runs the command on the job's files, and compares all that it prints with the model.
fn expect_model_followed(job: Job) {
  result = Inputs.of(job).run("-b {job.band_option()}{job.span_option()}")
  expect result.exit_code == 0
  fitted = job.expect_report(result.stderr)
  chart_model.expect_chart(result.stdout, job, fitted, result.stderr)
}

test "a match follows the file's reference impedance" with scenarios {
  job = run_model.dipole(each(12.5, 50.0, 75.0, 300.0))
  expect job.is_helped()
  with_tool(() => expect_model_followed(job))
}

test "any run follows the model" (job: SomeJob) with scenarios {
  with_tool(() => expect_model_followed(job.job()))
}

test "any run with tolerances follows the model" (job: SomeJob, percents: [u8; 4]) with scenarios {
  with_tool(() => expect_model_followed(job.with_tolerances(percents)))
}

test "any run with a span follows the model" (job: SomeJob, percents: [u8; 4], edges: [u8; 2])
    with scenarios {
  stocked = each(job.job(), job.with_tolerances(percents))
  with_tool(() => expect_model_followed(stocked.with_span(edges)))
}

// Between them, these charts have each form of the table, the circuit and its labels.
test "the chart is the same, byte for byte" with scenarios {
  (stock_list, options, digest) = each(
    (
      "5.6nH, 10nH, 3.3pF, 5.6pF",
      "-b 840-880MHz",
      "78e5058e99af45c5f4377b5380b9a3d49efacfa5bc1a2115368d295c383da3fa",
    ),
    ("1000mH", "-b 840-880MHz", "bb19b5ff5f34b901156711a5575329aff5d14e1014b359f92e0781a8633a6607"),
    (
      "10nH ±5%, 3.3pF",
      "-b 850-890MHz",
      "a6a3478a6ed5d2b1df954f575b7f11eb91dbaa46c6502e0c384b9d9a9735bbe8",
    ),
    (
      "10.000000000000002nH, 3.3pF",
      "-b 860-870MHz --span 860-880MHz",
      "f512291461064ba3a803be8f5f4c3be5219f76eee8ea4ed16847d32564416134",
    ),
  )

  with_tool(() => {
    expect Inputs(warning_free_sweep, stock_list).run("{options} -o chart.svg").exit_code == 0
    expect codec.hex(sha256.sha256(read_file("chart.svg") else "")) == digest
  })
}
