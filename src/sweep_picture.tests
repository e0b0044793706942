import ./fixtures { study_of }

fn real(re: F64) -> Complex { Complex { re, im: 0.0 } }

test "a point far off the chart breaks the trace" {
  stray = real(each(3.0, F64.infinity(), F64.nan()))
  expect outline([real(0.0), real(0.5), stray, real(1.01)])
    == "M465.00,460.00 L465.00,460.00 L665.00,460.00 M869.00,460.00 L869.00,460.00"
  expect marker("low", stray).text() == ""
}

expect outline([real(0.0), real(1e-9), real(2e-9)]) == "M465.00,460.00 L465.00,460.00"

test "the whole sweep is drawn before and after, with the band picked out" {
  found = study_of("90 0 0.5\n100 -0.25 0\n101 -0.25 0.01\n110 0 -0.5", "100-101MHz")

  bare = draw(found, none)
  expect bare.text().contains(
    `"sweep" d="M465.00,260.00 L465.00,260.00 L365.00,460.00 L365.00,456.00 L465.00,660.00"`
  )
  expect bare.text().contains(`"band" d="M365.00,460.00 L365.00,460.00 L365.00,456.00"`)
  expect bare.text().contains("'low' cx='365.00' cy='460.00'")
  expect bare.text().contains("r='100.08'")

  // At 100 MHz, 30 ohms with 39 nH in series and then 27 pF in parallel is 50.0 - j1.6 ohms.
  expect draw(found, found.pair()).text().contains(`"band" d="M464.96,466.33 `)
}

test "a point is drawn up to a reflection of 1.05" {
  expect outline([real(-1.05), real(1.051)]) == "M45.00,460.00 L45.00,460.00"
}

test "the worst reflection's circle is only drawn inside the rim" {
  reflection = each(0.999, 1.0, 1.2)
  found = study_of("100 {reflection} 0", "100-100MHz")
  expect draw(found, none).text().contains("'worst'") == (reflection < 1.0)
}

test "a sweep is drawn through what stays, with a break where measurements were left out" {
  measurements = "70 0.1 0\n80 0.2 0\n90 0.3 0\n100 0.4 0\n110 0.5 0\n120 0.6 0"
  (span, expected) = each(
    ("90-110MHz", "M585.00,460.00 L585.00,460.00 L625.00,460.00 L665.00,460.00"),
    ("80-90MHz", "M545.00,460.00 L545.00,460.00 L585.00,460.00 L625.00,460.00"),
    ("80-80MHz", "M545.00,460.00 L545.00,460.00 M625.00,460.00 L625.00,460.00"),
    ("1-2GHz", "M625.00,460.00 L625.00,460.00"),
  )

  expect sweep_outline(study_of(measurements, "100-100MHz", span), none) == expected
}
