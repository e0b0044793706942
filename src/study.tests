import ./fixtures { study_of }

const uneven = "10 0 0\n100 0 0\n101 0 0\n102 0 0\n106 0 0\n110 0 0\n900 0 0"

fn gap_warning(low: Int, high: Int) -> Text {
  "Nothing was measured between {low} MHz and {high} MHz, so sweep the band more finely."
}

test "the arcs' frequency depends only on the measurements in the band" {
  expect study_of(uneven, each("100-110MHz", "11-110MHz", "100-899MHz")).middle_sample().hertz
    == 106e6
}

test "a band is said to reach past the sweep only if it does" {
  expect study_of(uneven, "99-111MHz").warnings().is_empty()
  expect study_of(uneven, "10-900MHz").warnings() == [gap_warning(110, 900)]
  expect study_of(uneven, "9-105MHz").warnings() == [
    "The band reaches past the sweep, so only 10 MHz - 102 MHz was judged.",
    "Only 4 frequencies were measured in the band, so sweep it more finely.",
  ]
  expect study_of(uneven, "105-901MHz").warnings() == [
    "The band reaches past the sweep, so only 106 MHz - 900 MHz was judged.",
    "Only 3 frequencies were measured in the band, so sweep it more finely.",
  ]
}

test "a band with fewer than five frequencies is warned of, unless it has no width" {
  (band, count) = each(
    ("99-100MHz", "1 frequency was"),
    ("100-101MHz", "2 frequencies were"),
    ("100-102MHz", "3 frequencies were"),
    ("11-109MHz", "4 frequencies were"),
  )

  expect study_of(uneven, band).warnings()
    == ["Only {count} measured in the band, so sweep it more finely."]
  expect study_of(uneven, "100-100MHz").warnings().is_empty()
  expect study_of(uneven, "100-110MHz").warnings() == [gap_warning(102, 106)]
  expect study_of(uneven, "10-110MHz").warnings() == [gap_warning(10, 100)]
}

// The band's width has more digits than a float holds.
test "a gap is compared with the band exactly, however far apart the edges are" {
  measurements = "1e-24 0 0\n100 0 0\n150 0 0\n200 0 0\n300 0 0"
  expect study_of(measurements, "0.000000000000000001Hz-300MHz").warnings()
    == [gap_warning(200, 300)]
}

test "a repeated frequency doesn't make up for a thinly measured band" {
  found = study_of("100 0 0\n101 0 0\n1e2 0.1 0\n101 0 0\n100.0 0 0\n101 0 0", "100-101MHz")
  expect found.band_text() == "100 MHz - 101 MHz, 6 measurements"
  expect found.warnings()
    == ["Only 2 frequencies were measured in the band, so sweep it more finely."]
}

test "frequencies that round to the same 12 digits count as one" {
  found = study_of("100 0 0\n100.0000000001 0 0\n101 0 0\n102 0 0\n103 0 0", "100-103MHz")
  expect found.warnings()
    == ["Only 4 frequencies were measured in the band, so sweep it more finely."]
}

test "a reflection above 1 outside the band is warned of, and a pair is still offered" {
  found = study_of("90 1.001 0\n100 -0.25 0\n110 0 -2", "100-100MHz")
  expect found.pair() is not none
  expect found.report().lines()[4..]
    == ["Warning: The reflection is above 1 in 2 measurements, so check the calibration."]
}

test "each measurement of a repeated frequency counts" {
  found = study_of(each("100 0.1 0\n100 0.4 0", "100 0.4 0\n100 0.1 0"), "100-100MHz")
  expect found.worst(none) == Worst { reflection: 0.4, hertz: 100e6 }
  expect found.band_text() == "100 MHz - 100 MHz, 2 measurements"
}

test "only a reflection within 1e-12 of 1 counts as total" {
  expect study_of("100 0.9999999999995 0", "100-100MHz").verdict == :total_reflection
  expect study_of("100 0.999999999998 0", "100-100MHz").verdict == :nothing_helps
}

test "a span leaves out what's beyond its edges, and the report says how many" {
  (span, line) = each(
    ("10-899.999MHz", "Span:    10 MHz - 899.999 MHz, 1 measurement left out"),
    ("10.001-900MHz", "Span:    10.001 MHz - 900 MHz, 1 measurement left out"),
    ("0.1-0.11GHz", "Span:    100 MHz - 110 MHz, 2 measurements left out"),
  )

  without = study_of(uneven, "100-110MHz").report()
  expect study_of(uneven, "100-110MHz", span).report() == without.replace("Bare:", "{line}\nBare:")
}

test "a span that leaves nothing out isn't mentioned" {
  expect study_of(uneven, "100-110MHz", each("10-900MHz", "1Hz-6GHz")).report()
    == study_of(uneven, "100-110MHz").report()
}

test "a repeated frequency is left out each time, and one at 0 Hz is only skipped" {
  found = study_of("0 1 0\n10 0 0\n{uneven}", "100-110MHz", "100-900MHz")
  expect found.span_text() == "100 MHz - 900 MHz, 2 measurements left out"
  expect found.warnings() == [gap_warning(102, 106), "Skipped 1 measurement at 0 Hz."]
}

test "a reflection above 1 is only warned of where it stays" {
  measurements = "90 1.001 0\n100 -0.25 0\n110 0 -2"
  expect study_of(measurements, "100-100MHz", "91-109MHz").warnings().is_empty()
  expect study_of(measurements, "100-100MHz", each("90-109MHz", "91-110MHz")).warnings()
    == ["The reflection is above 1 in 1 measurement, so check the calibration."]
}

test "the whole file decides whether the band reaches past the sweep" {
  expect study_of(uneven, "99-111MHz", "99-111MHz").warnings().is_empty()
  expect study_of(uneven, "99-901MHz", "99-901MHz").warnings() == [
    "The band reaches past the sweep, so only 100 MHz - 900 MHz was judged.",
    gap_warning(110, 900),
  ]
}

test "a span that cuts into the band, or misses it, can't hide the band's worst measurement" {
  measurements = "90 0 0\n100 -0.25 0\n101 -0.25 0\n102 1.01 0\n110 0 0"
  found = study_of(measurements, "100-102MHz", each("100-101MHz", "95-100MHz", "1-2GHz"))
  without = study_of(measurements, "100-102MHz")
  expect found.verdict == :total_reflection
  expect found.worst(none) == Worst { reflection: 1.01, hertz: 102e6 }
  expect found.band_text() == without.band_text() and found.warnings() == without.warnings()
  expect (found.span_text() else "").ends_with(", 2 measurements left out")
}
