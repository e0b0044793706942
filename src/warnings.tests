import ./chart
import ./fixtures { study_of, uneven }
import ./report
import ./svg_reader
import ./wording

fn gap_warning(low: Int, high: Int) -> Text {
  "Nothing was measured between {low} MHz and {high} MHz, so sweep the band more finely."
}

test "a band is said to reach past the sweep only if it does" {
  expect of(study_of(uneven, "99-111MHz")).is_empty()
  expect of(study_of(uneven, "10-900MHz")) == [gap_warning(110, 900)]
  expect of(study_of(uneven, "9-105MHz")) == [
    "The band reaches past the sweep, so only 10 MHz - 102 MHz was judged.",
    "Only 4 frequencies were measured in the band, so sweep it more finely.",
  ]
  expect of(study_of(uneven, "105-901MHz")) == [
    "The band reaches past the sweep, so only 106 MHz - 900 MHz was judged.",
    "Only 3 frequencies were measured in the band, so sweep it more finely.",
  ]
}

test "the whole file decides whether the band reaches past the sweep" {
  expect of(study_of(uneven, "99-111MHz", "99-111MHz")).is_empty()
  expect of(study_of(uneven, "99-901MHz", "99-901MHz")) == [
    "The band reaches past the sweep, so only 100 MHz - 900 MHz was judged.",
    gap_warning(110, 900),
  ]
}

test "a reflection above 1 outside the band is warned of, and a pair is still offered" {
  found = study_of("90 1.001 0\n100 -0.25 0\n110 0 -2", "100-100MHz")
  expect found.pair() is not none
  expect report.of(found).lines()[4..]
    == ["Warning: The reflection is above 1 in 2 measurements, so check the calibration."]
}

test "a reflection above 1 is only warned of where it stays" {
  measurements = "90 1.001 0\n100 -0.25 0\n110 0 -2"
  expect of(study_of(measurements, "100-100MHz", "91-109MHz")).is_empty()
  expect of(study_of(measurements, "100-100MHz", each("90-109MHz", "91-110MHz")))
    == ["The reflection is above 1 in 1 measurement, so check the calibration."]
}

test "a band with fewer than five frequencies is warned of, unless it has no width" {
  (band, count) = each(
    ("99-100MHz", "1 frequency was"),
    ("100-101MHz", "2 frequencies were"),
    ("100-102MHz", "3 frequencies were"),
    ("11-109MHz", "4 frequencies were"),
  )

  expect of(study_of(uneven, band))
    == ["Only {count} measured in the band, so sweep it more finely."]
  expect of(study_of(uneven, "100-100MHz")).is_empty()
  expect of(study_of(uneven, "100-110MHz")) == [gap_warning(102, 106)]
  expect of(study_of(uneven, "10-110MHz")) == [gap_warning(10, 100)]
}

test "a repeated frequency doesn't make up for a thinly measured band" {
  found = study_of("100 0 0\n101 0 0\n1e2 0.1 0\n101 0 0\n100.0 0 0\n101 0 0", "100-101MHz")
  expect wording.band(found) == "100 MHz - 101 MHz, 6 measurements"
  expect of(found) == ["Only 2 frequencies were measured in the band, so sweep it more finely."]
}

test "frequencies that round to the same 12 digits count as one" {
  found = study_of("100 0 0\n100.0000000001 0 0\n101 0 0\n102 0 0\n103 0 0", "100-103MHz")
  expect of(found) == ["Only 4 frequencies were measured in the band, so sweep it more finely."]
}

// The band's width has more digits than a float holds.
test "a gap is compared with the band exactly, however far apart the edges are" {
  measurements = "1e-24 0 0\n100 0 0\n150 0 0\n200 0 0\n300 0 0"
  expect of(study_of(measurements, "0.000000000000000001Hz-300MHz")) == [gap_warning(200, 300)]
}

test "a repeated frequency is left out each time, and one at 0 Hz is only skipped" {
  found = study_of("0 1 0\n10 0 0\n{uneven}", "100-110MHz", "100-900MHz")
  expect report.of(found).lines()[1] == "Span:    100 MHz - 900 MHz, 2 measurements left out"
  expect of(found) == [gap_warning(102, 106), "Skipped 1 measurement at 0 Hz."]
}

// Works out the warning in whole steps, which `name` prints as frequencies.
fn coarse_warning(steps: [Int], low: Int, high: Int, name: fn(Int) -> Text) -> Text? {
  count = Set.of(steps.filter(step => low <= step <= high)).size
  if low < high and count < 5 {
    subject = if count == 1 { "1 frequency was" } else { "{count} frequencies were" }
    return "Only {subject} measured in the band, so sweep it more finely."
  }

  // This tries each stretch of the band, the longest first and then the lowest.
  for length in reverse (high - low) / 3 + 1..=high - low {
    for from in low..=high - length {
      to = from + length
      is_swept = steps.any(step => step <= from) and steps.any(step => step >= to)
      if is_swept and not steps.any(step => from < step < to) {
        return "Nothing was measured between {name(from)} and {name(to)}, so sweep the band more finely."
      }
    }
  }

  none
}

// A step is a megahertz, or a size that floats can't hold exactly, or just the twelfth digit.
const step_scales = [(100, 6), (1, -1), (868_000_000_000, -3), (999_999_999_970, -29)]

// Checks the report and the panel for a sweep, a band and a span that are given in steps.
fn expect_coarse_warning(steps: [Int], low: Int, high: Int, span: (Int, Int)?) {
  (first, exponent) = each(step_scales)
  found = study_of(
    "0 1 0\n" + steps.map(step => "{first + step}e{exponent} -0.25 0\n").join(""),
    band_at(first + low, first + high, exponent),
    span.map(((from, to)) => band_at(first + from, first + to, exponent)),
    stock_list: each("39nH, 27pF", "1000mH"),
    option_line: "# Hz RI",
  )

  expected = coarse_warning(steps, low, high, step => {
    units.format(F64.from_decimal(first + step, exponent), "Hz")
  })

  warnings = report.of(found).lines().filter_map(line => line.strip_prefix("Warning: "))
  is_past = steps.all(step => step > low) or steps.all(step => step < high)
  expect warnings[if is_past { 1 } else { 0 }..].join(" ")
    == "{expected else ""} Skipped 1 measurement at 0 Hz.".trim()
  expect svg_reader.read(chart.draw(found)).panel_texts("warning").join(" ") == warnings.join(" ")
}

// A low edge can't be written with a negative exponent.
fn band_at(low: Int, high: Int, exponent: Int) -> Text {
  "{F64.from_decimal(low, exponent).without_exponent()}-{high}e{exponent}Hz"
}

// There are few frequencies to choose from, so that they repeat, and fall on the band's edges.
test "the panel and the report warn of exactly the thinly measured bands" (
  steps: [u8],
  edges: (u8, u8),
) {
  (low, high) = (6 - Int(edges.0) % 5, 6 + Int(edges.1) % 5)
  expect_coarse_warning([0, 6, 12] + steps.map(step => 1 + Int(step) % 11), low, high, none)
}

// The strides are short or long, so that gaps often tie, or take exactly a third of the band.
test "the panel and the report name the longest gap, if it's over a third of the band" (
  strides: [u8; 6],
  edges: (u8, u8),
  span: (u8, u8)?,
) {
  var steps: List<Int> = [3]
  for stride in strides { steps.push(steps[steps.size - 1] + [1, 1, 2, 4][stride % 4]) }

  // An edge may be past the sweep, on a measurement or inside a gap.
  (low, high) = (Int(edges.0) % 6, steps[6] + 2 - Int(edges.1) % 5)
  shown = span.map(((from, length)) => (Int(from) % 20, Int(from) % 20 + length % 10))
  expect_coarse_warning(steps.reversed(), low, high, shown)
}
