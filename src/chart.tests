import ./fixtures { study_of }
import ./svg_reader
import ./text_reader { between, number }

fn chart_of(measurements: Str, stock_list: Str = "39nH, 27pF", span: Str? = none) -> Text {
  draw(study_of(measurements, "100-101MHz", span, stock_list))
}

test "a match shows both sweeps, both arcs, the circuit and the figures" {
  svg = chart_of("100 -0.25 0\n101 -0.25 0")
  expect svg.count("<polyline") == 2
  expect svg.contains(
    each(
      `<g class="bare">`,
      `<g class="matched">`,
      ">39 nH<",
      `bare" x="215" y="15">0.250<`,
      `matched" x="320" y="15">0.020<`,
      ">Arcs at 100 MHz<",
    )
  )
}

test "with no pair to offer, only the bare sweep is shown, and the reason" {
  svg = chart_of(each("100 0 0\n101 0 0", "100 1 0\n101 0 0"))
  expect svg.contains(`<g class="bare">`) and svg.contains(">No pair ")
  expect not svg.contains(each("<polyline", `<g class="matched">`, "nH", "Matched"))
}

expect chart_of("100 0 0").contains("<text class='warning' y='15'>The band reaches past")

test "the key names what's drawn" {
  common: List<Text> = ["The band, from low to high", "Worst reflection in the band"]
  expect key_of(chart_of("100 0 0\n101 0 0")) == ["Bare sweep", common[0], common[1]]
  expect key_of(chart_of("100 -0.25 0\n101 -0.25 0"))
    == ["Bare sweep", "Matched sweep", common[0], common[1], "Arcs at 100 MHz"]
}

test "limits get a trace for each combination, a circle of their own, and a place in the key" {
  (stock_list, traces) =
    each(("39nH ±5%, 27pF ±1pF", 4), ("39nH ±5%, 27pF", 2), ("39nH, 27pF ±1pF", 2))
  svg = chart_of("100 -0.25 0\n101 -0.25 0", stock_list)
  picture = svg_reader.read(svg)
  expect picture.find_all("corner", "limits").size == traces
  expect picture.only("judged", "limits").circle().radius
    > picture.only("worst", "matched").circle().radius
  expect key_of(svg)[4..6] == ["The band at the limits", "Worst reflection at the limits"]
  expect picture.shapes
      .filter(shape => shape.is_in_panel() and shape.group == "limits")
      .map(shape => shape.get("class"))
    == ["corner", "judged"]

  // The other two circles are dashed where this one is dotted, and are in other colors.
  expect between(svg, ".worst \{", "}").contains("dasharray: 5 5")
  expect between(svg, ".judged \{", "}").contains("dasharray: 0.1 5")
  expect Set.of(
    ["bare", "matched", "limits"].map(group => "{between(svg, ".{group} \{ color:", "}")}")
  ).size == 3
}

fn key_of(svg: Str) -> List<Text> {
  svg_reader.read(svg).shapes.filter(shape => shape.get("x") == "56").map(shape => shape.text)
}

test "every block of the panel is inside the picture, with a pair and several warnings" {
  svg = chart_of("100.000000001 -0.25 0\n100.999999999 -0.25 0\n110 2 0")
  expect svg.contains("<polyline")
    and svg.contains("reaches past")
    and svg.contains("calibration.<")
  corners = svg_reader.read(svg).shapes.filter_map(shape => shape.block)
  expect not corners.is_empty()
  expect corners.all(corner => corner.x == 955.0 and corner.y + 21.0 <= F64(canvas.height))
}

// Every number has as many digits as it can, so each paragraph takes as many lines as it ever does.
fn tallest_chart(tolerance: Str, span: Str?, others: Str) -> Text {
  in_band = "100.000000003 -0.25 0\n100.999999999 -0.25 0\n".repeat(5000) + others
  found = study_of(
    "0 1 0\n{in_band}110 2 0\n120 0 0",
    "100.000000001-101.000000001MHz",
    span,
    stock_list: "39.000000000000014nH{tolerance}, 27.000000000000014pF{tolerance}",
    option_line: "# MHz RI R 50.000000000000014",
  )

  draw(found)
}

test "four warnings are set apart, and stay inside the picture below the tallest panel" {
  (tolerance, advice_lines) = each(("", 3), (" ±1.2345678901234567%", 4))
  (span, span_lines): (Str?, Int) = each((none, 0), ("99.9999999997-110.000000001MHz", 3))

  // With three more frequencies, the third warning is of a gap.
  (others, third_lines) =
    each(("", 2), ("100.1 -0.25 0\n100.2 -0.25 0\n100.300000001 -0.25 0\n", 3))
  svg = tallest_chart(tolerance, span, others)
  picture = svg_reader.read(svg)
  expect svg.contains("<polyline")
  expect picture.panel_texts("quiet").size == 2 + span_lines + 2
  expect picture.panel_texts("strong").find("Worst in band") == advice_lines

  if tolerance.is_empty() and span is none { expect picture.shapes[0].get("height") == "920" }

  // The font is 15 pixels high, and its descenders reach 4 below the baseline.
  lines = picture.panel_lines("warning")
  expect lines.size == 3 + 2 + third_lines + 1
  expect lines.all(line => line.baseline() + 4.0 <= number(picture.shapes[0].get("height")))
  for at in 1..lines.size {
    step = lines[at].baseline() - lines[at - 1].baseline()
    expect if lines[at - 1].text.ends_with(".") { step >= 25.0 } else { 17.0 <= step <= 19.0 }
  }
}

test "with everyday numbers, the limits and four warnings fit in the usual picture" {
  svg = chart_of("0 1 0\n100.5 -0.25 0\n100.7 -0.25 0\n90 2 0", "39.5nH ±0.25nH, 27.5pF ±0.25pF")
  picture = svg_reader.read(svg)
  lines = picture.panel_lines("warning")
  expect svg.contains(">Limits<") and lines.count(line => line.text.ends_with(".")) == 4
  expect picture.shapes[0].get("viewBox") == "0 0 1300 920"
  expect lines.all(line => line.baseline() + 4.0 <= 920.0)
}

test "the panel gives the span and the count, below the band" {
  svg = chart_of(
    "80 0 0\n90 0 0\n100 -0.25 0\n101 -0.25 0\n110 0 0",
    each("39nH, 27pF", "39nH ±5%, 27pF", "1000mH"),
    "85-105MHz",
  )

  expect svg_reader.read(svg).panel_texts("quiet") == [
    "100 MHz - 101 MHz, 2 measurements",
    "Span: 85 MHz - 105 MHz,",
    "2 measurements left out",
    "The grid is in ohms, centered on 50 Ω.",
  ]
}

fn are_tags_balanced(svg: Str) -> Bool {
  var open = List<Text>()
  for piece in svg.trim_prefix("<").split('<') {
    (tag, some(_)) = piece.cut('>') else return false
    if tag.strip_prefix("/") is some(name) {
      if (open.pop() else return false) != name { return false }
    } else if not tag.ends_with("/") {
      open.push(tag.cut(' ').0)
    }
  }

  open.is_empty()
}

test "any sweep gives balanced tags, with finite numbers" (
  first: (i8, i8),
  others: [(u8, F64, F64)],
) {
  var measurements = "100 {F64(first.0) / 100.0} {F64(first.1) / 100.0}"
  for (megahertz, re, im) in others {
    if re.hypot(im) < 1e18 { measurements.add("\n{Int(megahertz) + 1} {re} {im}") }
  }

  svg = chart_of(measurements)
  expect are_tags_balanced(svg)
  expect not svg.lower_ascii().contains("nan") and not svg.lower_ascii().contains("inf")
}

test "a chart has finite numbers at the ends of every range" {
  (hertz, ohms) = (each(1e-18, 1.0, 1e18), each(1e-18, 1.0, 1e18))
  reflection = each("0 0", "0.5 0.5", "-0.999999999998 0", "0 0.999999999998", "1e18 0")
  stock_list = each(
    "1e-18H, 100mH, 1e21mH, 1e-18F, 100mF, 1e21mF",
    "2e-18H ±50%, 100mH ±1%, 8e20mH ±25%, 2e-18F ±50%, 100mF ±1%, 8e20mF ±25%",
  )

  band = "{hertz.without_exponent()}-{hertz}Hz"
  svg = draw(
    study_of("2 -1e18 0\n{hertz} {reflection}", band, none, stock_list, "# Hz RI R {ohms}")
  )
  expect are_tags_balanced(svg)
  expect not svg.lower_ascii().contains("nan") and not svg.lower_ascii().contains("inf")
}
