import ./band { Band }
import ./stock
import ./svg_reader
import ./touchstone

fn chart_of(measurements: Str) -> Text {
  measured = touchstone.parse("# MHz RI\n{measurements}")
  band = Band { low: 100e6, high: 101e6 }
  draw(Study.of(measured, band, stock.parse("39nH, 27pF")) else panic("the band has samples"))
}

test "a match shows both sweeps, both arcs, the circuit and the figures" {
  svg = chart_of("100 -0.25 0\n101 -0.25 0")
  expect svg.count("<polyline") == 2
  expect svg.contains(
    each(
      `<g class="bare">`,
      `<g class="matched">`,
      ">39 nH<",
      `bare" x="215" y="15">0.250<`,
      `matched" x="320" y="15">0.020<`,
      ">Arcs at 100 MHz<",
    )
  )
}

test "with no pair to offer, only the bare sweep is shown, and the reason" {
  svg = chart_of(each("100 0 0\n101 0 0", "100 1 0\n101 0 0"))
  expect svg.contains(`<g class="bare">`) and svg.contains(">No pair ")
  expect not svg.contains(each("<polyline", `<g class="matched">`, "nH", "Matched"))
}

expect chart_of("100 0 0").contains("<text class='warning' y='15'>The band reaches past")

test "the key names what's drawn" {
  common: List<Text> = ["The band, from low to high", "Worst reflection in the band"]
  expect key_of(chart_of("100 0 0\n101 0 0")) == ["Bare sweep", common[0], common[1]]
  expect key_of(chart_of("100 -0.25 0\n101 -0.25 0"))
    == ["Bare sweep", "Matched sweep", common[0], common[1], "Arcs at 100 MHz"]
}

fn key_of(svg: Str) -> List<Text> {
  svg_reader.read(svg).shapes.filter(shape => shape.get("x") == "56").map(shape => shape.text)
}

test "the panel has room for a pair and both warnings" {
  svg = chart_of("100.00000000000001 -0.25 0\n100.99999999999999 -0.25 0\n110 2 0")
  expect svg.contains("<polyline")
    and svg.contains("reaches past")
    and svg.contains("calibration.<")
  tops = svg.split_text("translate(955,")[1..].map(rest => svg_reader.number(rest.cut(')').0))
  expect tops.all(top => top + 21.0 <= F64(height))
}

fn are_tags_balanced(svg: Str) -> Bool {
  var open = List<Text>()
  for piece in svg.trim_prefix("<").split('<') {
    (tag, some(_)) = piece.cut('>') else return false
    if tag.strip_prefix("/") is some(name) {
      if (open.pop() else return false) != name { return false }
    } else if not tag.ends_with("/") {
      open.push(tag.cut(' ').0)
    }
  }

  open.is_empty()
}

test "any sweep gives balanced tags, with finite numbers" (
  first: (i8, i8),
  others: [(u8, F64, F64)],
) {
  var measurements = "100 {F64(first.0) / 100.0} {F64(first.1) / 100.0}"
  for (megahertz, re, im) in others {
    if re.hypot(im) < 1e18 { measurements.add("\n{Int(megahertz) + 1} {re} {im}") }
  }

  svg = chart_of(measurements)
  expect are_tags_balanced(svg)
  expect not svg.lower_ascii().contains("nan") and not svg.lower_ascii().contains("inf")
}

test "a chart has finite numbers at the ends of every range" {
  (hertz, ohms) = (each(1e-18, 1.0, 1e18), each(1e-18, 1.0, 1e18))
  reflection = each("0 0", "0.5 0.5", "-0.999999999998 0", "0 0.999999999998", "1e18 0")
  measured = touchstone.parse("# Hz RI R {ohms}\n2 -1e18 0\n{hertz} {reflection}")
  parts = stock.parse("1e-18H, 0.1H, 1e18H, 1e-18F, 0.1F, 1e18F")
  svg = draw(
    Study.of(measured, Band { low: hertz, high: hertz }, parts) else panic("the band has a sample")
  )
  expect are_tags_balanced(svg)
  expect not svg.lower_ascii().contains("nan") and not svg.lower_ascii().contains("inf")
}
