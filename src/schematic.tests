import ./fixtures { in_series }
import ./network { Placement }
import ./svg_reader { Picture }
import ./text_reader { between, number }

test "each part has its own symbol and value, and the first is next to the antenna" {
  first = Element { placement: each(Placement.all), part: Part { kind: :coil, value: 4.7e-9 } }
  second = Element { placement: each(Placement.all), part: Part { kind: :capacitor, value: 1e-12 } }
  picture = draw(Pair { first, second })
  [_, left, right] = picture.text().split_text("<g ").list() else panic("there are two parts")

  expect left.contains("translate(110,") and left.contains(">4.7 nH<") and left.contains(" a5,7 ")
  expect right.contains("translate(220,")
    and right.contains(">1 pF<")
    and not right.contains(" a5,7 ")
  expect left.contains("rotate(90)") == (first.placement is :parallel)
  expect right.contains("rotate(90)") == (second.placement is :parallel)
}

// A wire that ran on under a series part would show it shorted out.
test "the wires join the antenna, the parts and the radio, and stop at each part's leads" {
  element = Element { placement: :series, part: Part { kind: each(Kind.all), value: 1e-9 } }
  picture = draw(Pair { first: element, second: element })
  wires = picture.text().lines().filter(line => line.contains("wire"))
  expect wires.size == 2
  expect wires[0].contains(`"M24,20 V60 H82 `) and wires[1].contains(`"M138,60 H192 M248,60 H296"`)
  expect picture.text().count("d='M-28,0 ") == 2
}

// In DejaVu Sans Bold, which is about the widest that a viewer would pick, these are the widths of
// the characters, as shares of the font's size.
fn widest(text: Str) -> F64 {
  text.char_list().sum(char => match char {
    ' ' | '.' => 0.38
    '±' | 'H' => 0.84
    '%' | 'm' | 'M' => 1.05
    else => 0.74
  })
}

// One line of a part's label.
data Line { text: Text, y: F64, font_size: F64 }

fn Line.width(self) -> F64 { @font_size * widest(@text) }

// A line with no size of its own has the style sheet's, which is 15.
fn label_lines(picture: Picture, group: Str) -> List<Line> {
  picture.shapes.filter(shape => shape.group == group and shape.has_class("value")).map(shape => {
    style = shape.get("style")
    font_size = if style.is_empty() { 15.0 } else { number(between(style, "font-size: ", "px")) }
    Line { text: shape.text, y: number(shape.get("y")), font_size }
  })
}

test "each tolerance is below its value, and neither label can reach the other" {
  long = "27.000000000000013 pF ±1.2345678901234567%"
  first = each("39 nH", "2.2 nH ±0.25 nH", "999.999 mH ±123.45 mH", long)
  second = each("1.8 pF ±2.5%", "500 fF ±100 fF", long)
  picture = svg_reader.read(draw(in_series("{first}, {second}")).text())
  for (group, expected) in [("part1", first), ("part2", second)] {
    lines = label_lines(picture, group)
    expect lines.map(line => line.text).join(" ") == expected
    expect lines.map(line => line.y) == [-39.0, -22.0][..lines.size]
    for line in lines {
      expect line.width() < F64(second_x - first_x)
      expect line.font_size == 15.0 or line.text.char_count() > 9
    }
  }
}

// Checks that the labels give both parts in full, and are clear of each other and the antenna.
fn expect_clear_labels(first: Str, second: Str) {
  pair = in_series("{first}, {second}")
  picture = svg_reader.read(draw(pair).text())
  var taken_to = 38.0  // This is the antenna's right tip.
  for (group, center, part) in [
    ("part1", first_x, pair.first.part),
    ("part2", second_x, pair.second.part),
  ] {
    lines = label_lines(picture, group)
    expect lines.map(line => line.text).join(" ") == part.text()
    reach = lines.map(line => line.width() / 2.0).max() else panic("there's a label")
    expect F64(center) - reach > taken_to
    taken_to = F64(center) + reach
  }
}

test "long exact values stay clear of each other and the antenna" {
  expect_clear_labels("6.800000000000001nH", "5.599999999999999pF")
}

// A value with any number of digits and any prefix, and maybe a tolerance.
data SomeEntry { kind: Kind, digits: u64, size: u8, power: u8, percent: u64? }

fn SomeEntry.written(self) -> Text {
  digits = "{@digits}1234567890123456".first_bytes(@size % 17)
  tolerance = @percent.map(percent => " ±1.{percent}%") else ""
  "3.{digits}e{Int(@power) % 36 - 6}p{@kind.unit}{tolerance}"
}

test "any two parts' labels stay clear of each other and the antenna" (
  first: SomeEntry,
  second: SomeEntry,
) {
  expect_clear_labels(first.written(), second.written())
}

test "an exact value of up to five digits keeps the usual size, whatever the other's is" {
  short = each("1 pF", "4.7 nH", "999.99 mH", "1.2345 µF")
  circuit = draw(in_series("{short}, {each("1 nH", "6.800000000000001 nH")}")).text()
  expect circuit.contains("<text class=\"value\" y=\"-22\">{short}</text>")
}
