import ./chart
import ./fixtures { study_of }
import ./svg_reader { Arc, Circle, Picture, Point, Shape, pixel_rounding }
import ./text_reader { number }

// Resistance 1 runs from the center to 0.5 + j0.5, clockwise above the axis. Reactance 1 runs from
// the top of the rim to 0.2 + j0.4, the other way.
expect outline(Line { family: :resistance, value: 1.0, end: 2.0, is_major: true })
  == "M465.00,460.00 A200.00,200.00 0 0 1 665.00,260.00 M465.00,460.00 A200.00,200.00 0 0 0 665.00,660.00"

expect outline(Line { family: :reactance, value: 1.0, end: 1.0, is_major: true })
  == "M465.00,60.00 A400.00,400.00 0 0 0 545.00,300.00 M465.00,860.00 A400.00,400.00 0 0 1 545.00,620.00"

test "the labels are in ohms" {
  picture = draw(75.0)
  expect picture.text().contains(">{each("15", "37.5", "75", "+j150", "−j1500")}<")
}

test ohms_text {
  20.0, 50.0  => "1000"
  3.0, 50.125 => "150.38"
  0.5, 2.25   => "1.125"
  0.2, 0.01   => "0.002"
  0.2, 1e-18  => "0.0000000000000000002"
  20.0, 1e18  => "20000000000000000000"
}

// The tests below judge the grid of a whole chart, so that they see every line, whatever drew it.
fn drawn_chart() -> Picture {
  svg_reader.read(chart.draw(study_of("100 -0.25 0", "100-100MHz")))
}

// Returns every line of the grid but the axis. Only the traces and the panel are in groups.
fn grid_arcs(picture: Picture) -> List<Arc> {
  paths = picture.shapes.filter(shape => {
    shape.tag == "path" and not shape.is_in_panel() and shape.group is not "bare" | "matched"
  })

  (axis, others) = (paths.filter(is_axis), paths.filter(path => not is_axis(path)))
  expect axis.size == 1
  others.flat_map(path => path.arcs())
}

fn is_axis(path: Shape) -> Bool { path.get("d") == "M65.00,460.00 L865.00,460.00" }

// A circle of resistance is centered on the axis, and one of reactance is well away from it.
fn is_resistance(arc: Arc, rim: Circle) -> Bool { (arc.circle.center.y - rim.center.y).abs() < 1.0 }

fn is_above_axis(arc: Arc, rim: Circle) -> Bool { arc.end.y < rim.center.y }

test "every drawn line stays 6 pixels from its neighbors, and from the rim or axis beside it" {
  picture = drawn_chart()
  (rim, arcs) = (picture.rim(), grid_arcs(picture))
  for index, arc in arcs {
    // The two halves of a circle of resistance meet on the axis, so each side is judged by itself.
    neighbors = (arcs[..index] + arcs[index + 1..]).filter(other => {
      is_resistance(other, rim) == is_resistance(arc, rim)
        and is_above_axis(other, rim) == is_above_axis(arc, rim)
    })

    for place in arc.points() {
      to_border = if is_resistance(arc, rim) {
        rim.radius - place.distance(rim.center)
      } else {
        (place.y - rim.center.y).abs()
      }

      expect to_border >= 6.0 - pixel_rounding
      expect neighbors.all(other => other.distance(place) >= 6.0 - pixel_rounding)
    }
  }
}

test "no line is wide enough to fill the gap" {
  [style] = drawn_chart().shapes.filter(shape => shape.tag == "style") else panic("there's one")
  [_, rule] =
    style.text.split_text("\n.{each("minor", "major", "disc")} ") else panic("there's one")
  width = rule.cut('}').0.cut_text("stroke-width:").1 else panic("it has a width")
  expect 0.0 < number(width.cut(';').0.trim()) <= 1.5
}

test "every drawn line heads for the open circuit, and ends on a line that crosses it" {
  picture = drawn_chart()
  (rim, arcs) = (picture.rim(), grid_arcs(picture))
  open = Point { x: rim.center.x + rim.radius, y: rim.center.y }
  for arc in arcs {
    expect open.distance(arc.circle.center).is_near(arc.circle.radius, 0.1)
    if is_resistance(arc, rim) {
      expect arc.start.y == rim.center.y
    } else {
      expect arc.start.distance(rim.center).is_near(rim.radius, pixel_rounding)
    }

    expect arcs.any(other => {
      is_resistance(other, rim) != is_resistance(arc, rim)
        and other.distance(arc.end) <= pixel_rounding
    })
  }
}

// An empty grid would keep its distance too.
test "the drawn grid leaves no part of the chart bare" {
  picture = drawn_chart()
  (rim, arcs) = (picture.rim(), grid_arcs(picture))
  for across in -19..=19 {
    for down in -19..=19 {
      place = Point { x: rim.center.x + 20.0 * F64(across), y: rim.center.y + 20.0 * F64(down) }
      to_rim_or_axis = min(rim.radius - place.distance(rim.center), (place.y - rim.center.y).abs())
      expect to_rim_or_axis < 20.0 or arcs.any(arc => arc.distance(place) < 20.0)
    }
  }
}

// Minor lines have no labels, so a reader counts on their being at round values.
test "every drawn line is at a multiple of a twentieth of the reference" {
  picture = drawn_chart()
  rim = picture.rim()
  for arc in grid_arcs(picture) {
    value = rim.radius / arc.circle.radius - if is_resistance(arc, rim) { 1.0 } else { 0.0 }
    round_value = (value * 20.0).round() / 20.0
    expect value.is_near(round_value, 0.0005 * round_value)
  }
}
