// What a whole run's chart has to show, worked out in ohms by the circuit model.
import ./circuit_model { Load, combinations }
import ./network { Element }
import ./run_model { Job, has_tolerance }
import ./svg_reader { Circle, Picture, Point, pixel_rounding }
import ./text_reader { between, number }

// A picture, and the impedance that its center has to stand for.
data Chart { picture: Picture, rim: Circle, reference_ohms: F64 }

fn Chart.place_of(self, load: Load, fitted: [Element]) -> Point {
  reflection = load.seen_through(fitted, @reference_ohms)
  @rim.place_of(reflection.re, reflection.im)
}

fn is_at(drawn: Point, expected: Point) -> Bool { drawn.distance(expected) <= pixel_rounding }

// Measurements that fall on one spot may be drawn once, so each moves on by one point or by none.
fn Chart.expect_trace(self, drawn: [Point], loads: [Load], fitted: [Element]) {
  var at = 0
  for index, load in loads {
    place = @place_of(load, fitted)
    if index > 0
        and drawn.get(at + 1) is some(next)
        and next.distance(place) < drawn[at].distance(place) {
      at += 1
    }

    expect is_at(drawn[at], place)
  }

  expect at == drawn.size - 1
}

fn Chart.expect_sweep(self, group: Str, job: Job, fitted: [Element]) {
  in_band = job.in_band()
  @expect_trace(@picture.only("sweep", group).points(), job.staying(), fitted)
  @expect_trace(@picture.only("band", group).points(), in_band, fitted)
  expect is_at(@picture.only("low", group).circle().center, @place_of(in_band[0], fitted))
  expect is_at(@picture.only("high", group).circle().center, @place_of(in_band[4], fitted))

  worst = @picture.only("worst", group).circle()
  expect worst.center == @rim.center
  expect worst.radius.is_near(@rim.radius * job.worst(fitted), pixel_rounding)
}

fn Chart.expect_limits(self, job: Job, fitted: [Element]) {
  traces = @picture.find_all("corner", "limits")
  expected = combinations(fitted[0], fitted[1])
  expect traces.size == expected.size
  for at, trace in traces {
    @expect_trace(trace.points(), job.in_band(), expected[at].elements)
  }

  judged = @picture.only("judged", "limits").circle()
  expect judged.center == @rim.center
  expect judged.radius.is_near(@rim.radius * job.judged(fitted), pixel_rounding)
}

// A series part keeps the resistance, and a parallel one the conductance.
fn Chart.circle_through(self, load: Load, element: Element) -> Circle {
  (r, x) = (load.resistance / @reference_ohms, load.reactance / @reference_ohms)
  (kept, side) = if element.placement is :series { (r, 1.0) } else { (r / (r * r + x * x), -1.0) }
  Circle {
    center: @rim.place_of(side * kept / (1.0 + kept), 0.0),
    radius: @rim.radius / (1.0 + kept),
  }
}

fn Chart.expect_arc(self, group: Str, from: Load, element: Element) {
  drawn = @picture.only("arc", group).points()
  tip = drawn[drawn.size - 1]
  expect is_at(drawn[0], @place_of(from, [])) and is_at(tip, @place_of(from, [element]))

  // The line between two corners has to stay on the circle too.
  circle = @circle_through(from, element)
  for at in 1..drawn.size {
    (last, next) = (drawn[at - 1], drawn[at])
    halfway = Point { x: (last.x + next.x) / 2.0, y: (last.y + next.y) / 2.0 }
    expect next.distance(circle.center).is_near(circle.radius, pixel_rounding)
    expect halfway.distance(circle.center).is_near(circle.radius, 0.2)
  }

  expect @picture.find_all("arrow", group).all(arrow => arrow.points()[0] == tip)
}

// Each label is beside the start of a major line, which is where that many ohms belong.
fn Chart.expect_labels(self) {
  starts = @picture.find_all("major")[0].arcs().map(arc => arc.start)
  labels = @picture.find_all("ohms").filter(label => label.text is not "short" | "open")
  expect labels.size == 24
  for label in labels {
    (load, anchor, reach) = if label.has_class("inside") {
      place = label.translation()
      (Load { hertz: 1.0, resistance: number(label.text), reactance: 0.0 }, place, 0.0)
    } else {
      place = Point { x: number(label.get("x")), y: number(label.get("y")) }
      reactance = number(label.text.replace("−", "-").replace("j", ""))
      (Load { hertz: 1.0, resistance: 0.0, reactance }, place, 10.0)
    }

    // A label is rounded, but not by enough to show.
    named = @place_of(load, [])
    expect starts.any(start => start.distance(named) < 0.25)
    expect anchor.distance(named).is_near(reach, 0.25)
  }
}

// Returns the figures of a line of the report, as the panel's table has to show them.
fn figures(line: Str) -> List<Text> {
  [
    "{between(line, "reflection ", " ")}",
    "{between(line, "SWR ", ",")}",
    "{between(line, "return loss ", ")")}",
  ]
}

fn Chart.expect_panel(self, job: Job, fitted: [Element], report: Str) {
  lines = job.main_lines(report)
  heading = @picture.panel_texts("quiet").join(" ")
  expect heading.starts_with(lines[0].trim_prefix("Band:").trim())
  if job.left_out() > 0 {
    expect heading.contains("Span: {between(report, "Span:    ", "\n")} ")
  } else {
    expect not heading.contains("Span")
  }

  expect number(between(heading, "centered on ", " Ω.")) == @reference_ohms
  expect @picture.panel_texts("strong").join(" ").starts_with(lines[lines.size - 1])
  expect @picture.panel_texts("value") == fitted.flat_map(
    element => element.part.text().replace(" ±", "\n±").lines().map(line => "{line}")
  )
  job.expect_gap_warning(@picture.panel_texts("warning").join(" "))
  expect @picture.panel_texts("bare")[1..] == figures(lines[1])
  matched: List<Text> = if fitted.is_empty() { ["", "", ""] } else { figures(lines[2]) }
  expect @picture.panel_texts("matched")[1..] == matched
  if has_tolerance(fitted) {
    expect @picture.panel_texts("limits")[0] == "Limits"
    expect @picture.panel_texts("limits")[1..] == figures(lines[3])
  }
}

// `fitted` is what the report says to fit.
pub fn expect_chart(svg: Str, job: Job, fitted: [Element], report: Str) {
  picture = svg_reader.read(svg)
  chart = Chart { picture, rim: picture.rim(), reference_ohms: job.reference_ohms }
  expect picture.shapes.filter(shape => shape.tag == "desc").map(shape => "{shape.text}\n")
    == [report]
  chart.expect_labels()
  chart.expect_panel(job, fitted, report)
  chart.expect_sweep("bare", job, [])
  if has_tolerance(fitted) {
    chart.expect_limits(job, fitted)
  } else {
    expect not svg.lower_ascii().contains("limits") and not svg.contains("±")
  }

  if fitted is [first, second] {
    chart.expect_sweep("matched", job, fitted)
    middle = job.middle()
    chart.expect_arc("part1", middle, first)
    chart.expect_arc("part2", middle.fitted(first), second)
  } else {
    expect picture.shapes.all(shape => shape.group is not "matched" | "part1" | "part2")
  }
}
