import ./circuit_model { Load, SomeLoad, SomePart }
import ./stock { Kind }

fn element(placement: Placement, kind: Kind, value: Quantity) -> Element {
  Element { placement, part: Part { kind, value } }
}

// Example 5.1 of Pozar's Microwave Engineering matches 200 - j100 ohms to 100 ohms at 500 MHz.
test "both of a textbook's L networks match its load, but only the right way around" {
  sample = Load { hertz: 500e6, resistance: 200.0, reactance: -100.0 }.sample(100.0)
  (first, second) = each(
    (element(:parallel, :capacitor, 0.92e-12), element(:series, :coil, 38.8e-9)),
    (element(:parallel, :coil, 46.1e-9), element(:series, :capacitor, 2.61e-12)),
  )

  expect Pair { first, second }.reflection(sample, 100.0).magnitude() < 0.005
  expect Pair { first: second, second: first }.reflection(sample, 100.0).magnitude() > 0.3
}

test "any pair does what the model says" (
  antenna: SomeLoad,
  parts: (SomePart, SomePart),
  placements: (Placement, Placement),
  ohms: u8,
) {
  reference_ohms = 1.0 + F64(ohms)
  pair = Pair { first: parts.0.placed(placements.0), second: parts.1.placed(placements.1) }
  expected = antenna.load().fitted(pair.first).fitted(pair.second).reflection(reference_ohms)
  found = pair.reflection(antenna.load().sample(reference_ohms), reference_ohms)
  expect (found - expected).magnitude() < 1e-9
}

test "an open or a short circuit still reflects everything, at the ends of every range" {
  sample = Sample { hertz: each(1e-18, 1e9, 1e18), reflection: each(one, -one) }
  first = element(each(Placement.all), each(Kind.all), each(1e-18, 1e18))
  second = element(each(Placement.all), each(Kind.all), each(1e-18, 1e18))
  found = Pair { first, second }.reflection(sample, each(1e-18, 50.0, 1e18))
  expect found.magnitude().is_near(1.0, 1e-12)
}

// A series part keeps the resistance, and a parallel one the conductance. A coil in series or a
// capacitor in parallel turns clockwise, and the other two turn the other way.
fn expect_arc(points: [Complex], element: Element, from: Load) {
  expect (points[0] - from.reflection(50.0)).magnitude() < 1e-9
  expect (points[points.size - 1] - from.fitted(element).reflection(50.0)).magnitude() < 1e-9

  (r, x) = (from.resistance / 50.0, from.reactance / 50.0)
  (kept, side) = if element.placement is :series { (r, 1.0) } else { (r / (r * r + x * x), -1.0) }
  center = Complex { re: side * kept / (1.0 + kept), im: 0.0 }
  is_clockwise = (element.placement is :series) == (element.part.kind is :coil)
  for index in 1..points.size {
    expect (points[index] - center).magnitude().is_near(1.0 / (1.0 + kept), 1e-9)
    turn = (points[index] - center) / (points[index - 1] - center)
    expect (turn.im < 0.0) == is_clockwise
    expect turn.im.atan2(turn.re).abs() < tau / F64(points.size - 1)
  }
}

test "each part's arc follows its circle, from where the last left off" (
  antenna: SomeLoad,
  parts: (SomePart, SomePart),
  placements: (Placement, Placement),
) {
  pair = Pair { first: parts.0.placed(placements.0), second: parts.1.placed(placements.1) }
  (first, second) = pair.arcs(antenna.load().sample(50.0), 50.0, 12)
  expect_arc(first, pair.first, antenna.load())
  expect_arc(second, pair.second, antenna.load().fitted(pair.first))
}
