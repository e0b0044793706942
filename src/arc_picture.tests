import ./fixtures { study_of }

// At 100 MHz, 30 ohms with 39 nH in series is 30 + j24.5 ohms, and with 27 pF in parallel after
// that it's 50.0 - j1.6 ohms.
test "the arcs lead from the band's middle measurement to its match" {
  found = study_of("97 -0.25 -0.02\n100 -0.25 0\n101 -0.25 0.01\n102 -0.25 0.02", "97-102MHz")
  picture = draw(found, found.pair() else panic("a pair helps"))
  arcs = picture.text().lines().filter(line => line.starts_with("<polyline"))
  expect arcs.size == 2
  expect arcs[0].contains(`points="365.00,460.00 `) and arcs[0].ends_with(` 407.89,319.98"/>`)
  expect arcs[1].contains(`points="407.89,319.98 `) and arcs[1].ends_with(` 464.96,466.33"/>`)
  expect picture.text().contains("'arrow' points='464.96,466.33 ")
}

test "a part that moves nothing has a badge, and no arrow" {
  still = List.filled(steps + 1, Complex { re: 0.5, im: 0.0 })
  picture = draw_arc(1, still, badge_places(still, still).0)
  expect picture.text().contains(`class="badge" cx="665.00" cy="441.00"`)
  expect not picture.text().contains("arrow")
}

test "the badges stay apart when the second arc runs back along the first" {
  out = List.filled_by(steps + 1, step => complex.polar(0.5, F64(step)))
  (first, second) = badge_places(out, each(out, out.reversed()))
  expect (first - second).magnitude() * canvas.radius > 30.0
}

test "an arrowhead points the way that the arc goes" {
  rightward = List.filled_by(steps + 1, step => Complex { re: F64(step) / 240.0, im: 0.0 })
  expect arrowhead(rightward).text().contains("'665.00,460.00 651.00,465.60 651.00,454.40'")

  upward = rightward.map(point => complex.imaginary(point.re))
  expect arrowhead(upward).text().contains("'465.00,260.00 470.60,274.00 459.40,274.00'")
}
