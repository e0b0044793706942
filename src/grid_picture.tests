// Resistance 1 runs from the center to 0.5 + j0.5, clockwise above the axis. Reactance 1 runs from
// the top of the rim to 0.2 + j0.4, the other way.
expect outline(Line { family: :resistance, value: 1.0, end: 2.0, is_major: true })
  == "M465.00,460.00 A200.00,200.00 0 0 1 665.00,260.00 M465.00,460.00 A200.00,200.00 0 0 0 665.00,660.00"

expect outline(Line { family: :reactance, value: 1.0, end: 1.0, is_major: true })
  == "M465.00,60.00 A400.00,400.00 0 0 0 545.00,300.00 M465.00,860.00 A400.00,400.00 0 0 1 545.00,620.00"

test "the labels are in ohms" {
  picture = draw(75.0)
  expect picture.text().contains(">{each("15", "37.5", "75", "+j150", "−j1500")}<")
}
