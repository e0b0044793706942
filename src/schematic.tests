import ./network { Placement }
import ./stock { Part }

test "each part has its own symbol and value, and the first is next to the antenna" {
  first = Element { placement: each(Placement.all), part: Part { kind: :coil, value: 4.7e-9 } }
  second = Element { placement: each(Placement.all), part: Part { kind: :capacitor, value: 1e-12 } }
  picture = draw(Pair { first, second })
  [_, left, right] = picture.text().split_text("<g ").list() else panic("there are two parts")

  expect left.contains("translate(110,") and left.contains(">4.7 nH<") and left.contains(" a5,7 ")
  expect right.contains("translate(220,")
    and right.contains(">1 pF<")
    and not right.contains(" a5,7 ")
  expect left.contains("rotate(90)") == (first.placement is :parallel)
  expect right.contains("rotate(90)") == (second.placement is :parallel)
}

// A wire that ran on under a series part would show it shorted out.
test "the wires join the antenna, the parts and the radio, and stop at each part's leads" {
  element = Element { placement: :series, part: Part { kind: each(Kind.all), value: 1e-9 } }
  picture = draw(Pair { first: element, second: element })
  wires = picture.text().lines().filter(line => line.contains("wire"))
  expect wires.size == 2
  expect wires[0].contains(`"M24,20 V60 H82 `) and wires[1].contains(`"M138,60 H192 M248,60 H296"`)
  expect picture.text().count("d='M-28,0 ") == 2
}
