import ./fixtures { study_of, uneven }
import ./warnings
import ./wording

test "the arcs' frequency depends only on the measurements in the band" {
  expect study_of(uneven, each("100-110MHz", "11-110MHz", "100-899MHz")).middle_sample().hertz
    == 106e6
}

test "each measurement of a repeated frequency counts" {
  found = study_of(each("100 0.1 0\n100 0.4 0", "100 0.4 0\n100 0.1 0"), "100-100MHz")
  expect found.worst(none) == Worst { reflection: 0.4, hertz: 100e6 }
  expect wording.band(found) == "100 MHz - 100 MHz, 2 measurements"
}

test "only a reflection within 1e-12 of 1 counts as total" {
  expect study_of("100 0.9999999999995 0", "100-100MHz").verdict == :total_reflection
  expect study_of("100 0.999999999998 0", "100-100MHz").verdict == :nothing_helps
}

test "a span that cuts into the band, or misses it, can't hide the band's worst measurement" {
  measurements = "90 0 0\n100 -0.25 0\n101 -0.25 0\n102 1.01 0\n110 0 0"
  found = study_of(measurements, "100-102MHz", each("100-101MHz", "95-100MHz", "1-2GHz"))
  without = study_of(measurements, "100-102MHz")
  expect found.verdict == :total_reflection
  expect found.worst(none) == Worst { reflection: 1.01, hertz: 102e6 }
  expect wording.band(found) == wording.band(without) and warnings.of(found) == warnings.of(without)
  expect found.left_out()?.count == 2
}
