import ./circuit_model { SomeLoad }
import ./line_error { LineError }

test "an analyzer's file is read, with its comments, tabs and line ends" {
  found =
    parse("! 23 °C\r\n\r\n#Hz S RI R 75 ! options\r\n 1.44E+8\t0.25 -0.5 ! low\r\n146000000 0 1")
  expect found.reference_ohms == 75.0
  expect found.samples == [
    Sample { hertz: 144e6, reflection: Complex { re: 0.25, im: -0.5 } },
    Sample { hertz: 146e6, reflection: Complex { re: 0.0, im: 1.0 } },
  ]
}

// Each of these is 50 + j100 ohms at 2 GHz, which reflects 0.5 + j0.5.
test "every format gives the same reflection" {
  found = parse(
    each(
      "# GHz S RI R 50\n2 0.5 0.5",
      "#\n2 0.70710678118655 45",
      "# r 50 db mhz\n2000 -3.0102999566398 -315",
      "# kHz Z RI\n2e6 1 2",
      "# Y RI\n2 0.2 -0.4",
    )
  )

  expect found.reference_ohms == 50.0
  expect found.samples[0].hertz == 2e9
  expect (found.samples[0].reflection - Complex { re: 0.5, im: 0.5 }).magnitude() < 1e-12
}

// Z and Y data are normalized to the reference, and not in ohms or siemens.
test "any load is read the same in every format, at any reference" (antenna: SomeLoad, ohms: u8) {
  (load, reference) = (antenna.load(), 0.5 + F64(ohms))
  expected = load.reflection(reference)
  (r, x) = (load.resistance / reference, load.reactance / reference)
  (parameter, re, im) = each(
    ("S", expected.re, expected.im),
    ("Z", r, x),
    ("Y", r / (r * r + x * x), -x / (r * r + x * x)),
  )

  (size, degrees) = (re.hypot(im), im.atan2(re).to_degrees())
  (notation, first, second) =
    each(("RI", re, im), ("MA", size, degrees), ("DB", 20.0 * size.log10(), degrees))
  found =
    parse("# kHz {parameter} {notation} R {reference}\n{load.hertz / 1000.0} {first} {second}")
  expect found.reference_ohms == reference and found.samples[0].hertz == load.hertz
  expect (found.samples[0].reflection - expected).magnitude() < 1e-12
}

test "samples are sorted, and a repeated frequency keeps both" {
  found = parse("# Hz RI\n3 0 0\n1 0.1 0\n2 0 0\n1 0.2 0")
  expect found.samples.map(sample => (F64(sample.hertz), sample.reflection.re))
    == [(1.0, 0.1), (1.0, 0.2), (2.0, 0.0), (3.0, 0.0)]
}

test "a measurement at 0 Hz is counted and left out, whatever its values are" {
  (options, values) =
    each(("RI", "1 0"), ("MA", "-12.5 30"), ("Z RI", "-1 0"), ("DB", "9000 0"), ("RI", "1e300 0"))
  found = parse("# {options}\n0 {values}\n2 0.5 0\n-0.0 {values} ! again\n1 0 0\n0.0E+09 {values}")
  expect found == Sweep { ..parse("# {options}\n2 0.5 0\n1 0 0"), skipped_at_zero: 3 }
}

fn refusal(text: Str) -> LineError? {
  _ = parse(text) catch error { return error }
  none
}

fn is_refused(text: Str, line_number: Int, problem: Problem) -> Bool {
  refusal(text) == line_error.at(line_number, problem.message)
}

test "a file that can't be understood is refused at the line at fault" {
  expect is_refused("! new\n[Version] 2.0", 2, :version_2)
  expect is_refused("1 0 0", 1, :no_options)
  expect is_refused("# MHz\n1 0 0\n# GHz\n1 0 0", 3, :second_options)
  expect is_refused("# THz", 1, :unknown_option)
  expect is_refused(each("# MHz GHz", "# RI MA", "# S Z", "# R 50 R 75"), 1, :repeated_option)
  expect is_refused(each("# R", "# R 0", "# R -50", "# R MHz"), 1, :bad_reference)
  expect is_refused(each("#\n1 0", "#\n1 0 0 1 0 1 0 0 0"), 2, :bad_columns)
  expect is_refused(each("#\n1e-999 0 0", "#\n-1 0 0", "#\n1e10 0 0"), 2, :bad_frequency)
  expect is_refused(each("#\n1 nan 0", "#\n1 0 1e999", "#\n1 0,5 0"), 2, :bad_number)
  expect is_refused("# MA\n1 -12.5 30", 2, :negative_size)
  expect is_refused(each("# Z RI\n1 -1 0", "# DB\n1 9000 0", "#\n1 1e19 0"), 2, :huge_reflection)
}

test "a line at 0 Hz still has to follow the option line, and have two numbers" {
  expect is_refused("0 1 0\n#\n1 0 0", 1, :no_options)
  expect is_refused("#\n0 1 0\n#\n1 0 0", 3, :second_options)
  expect is_refused("#\n1 0 0\n{each("0", "0 1", "0 1 0 0")}", 3, :bad_columns)
  expect is_refused("#\n1 0 0\n{each("0 1 oops", "0 nan 0", "0 1e999 0")}", 3, :bad_number)
}

expect refusal(each("", "! empty", "# MHz", "# MHz\n0 1 0"))
  == line_error.whole_file("there are no measurements")
