fn numeral(number: Str) -> Numeral { Numeral.read(number) else panic("'{number}' isn't a number") }

test "a number is printed with every digit, and no needless zeros" {
  (written, printed) = each(
    ("2.50", "2.5"),
    ("+002.0", "2"),
    ("100", "100"),
    (".05", "0.05"),
    ("1E2", "100"),
    ("12.5e-4", "0.00125"),
    ("-0.0", "0"),
    ("0e99999999999", "0"),
    (
      "5.000000000000000000000000000000000000000001",
      "5.000000000000000000000000000000000000000001",
    ),
  )

  expect numeral(written).text() == printed
}

expect Numeral.read(each("", ".", "-1", "-1e-999", "1e-999", "1e999", "nan", "1e", "1 2", "++1"))
  is none

// In floats, the first is 0.30000000000000004, and the second is below 1e-18.
expect numeral("0.1").plus(numeral("0.2")).quantity() == 0.3
expect Numeral.of(1e-12).minus(numeral("0.999999e-12"))?.quantity() == 1e-18

expect numeral(each("0", "0.9e-18", "1.1e18")).quantity() is none

test "the arithmetic is that of whole numbers of thousandths" (a: u16, b: u16) {
  (x, y) = (numeral("{a}e-1"), numeral("{b}").scaled(-3))
  (whole_x, whole_y) = (100 * Int(a), Int(b))
  expect x.plus(y).scaled(3).text() == "{whole_x + whole_y}"
  expect x.times(y).scaled(6).text() == "{whole_x * whole_y}"
  expect x.minus(y)?.scaled(3).text() == Size.of(whole_x - whole_y).map(rest => "{rest}")
}
