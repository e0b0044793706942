test "a number's point and its exponent become one power of ten" {
  (number, digits, exponent) = each(
    ("4.7", "47", -1),
    ("+.05", "05", -2),
    ("8.68E+2", "868", 0),
    ("12.e-3", "12", -3),
    ("1e-999", "1", -999),
    ("-0.0e99999999999999999999", "00", -1),
  )

  expect WrittenNumber.read(number)?.decimal_digits() == (digits, exponent)
}

expect WrittenNumber.read(each("-1", "-1e-999", "1e2147483648", "0e", "0e+", "+-0", "0e1.0"))
  is none

// These are too short to be so small that a float would take them for zero.
test "a short number is read or refused as a float is, unless it's negative" (
  picks: [u8; 5],
  size: u8,
) {
  number = picks[..size % 6].map(pick => "0015.+-eE_ "[pick % 11..pick % 11 + 1]).join("")
  expected = if number.to_float() is some(float) and float >= 0.0 { float } else { none }
  expect WrittenNumber.read(number)?.nearest_float() == expected
}
