expect parse_scaled("4.7", -9) == 4.7e-9
expect parse_scaled("8.68E+2", 6) == 868e6

expect parse_scaled(each("", "0", "-1", "1e", "e3", "1e3e3", "nan", "inf", "1e19", "1,5"), 0)
  is none

expect parse_scaled("1e9223372036854775807", 9) is none

expect is_exactly_zero(each("0", "-0.0", "+00", ".0", "0.", "0.000E+09", "0e-5", "0e99999999999"))

expect not is_exactly_zero(each("1", "-1", "0.09", "1e-999", "-1E-999", "0.{"0".repeat(400)}1"))
expect not is_exactly_zero(each("", "-", ".", "e0", "0e", "0.0.0", "0,0", "0Hz", "nan"))

test "a frequency is the same in every unit" (kilohertz: u32) {
  whole = Int(kilohertz) + 1
  in_gigahertz = "{whole / 1_000_000}.{(whole % 1_000_000).zero_pad(6)}"
  expect parse_scaled(in_gigahertz, 9) == F64(whole * 1000)
}

// 1.001 * 1e9 is not 1001e6 in floats.
expect parse_scaled("1.001", 9) == parse_scaled("1001", 6)

test "a frequency is rounded to 12 digits before its range is checked" {
  expect parse_frequency(each("999.9999999995001", "1000.000000004999999999999"), 6) == 1e9
  expect parse_frequency("999.99999999949999999999", 6) == 999.999999999e6
  expect parse_frequency("1.000000000004e9", 9) == 1e18
  expect parse_frequency("0.9999999999996e-18", 0) == 1e-18
  expect parse_frequency(each("1.000000000006e18", "0.9999999999994e-18"), 0) is none
  expect parse_frequency(each("1.0000000000000x", "1e2147483647", "1e-2147483648"), 0) is none
}

test "a short frequency is read or refused as any other number is" (picks: [u8; 6], size: u8) {
  number = picks[..size % 7].map(pick => "0015.+-eE_ "[pick % 11..pick % 11 + 1]).join("")
  expect parse_frequency(number, 3) == parse_scaled(number, 3)

  // Those two share a reader, so this asks the standard library's.
  expected = if number.to_float() is some(float) { Quantity.of(float) } else { none }
  expect parse_frequency(number, 0) == expected
}

expect split_unit(" 4.7 nH ") == ("4.7", "nH")
expect split_unit("1e3Hz") == ("1e3", "Hz")
expect split_unit("µH") == ("", "µH")
expect split_unit("12") == ("12", "")

expect frequency_power(each("MHz", "MHZ", "mhz")) == 6
expect frequency_power(each("", "M", "nH")) is none

test "a quantity is printed with a prefix, and without rounding" {
  expect format(4.7e-9, "H") == "4.7 nH"
  expect format(0.5e-12, "F") == "500 fF"
  expect format(1e-6, "H") == "1 µH"
  expect format(50.0, "Ω") == "50 Ω"
  expect format(868.312501e6, "Hz") == "868.312501 MHz"
  expect format(1e-18, "F") == "1 aF"
  expect format(1e18, "Hz") == "1 EHz"
}

test "any quantity is printed with every digit, and the right prefix" (digits: u64) {
  quantity = Quantity.of(
    F64.from_bits(F64(1).bits() + digits % (1 << 52)) * F64(2).powi(each(-59..59))
  ) else panic("that's in range")
  (number, some(prefix)) = format(quantity, "").cut(' ') else panic("there's a space")
  thousands = ["a", "f", "p", "n", "µ", "m", "", "k", "M", "G", "T", "P"].find(prefix)
    else panic("that's no prefix")
  expect "{number}e{3 * thousands - 18}".to_float() == F64(quantity)
  expect number.to_float() is some(shown) and 1.0 <= shown <= 1000.0
}
