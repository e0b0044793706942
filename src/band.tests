import ./rewriting { SomeRewriting }
import ./touchstone

expect Band.read(each("863-870MHz", "863MHz-0.87GHz", "863000 kHz - 870 MHz", "8.63e8-8.7e8Hz"))
  == Band { low: 863e6, high: 870e6 }

expect Band.read(each("145-145MHz", "145.0000000000001-144.9999999999999MHz"))
  == Band { low: 145e6, high: 145e6 }

expect Band.read(each("", "863-870", "868MHz", "870-863MHz", "0-1GHz", "1-2-3Hz", "1nH-2Hz"))
  is none

// The first dash ends the low edge, even in its exponent.
expect Band.read("8500e-1-915MHz") is none

expect "{Band { low: 900e6, high: 1.1e9 }}" == "900 MHz - 1.1 GHz"

test "both edges are in the band, whatever unit the file uses" {
  measured =
    touchstone.parse("# GHz\n1.000999999 0 0\n1.001 0 0\n1.002 0 0\n1.003 0 0\n1.003000001 0 0")
  band = Band.read("1001-1003MHz") else panic("that's a band")
  expect band.samples(measured).size == 3
  expect spanning(band.samples(measured).reversed()) == band
}

type TwelveDigits = Int where 100_000_000_000 < it < 1_000_000_000_000

test "a band and a sweep both take any frequency to its nearest 12 digits" (
  digits: TwelveDigits,
  scale: u8,
  way: SomeRewriting,
) {
  exponent = Int(scale) % 36 - 29
  (unit, power) = each(("Hz", 0), ("kHz", 3), ("MHz", 6), ("GHz", 9))
  written = way.of(digits, exponent - power)
  expected = F64.from_decimal(digits, exponent)
  expect touchstone.parse("# {unit}\n{written} 0 0").samples[0].hertz == expected
  expect Band.read("0.000000000000000001Hz-{written}{unit}")?.high == expected
}
