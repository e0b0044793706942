import ./touchstone

expect Band.read(each("863-870MHz", "863MHz-0.87GHz", "863000 kHz - 870 MHz", "8.63e8-8.7e8Hz"))
  == Band { low: 863e6, high: 870e6 }

expect Band.read("145-145MHz") == Band { low: 145e6, high: 145e6 }

expect Band.read(each("", "863-870", "868MHz", "870-863MHz", "0-1GHz", "1-2-3Hz", "1nH-2Hz"))
  is none

expect "{Band { low: 900e6, high: 1.1e9 }}" == "900 MHz - 1.1 GHz"

test "both edges are in the band, whatever unit the file uses" {
  measured =
    touchstone.parse("# GHz\n1.000999999 0 0\n1.001 0 0\n1.002 0 0\n1.003 0 0\n1.003000001 0 0")
  band = Band.read("1001-1003MHz") else panic("that's a band")
  expect band.samples(measured).size == 3
  expect spanning(band.samples(measured).reversed()) == band
}
