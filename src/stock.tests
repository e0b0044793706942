import ./line_error { LineError }

test "a list is read, with its comments and spaces" {
  expect parse("# Drawer 3, left\r\n4.7 nH, 1µH,\n\n  0.5pF  # 0402\n2.2e-9F") == [
    Part { kind: :coil, value: 4.7e-9 },
    Part { kind: :coil, value: 1e-6 },
    Part { kind: :capacitor, value: 0.5e-12 },
    Part { kind: :capacitor, value: 2.2e-9 },
  ]
}

expect parse(each("1000000000fH", "1000000pH", "1000nH", "1uH", "1µH", "1μH", "0.001mH"))
  == [Part { kind: :coil, value: 1e-6 }]

test "an entry that could be misread is refused" {
  entry = each("4,7nH", "1,000pF", "4n7H", "10p", "1MF", "1nH 2nH", "0pF", "-1pF", "nH", "50Ω")
  expect parse("1nH\n{entry}") fails LineError { line_number: 2, .. }
}

test "a value needs a prefix exactly if it's 0.001 or more" (kind: Kind, digits: u16, places: u8) {
  (whole, exponent) = (Int(digits) + 1, 3 - Int(places) % 12)
  value = F64.from_decimal(whole, exponent)
  number = each("{whole}e{exponent}", value.without_exponent(), "+0{value.without_exponent()} ")
  tolerance = each("", " ±1%")
  entry = "{number}{kind.unit}{tolerance}"
  if value >= 0.001 {
    expect parse("1nH\n{entry}") fails LineError { line_number: 2, message }
      and message.starts_with("'{entry}' needs a prefix")
  } else {
    expect parse(entry)[0].marked() == Part { kind, value }
  }

  expect parse("{whole}e{exponent + 3}m{kind.unit}{tolerance}")[0].marked() == Part { kind, value }
}

test "the need for a prefix starts at exactly 0.001, and doesn't apply to a tolerance" {
  expect parse(each("0.001F", "1e-3 H", "1e19F")) fails LineError { line_number: 1, message }
    and message.contains("needs a prefix")
  expect parse("0.00099999999999999999999F").size == 1
  expect parse("100mH ±0.01H") == parse("100mH ±10mH")
}

expect parse(each("", "# 1nH", ",")) fails LineError { line_number: none, .. }

test "a part is printed with exactly its stocked value" (kind: Kind, digits: u32, places: u8) {
  value = F64.from_decimal(Int(digits) + 1, -10 - places % 6)
  part = Part { kind, value }
  expect parse("{part}") == [part]
}

test "a tolerance is a percentage or an amount, after either sign, with or without spaces" {
  space = each("", " ")
  entry = "10 nH {each("±", "+/-")} {each("5 %", "0.5 nH", "500 pH")}"
  [part] = parse(entry.replace(" ", space)) else panic("there's one entry")
  expect part.value == 10e-9
  expect part.tolerance is some(Tolerance { low, high, .. }) and low == 9.5e-9 and high == 10.5e-9
}

test "a tolerance is printed without rounding, and an amount takes its value's prefix" {
  (entry, printed) = each(
    ("1nH ±2.0%", "1 nH ±2%"),
    ("1.8pF±100fF", "1.8 pF ±0.1 pF"),
    ("0.5pF +/- 0.10pF", "500 fF ±100 fF"),
    ("1000nH ±0.00001uH", "1 µH ±0.00001 µH"),
    ("1pF ±1e-19F", "1 pF ±0.0000001 pF"),
    ("1pF ±0.07%", "1 pF ±0.07%"),
    ("1pF ±1.2345678901234567890123%", "1 pF ±1.2345678901234567890123%"),
    ("1pF ±1e-20%", "1 pF ±0.00000000000000000001%"),
  )

  expect parse(entry).map(part => part.text()) == [printed]
}

expect parse("1pF ±{each("0%", "0.0 pF", "-0%", "0e9F")}") == parse("1pF")

expect parse("2.2nH ±5%, 2.2nH, 2.2nH ±2%").map(part => part.text())
  == ["2.2 nH ±5%", "2.2 nH", "2.2 nH ±2%"]

test "a tolerance that's negative, unreadable or in the wrong unit is refused" {
  tolerance = each(
    "-5%",
    "-1pH",
    "-1e-999%",
    "",
    "%",
    "5",
    "0",
    "five%",
    "nan%",
    "5%%",
    "5% ±1%",
    "5% +/-1%",
    "1 2%",
    "0.1pF",
    "0pF",
    "1MH",
    "1n",
    "1e-999%",
  )
  entry = "4.7nH ±{tolerance}"
  expect parse("1nH\n{entry}") fails LineError { line_number: 2, message }
    and message
      == "'{entry}' needs a tolerance of 0 or more, as a percentage or in the part's own unit"
}

expect parse(each("±5%", "1nH 5%", "1nH +-5%", "1nH ±1,5%")) fails LineError { line_number: 1, .. }

test "both limits have to be in the range for values, edges included" {
  entry = each("0.5pF ±0.5pF", "1nH ±100%", "1nH ±2nH", "1pF ±0.9999991pF", "1e21mH ±0.001%")
  expect parse("1nH\n{entry}") fails LineError { line_number: 2, message }
    and message == "'{entry}' has a tolerance that takes it outside 1e-18 to 1e18 H or F"

  expect parse(each("1pF ±0.999999pF", "1pF ±99.9999%"))[0].tolerance?.low == 1e-18
  expect parse("8e20mH ±25%")[0].tolerance?.high == 1e18
}

test "a part with any tolerance reads back as it's printed" (kind: Kind, digits: u32, share: u16) {
  value = "{Int(digits) + 1}e-13"
  tolerance = each("{share}e-3%", "{(Int(digits) + 1) * share}e-18{kind.unit}")
  [part] = parse("{value}{kind.unit} ±{tolerance}") else panic("there's one entry")
  expect parse("{part}") == [part]
  expect (part.tolerance?.low else part.value)
    == F64.from_decimal((Int(digits) + 1) * (100_000 - Int(share)), -18)
  expect (part.tolerance?.high else part.value)
    == F64.from_decimal((Int(digits) + 1) * (100_000 + Int(share)), -18)
}
