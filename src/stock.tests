import ./line_error { LineError }

test "a list is read, with its comments and spaces" {
  expect parse("# Drawer 3, left\r\n4.7 nH, 1µH,\n\n  0.5pF  # 0402\n2.2e-9F") == [
    Part { kind: :coil, value: 4.7e-9 },
    Part { kind: :coil, value: 1e-6 },
    Part { kind: :capacitor, value: 0.5e-12 },
    Part { kind: :capacitor, value: 2.2e-9 },
  ]
}

expect parse(each("1000000000fH", "1000000pH", "1000nH", "1uH", "1µH", "1μH", "0.001mH"))
  == [Part { kind: :coil, value: 1e-6 }]

test "an entry that could be misread is refused" {
  entry = each("4,7nH", "1,000pF", "4n7H", "10p", "1MF", "1nH 2nH", "0pF", "-1pF", "nH", "50Ω")
  expect parse("1nH\n{entry}") fails LineError { line_number: 2, .. }
}

expect parse(each("", "# 1nH", ",")) fails LineError { line_number: none, .. }

test "a part is printed with exactly its stocked value" (kind: Kind, digits: u32, places: u8) {
  value = F64.from_decimal(Int(digits) + 1, -10 - places % 6)
  part = Part { kind, value }
  expect parse("{part}") == [part]
}
