import ./fixtures { study_of, uneven }

test "a span leaves out what's beyond its edges, and the report says how many" {
  (span, line) = each(
    ("10-899.999MHz", "Span:    10 MHz - 899.999 MHz, 1 measurement left out"),
    ("10.001-900MHz", "Span:    10.001 MHz - 900 MHz, 1 measurement left out"),
    ("0.1-0.11GHz", "Span:    100 MHz - 110 MHz, 2 measurements left out"),
  )

  without = of(study_of(uneven, "100-110MHz"))
  expect of(study_of(uneven, "100-110MHz", span)) == without.replace("Bare:", "{line}\nBare:")
}

test "a span that leaves nothing out isn't mentioned" {
  expect of(study_of(uneven, "100-110MHz", each("10-900MHz", "1Hz-6GHz")))
    == of(study_of(uneven, "100-110MHz"))
}
