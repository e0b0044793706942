// Writes a frequency with stray digits past its twelfth, as a script might.

// Another way to write a frequency, which is off by less than half of its last digit.
pub data SomeRewriting { is_below: Bool, next_digit: u8, nines: u8, last_digits: u32, point: u8 }

// Writes a number near `digits` times ten to the `exponent`, with its point anywhere.
pub fn SomeRewriting.of(self, digits: Int, exponent: Int) -> Text {
  // Many nines bring it nearer to halfway than a float could tell.
  error = "{@next_digit % 5}{"9".repeat(@nines % 20)}{@last_digits}"
  complement = error.bytes.map(digit => "{'9' - digit}").join("")
  written = if @is_below { "0{digits - 1}{complement}9" } else { "0{digits}{error}0" }
  point = Int(@point) % written.size
  "{written[..point]}.{written[point..]}e{exponent - error.size - 1 + written.size - point}"
}
