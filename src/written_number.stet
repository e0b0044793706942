// Takes a written number apart. Every kind of number is written the same way, and they differ only
// in how they're rounded: a frequency to 12 digits, a value to a float, and a tolerance not at all.

// The digits before and after the point, and the exponent after them. There's at least one digit.
// They're borrowed, since every line of a sweep comes through here.
pub type WrittenNumber { whole: Str, fraction: Str, exponent: i32 }

// Reads forms such as 4.7, +.5 and 8.68E+2. Returns none for a number below zero, or one whose
// exponent is far beyond any float's. Zero is read with any sign or exponent, as in -0.0E+09.
pub fn WrittenNumber.read(number: Str) -> WrittenNumber? {
  (whole, after_whole) = cut_digits(without_sign(number))
  (fraction, after_fraction) = cut_digits(after_whole.trim_prefix("."))
  if whole.is_empty() and fraction.is_empty() { return none }
  exponent = try exponent_in(after_fraction)

  written = WrittenNumber { whole, fraction, exponent: 0 }
  if written.is_zero() { return written }
  if number.starts_with("-") { return none }
  WrittenNumber { ..written, exponent: try i32.of(try exponent.to_int()) }
}

// Returns none unless the ending is empty, or is an e and then a whole number.
fn exponent_in(ending: Str) -> Str? {
  if ending.is_empty() { return "0" }
  if ending[0] is not 'e' | 'E' { return none }
  (digits, rest) = cut_digits(without_sign(ending[1..]))
  if digits.is_empty() or not rest.is_empty() { none } else { ending[1..] }
}

fn without_sign(text: Str) -> Str {
  if text.get(0) is some('+' | '-') { text[1..] } else { text }
}

// Returns the digits that the text starts with, and the rest.
fn cut_digits(text: Str) -> (Str, Str) {
  end = text.skip(0, ascii_set("0123456789"))
  (text[..end], text[end..])
}

// This goes by the digits, since a number such as 1e-999 rounds to zero without being zero.
pub fn WrittenNumber.is_zero(self) -> Bool {
  @whole.bytes.all(digit => digit == '0') and @fraction.bytes.all(digit => digit == '0')
}

// Returns the digits with no point, and the power of ten that the last one stands for.
pub fn WrittenNumber.decimal_digits(self) -> (Text, Int) {
  ("{@whole}{@fraction}", Int(@exponent) - @fraction.size)
}

// Multiplies by ten to the `power`, and only then rounds. Returns none if that's too large.
pub fn WrittenNumber.nearest_float(self, power: i8 = 0) -> F64? {
  "{@whole}.{@fraction}e{Int(@exponent) + power}".to_float()
}

// Multiplies by ten to the `power`, and rounds to this many significant digits. Halfway goes up.
// The result is infinite if it's too large for a float.
pub fn WrittenNumber.rounded_float(self, power: i8, significant_digits: Int) -> F64 {
  require 1 <= significant_digits <= 18

  size = @whole.size + @fraction.size
  enough = Int(10).pow(significant_digits - 1)
  var kept = 0, end = 0
  while end < size and kept < enough {
    kept = 10 * kept + @digit(end)
    end += 1
  }

  carry = if end < size and @digit(end) >= 5 { 1 } else { 0 }
  F64.from_decimal(kept + carry, Int(@exponent) + power + @whole.size - end)
}

// The position doesn't count the point.
fn WrittenNumber.digit(self, at: Int) -> Int {
  Int(if at < @whole.size { @whole[at] } else { @fraction[at - @whole.size] }) - '0'
}
