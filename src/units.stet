// Reads and prints quantities that have an SI prefix, such as 4.7 nH and 868 MHz.
import ./written_number { WrittenNumber }

// A frequency, a resistance or a part's value, in its base unit. The range is far wider than any
// real circuit needs, and keeps products of a few of these from overflowing.
pub type Quantity = F64 where 1e-18 <= it <= 1e18

// Reads `number` times ten to the `power`. The power is applied before the number is rounded to a
// float, so that 0.868 GHz and 868 MHz are equal, and a band's edge can't miss its measurement.
pub fn parse_scaled(number: Str, power: i8) -> Quantity? {
  Quantity.of(try WrittenNumber.read(number)?.nearest_float(power))
}

// Any more digits than these are taken to be a script's rounding, as in 950.0000000000001.
const frequency_digits = 12

// Reads as `parse_scaled` does, but to the nearest 12 significant digits. It rounds what's written,
// since a float could already have moved a number across the halfway point, or out of range.
pub fn parse_frequency(number: Str, power: i8) -> Quantity? {
  Quantity.of(try WrittenNumber.read(number)?.rounded_float(power, frequency_digits))
}

pub fn is_exactly_zero(number: Str) -> Bool {
  WrittenNumber.read(number) is some(written) and written.is_zero()
}

// Splits text such as "4.7 nH" into its number and the unit after it. Either may be empty.
pub fn split_unit(text: Str) -> (Str, Str) {
  trimmed = text.trim()
  last_digit = trimmed.bytes.find_last_where(byte => byte.is_digit()) else return ("", trimmed)
  (trimmed[..last_digit + 1], trimmed[last_digit + 1..].trim())
}

// Returns the power of ten that a unit such as MHz stands for. Case is ignored, as it is in
// Touchstone files.
pub fn frequency_power(unit: Str) -> i8? {
  match unit.lower_ascii() {
    "hz" => 0
    "khz" => 3
    "mhz" => 6
    "ghz" => 9
    else => none
  }
}

const prefixes: List<Text> = ["a", "f", "p", "n", "µ", "m", "", "k", "M", "G", "T", "P", "E"]
const smallest_prefix_power = -18

// Returns the prefix that the quantity is printed with, and the power of ten that it stands for.
pub fn prefix_of(quantity: Quantity) -> (Text, Int) {
  (digits, exponent) = quantity.decimal_digits() else panic("a quantity is finite")
  leading_power = exponent + "{digits}".size - 1
  prefix_index = (leading_power - smallest_prefix_power) / 3
  (prefixes[prefix_index], smallest_prefix_power + 3 * prefix_index)
}

// Prints every digit of the quantity, so that what's printed is the value that was read.
pub fn format(quantity: Quantity, unit: Str) -> Text {
  (digits, exponent) = quantity.decimal_digits() else panic("a quantity is finite")
  (prefix, power) = prefix_of(quantity)
  "{shift_point(digits, exponent - power)} {prefix}{unit}"
}

// Writes `digits` times ten to the `shift`. That product has to be at least 1.
fn shift_point(digits: Int, shift: Int) -> Text {
  text = "{digits}"
  if shift >= 0 { return text + "0".repeat(shift) }
  point = text.size + shift
  "{text[..point]}.{text[point..]}"
}
