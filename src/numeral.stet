// Decimal numbers that keep every digit, for arithmetic and comparisons that a float would round.
// They give a part's limits, the length of a gap, and whether a value needs a prefix.
import big { Nat }
import system
import ./units { Quantity }
import ./written_number { WrittenNumber }

// This stands for `digits` times ten to the `exponent`, so it's never negative.
pub type Numeral { digits: Nat, exponent: Int }

// Returns none for a negative number, and for one that's too large or too small for a float. The
// exponent of one of those could ask for any number of zeros.
pub fn Numeral.read(number: Str) -> Numeral? {
  written = try WrittenNumber.read(number)
  if written.is_zero() { return Numeral { digits: Nat.zero(), exponent: 0 } }
  if (try written.nearest_float()) == 0.0 { return none }

  (digits, exponent) = written.decimal_digits()
  Numeral {
    digits: Nat.parse_decimal(digits, system.no_limit) else panic("they're digits"),
    exponent,
  }
}

// Returns the number that the quantity is printed as.
pub fn Numeral.of(quantity: Quantity) -> Numeral {
  (digits, exponent) = quantity.decimal_digits() else panic("a quantity is finite")
  Numeral { digits: Nat.from_u64(u64(digits)), exponent }
}

// Rounds to the nearest float, and returns none if that's out of range.
pub fn Numeral.quantity(self) -> Quantity? { Quantity.of(try "{@digits}e{@exponent}".to_float()) }

pub fn Numeral.is_zero(self) -> Bool { @digits.is_zero() }

// Multiplies by ten to the `power`.
pub fn Numeral.scaled(self, power: Int) -> Numeral {
  Numeral { digits: @digits, exponent: @exponent + power }
}

fn Numeral.digits_at(self, exponent: Int) -> Nat {
  require exponent <= @exponent

  @digits.mul(Nat.from_u64(10).pow(@exponent - exponent))
}

pub fn Numeral.plus(self, other: Numeral) -> Numeral {
  exponent = min(@exponent, other.exponent)
  Numeral { digits: @digits_at(exponent).add(other.digits_at(exponent)), exponent }
}

// Returns none if the difference is negative.
pub fn Numeral.minus(self, other: Numeral) -> Numeral? {
  exponent = min(@exponent, other.exponent)
  Numeral { digits: try @digits_at(exponent).checked_sub(other.digits_at(exponent)), exponent }
}

pub fn Numeral.is_below(self, other: Numeral) -> Bool { @minus(other) is none }

pub fn Numeral.times(self, other: Numeral) -> Numeral {
  Numeral { digits: @digits.mul(other.digits), exponent: @exponent + other.exponent }
}

pub Numeral is Shown {
  fn text(self) -> Text {
    places = max(-@exponent, 0)
    padded = @digits_at(-places).decimal().pad_start(places + 1, '0')
    point = padded.size - places
    "{padded[..point]}.{padded[point..]}0".without_trailing_zeros()
  }
}
