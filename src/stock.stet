// The coils and capacitors that are in stock.
import ./line_error
import ./numeral { Numeral }
import ./tolerance { Deviation, Percentage, Tolerance }
import ./units { Quantity }

pub table Kind | unit: Str {
  coil         | "H"
  capacitor    | "F"
}

// The marked value is in henries or farads. A part with no tolerance is exact.
pub data Part { kind: Kind, value: Quantity, tolerance: Tolerance? = none }

pub fn Part.is_exact(self) -> Bool { @tolerance is none }

pub fn Part.value_text(self) -> Text { units.format(@value, @kind.unit) }

pub Part is Shown {
  fn text(self) -> Text {
    if @tolerance is some(tolerance) { "{@value_text()} {tolerance.label}" } else { @value_text() }
  }
}

pub type Limit = low | high

pub fn Part.marked(self) -> Part { Part { kind: @kind, value: @value } }

// Returns an exact part whose value is at this limit.
pub fn Part.at(self, limit: Limit) -> Part {
  claim result.kind == @kind and result.tolerance is none
  claim if @tolerance is some(Tolerance { low, high, .. }) {
    result.value == if limit is :low { low } else { high }
  } else {
    identical(result, self)
  }

  value = match limit {
    :low => @tolerance?.low
    :high => @tolerance?.high
  }

  Part { kind: @kind, value: value else @value }
}

// Each message follows the entry that's at fault.
table Problem   | message: Str {
  bad_value     | "isn't a value such as 4.7nH or 10pF, from 1e-18 to 1e18 H or F"
  no_prefix     | "needs a prefix, as in 4.7nH or 10pF, since it could be a part's code"
  bad_tolerance | "needs a tolerance of 0 or more, as a percentage or in the part's own unit"
  bad_limit     | "has a tolerance that takes it outside 1e-18 to 1e18 H or F"
}

// Reads entries such as "4.7 nH" and "10pF ±5%", with commas or line ends between them. A # starts
// a comment. Returns the parts in the order that they're listed, and there's at least one. An
// entry with no tolerance of its own gets the `usual` one.
pub fn parse(text: Str, usual: Percentage? = none) -> List<Part> {
  var parts = List<Part>()
  for index, line in text.lines() {
    for entry in line.cut('#').0.split(',') {
      if entry.is_blank() { continue }
      part = parse_entry(entry, usual) catch problem {
        fail line_error.at(index + 1, "'{entry.trim()}' {problem.message}")
      }

      parts.push(part)
    }
  }

  if parts.is_empty() { fail line_error.whole_file("there are no parts") }
  parts
}

fn parse_entry(entry: Str, usual: Percentage?) -> Part {
  (value_text, tolerance_text) = entry.cut_text(if entry.contains("±") { "±" } else { "+/-" })
  part = parse_value(value_text)
  deviation: Deviation = if tolerance_text is some(written) {
    parse_deviation(written, part.kind) else fail Problem.bad_tolerance
  } else {
    :percent(usual?.percent else return part)
  }

  if deviation.is_zero() { return part }
  tolerance = Tolerance.around(part.value, part.kind.unit, deviation) else fail Problem.bad_limit
  Part { ..part, tolerance }
}

fn parse_deviation(text: Str, kind: Kind) -> Deviation? {
  (digits, unit) = units.split_unit(text)
  number = try Numeral.read(digits)
  if unit == "%" { return :percent(number) }
  :amount(number.scaled(try prefix_power(try unit.strip_suffix(kind.unit))))
}

fn parse_value(text: Str) -> Part {
  (number, unit) = units.split_unit(text)
  for kind in Kind.all {
    if unit.strip_suffix(kind.unit) is some(prefix) {
      if prefix.is_empty() and needs_prefix(number) { fail Problem.no_prefix }
      power = prefix_power(prefix) else fail Problem.bad_value
      return Part { kind, value: units.parse_scaled(number, power) else fail Problem.bad_value }
    }
  }

  fail Problem.bad_value
}

// A code such as 101F, which marks 100 pF, would otherwise pass for a value.
fn needs_prefix(number: Str) -> Bool {
  Numeral.read(number) is some(value) and not value.is_below(Numeral.of(0.001))
}

// There's no M, since old parts lists write MF for microfarads.
fn prefix_power(prefix: Str) -> i8? {
  match prefix {
    "f" => -15
    "p" => -12
    "n" => -9
    "u" | "µ" | "μ" => -6  // The micro sign and the Greek letter look alike.
    "m" => -3
    "" => 0
    else => none
  }
}
