// The coils and capacitors that are in stock.
import ./line_error
import ./units { Quantity }

pub table Kind | unit: Str {
  coil         | "H"
  capacitor    | "F"
}

// The value is in henries or farads.
pub data Part { kind: Kind, value: Quantity }

pub Part is Shown {
  fn text(self) -> Text { units.format(@value, @kind.unit) }
}

// Reads values such as "4.7 nH" and "10pF", with commas or line ends between them. A # starts a
// comment. Returns the parts in the order that they're listed, and there's at least one.
pub fn parse(text: Str) -> List<Part> {
  var parts = List<Part>()
  for index, line in text.lines() {
    for entry in line.cut('#').0.split(',') {
      if entry.is_blank() { continue }
      part = parse_part(entry) else fail line_error.at(
        index + 1,
        "'{entry.trim()}' isn't a value such as 4.7nH or 10pF, from 1e-18 to 1e18 H or F",
      )

      parts.push(part)
    }
  }

  if parts.is_empty() { fail line_error.whole_file("there are no parts") }
  parts
}

fn parse_part(entry: Str) -> Part? {
  (number, unit) = units.split_unit(entry)
  for kind in Kind.all {
    if unit.strip_suffix(kind.unit) is some(prefix) {
      return Part { kind, value: try units.parse_scaled(number, try prefix_power(prefix)) }
    }
  }

  none
}

// There's no M, since old parts lists write MF for microfarads.
fn prefix_power(prefix: Str) -> i8? {
  match prefix {
    "f" => -15
    "p" => -12
    "n" => -9
    "u" | "µ" | "μ" => -6  // The micro sign and the Greek letter look alike.
    "m" => -3
    "" => 0
    else => none
  }
}
