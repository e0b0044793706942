// Picks words and numbers out of what the program prints.

pub fn between(line: Str, before: Str, after: Str) -> Str {
  rest = line.cut_text(before).1 else panic("'{line}' has no '{before}'")
  rest.cut_text(after).0
}

pub fn number(text: Str) -> F64 { text.to_float() else panic("'{text}' isn't a number") }
