// A textbook model of the circuit, in ohms and siemens, for tests to compare the program with. It
// has its own arithmetic, so that the two can't share a slip.
import ./complex { Complex }
import ./network { Element, Placement }
import ./stock { Kind, Part }
import ./sweep { Sample }
import ./tolerance { Tolerance }

pub data Load { hertz: F64, resistance: F64, reactance: F64 }

fn reciprocal(re: F64, im: F64) -> (F64, F64) {
  (re / (re * re + im * im), -im / (re * re + im * im))
}

pub fn Load.fitted(self, element: Element) -> Load {
  omega = 6.283185307179586 * @hertz
  part_ohms = match element.part.kind {
    :coil => omega * element.part.value
    :capacitor => -1.0 / (omega * element.part.value)
  }

  if element.placement is :series { return Load { ..self, reactance: @reactance + part_ohms } }
  (conductance, susceptance) = reciprocal(@resistance, @reactance)
  (resistance, reactance) = reciprocal(conductance, susceptance - 1.0 / part_ohms)
  Load { hertz: @hertz, resistance, reactance }
}

pub fn Load.reflection(self, reference_ohms: F64) -> Complex {
  (r, x, z0) = (@resistance, @reactance, reference_ohms)
  divisor = (r + z0) * (r + z0) + x * x
  Complex { re: (r * r + x * x - z0 * z0) / divisor, im: 2.0 * x * z0 / divisor }
}

pub fn Load.sample(self, reference_ohms: F64) -> Sample {
  Sample { hertz: @hertz, reflection: @reflection(reference_ohms) }
}

// Returns the reflection that the radio sees through these elements, the antenna's end first.
pub fn Load.seen_through(self, elements: [Element], reference_ohms: F64) -> Complex {
  var seen = self
  for element in elements { seen = seen.fitted(element) }
  seen.reflection(reference_ohms)
}

pub fn worst_reflection(loads: [Load], elements: [Element], reference_ohms: F64) -> F64 {
  var worst = 0.0
  for load in loads {
    point = load.seen_through(elements, reference_ohms)
    worst = max(worst, point.re.hypot(point.im))
  }

  worst
}

// Returns the element at each of its limits, with the word for that limit.
fn at_limits(element: Element) -> List<(Text, Element)> {
  tolerance = element.part.tolerance else return [("exact", element)]
  [("low", with_value(element, tolerance.low)), ("high", with_value(element, tolerance.high))]
}

pub fn with_value(element: Element, value: F64) -> Element {
  Element { placement: element.placement, part: Part { kind: element.part.kind, value } }
}

// Two exact elements, and the report's words for the limits that they're at.
pub data Combination { words: Text, elements: List<Element> }

pub fn combinations(first: Element, second: Element) -> List<Combination> {
  var found = List<Combination>()
  for (first_word, first_at) in at_limits(first) {
    for (second_word, second_at) in at_limits(second) {
      words = "part 1 {first_word}, part 2 {second_word}"
      found.push(Combination { words, elements: [first_at, second_at] })
    }
  }

  found
}

pub fn judged_reflection(
  loads: [Load],
  first: Element,
  second: Element,
  reference_ohms: F64,
) -> F64 {
  var worst = 0.0
  for combination in combinations(first, second) {
    worst = max(worst, worst_reflection(loads, combination.elements, reference_ohms))
  }

  worst
}

// Returns the lowest judged figure that any two of these elements give.
pub fn best_reflection(loads: [Load], elements: [Element], reference_ohms: F64) -> F64 {
  var lowest = F64.infinity()
  for first in elements {
    for second in elements {
      lowest = min(lowest, judged_reflection(loads, first, second, reference_ohms))
    }
  }

  lowest
}

// These are for generated tests. Their values are of a size to affect each other.
pub data SomeLoad { megahertz: u8, resistance: u8, reactance: i8 }
pub data SomePart { kind: Kind, size: u8 }

pub fn SomeLoad.load(self) -> Load {
  Load {
    hertz: (800.0 + F64(@megahertz)) * 1e6,
    resistance: 1.0 + F64(@resistance),
    reactance: 3.0 * F64(@reactance),
  }
}

pub fn SomePart.part(self) -> Part {
  step = if @kind is :coil { 0.5e-9 } else { 0.2e-12 }
  Part { kind: @kind, value: (1.0 + F64(@size)) * step }
}

// The tolerance is a whole percentage, and 0 makes the part exact.
pub fn SomePart.within(self, percent: Int) -> Part {
  part = @part()
  if percent == 0 { return part }
  reach = part.value * F64(percent) / 100.0
  tolerance = Tolerance { low: part.value - reach, high: part.value + reach, label: "±{percent}%" }
  Part { ..part, tolerance }
}

pub fn SomePart.placed(self, placement: Placement) -> Element {
  Element { placement, part: @part() }
}
