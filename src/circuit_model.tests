// A textbook model of the circuit, in ohms and siemens, for tests to compare the program with. It
// has its own arithmetic, so that the two can't share a slip.
import ./complex { Complex }
import ./network { Element, Placement }
import ./stock { Kind, Part }
import ./sweep { Sample }

pub data Load { hertz: F64, resistance: F64, reactance: F64 }

fn reciprocal(re: F64, im: F64) -> (F64, F64) {
  (re / (re * re + im * im), -im / (re * re + im * im))
}

pub fn Load.fitted(self, element: Element) -> Load {
  omega = 6.283185307179586 * @hertz
  part_ohms = match element.part.kind {
    :coil => omega * element.part.value
    :capacitor => -1.0 / (omega * element.part.value)
  }

  if element.placement is :series { return Load { ..self, reactance: @reactance + part_ohms } }
  (conductance, susceptance) = reciprocal(@resistance, @reactance)
  (resistance, reactance) = reciprocal(conductance, susceptance - 1.0 / part_ohms)
  Load { hertz: @hertz, resistance, reactance }
}

pub fn Load.reflection(self, reference_ohms: F64) -> Complex {
  (r, x, z0) = (@resistance, @reactance, reference_ohms)
  divisor = (r + z0) * (r + z0) + x * x
  Complex { re: (r * r + x * x - z0 * z0) / divisor, im: 2.0 * x * z0 / divisor }
}

pub fn Load.sample(self, reference_ohms: F64) -> Sample {
  Sample { hertz: @hertz, reflection: @reflection(reference_ohms) }
}

// Returns the reflection that the radio sees through these elements, the antenna's end first.
pub fn Load.seen_through(self, elements: [Element], reference_ohms: F64) -> Complex {
  var seen = self
  for element in elements { seen = seen.fitted(element) }
  seen.reflection(reference_ohms)
}

pub fn worst_reflection(loads: [Load], elements: [Element], reference_ohms: F64) -> F64 {
  var worst = 0.0
  for load in loads {
    point = load.seen_through(elements, reference_ohms)
    worst = max(worst, point.re.hypot(point.im))
  }

  worst
}

// Returns the lowest worst reflection that any two of these elements give.
pub fn best_reflection(loads: [Load], elements: [Element], reference_ohms: F64) -> F64 {
  var lowest = F64.infinity()
  for first in elements {
    for second in elements {
      lowest = min(lowest, worst_reflection(loads, [first, second], reference_ohms))
    }
  }

  lowest
}

// These are for generated tests. Their values are of a size to affect each other.
pub data SomeLoad { megahertz: u8, resistance: u8, reactance: i8 }
pub data SomePart { kind: Kind, size: u8 }

pub fn SomeLoad.load(self) -> Load {
  Load {
    hertz: (800.0 + F64(@megahertz)) * 1e6,
    resistance: 1.0 + F64(@resistance),
    reactance: 3.0 * F64(@reactance),
  }
}

pub fn SomePart.part(self) -> Part {
  step = if @kind is :coil { 0.5e-9 } else { 0.2e-12 }
  Part { kind: @kind, value: (1.0 + F64(@size)) * step }
}

pub fn SomePart.placed(self, placement: Placement) -> Element {
  Element { placement, part: @part() }
}
