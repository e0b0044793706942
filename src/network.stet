// What ideal coils and capacitors do to an antenna's reflection.
import math { tau }
import ./complex { Complex, one }
import ./stock { Part }
import ./sweep { Sample }
import ./units { Quantity }

pub type Placement = series | parallel
pub data Element { placement: Placement, part: Part }

// The first element is next to the antenna, and the second is next to the radio.
pub data Pair { first: Element, second: Element }

// The voltage and current at a point in the circuit, scaled so that their ratio is the normalized
// impedance. Unlike an impedance, this is finite for both an open and a short circuit.
data Terminal { voltage: Complex, current: Complex }

fn antenna_terminal(sample: Sample) -> Terminal {
  Terminal { voltage: one + sample.reflection, current: one - sample.reflection }
}

// Returns the normalized reactance that a series element adds, or the normalized susceptance that a
// parallel one adds.
fn Element.immittance(self, hertz: Quantity, reference_ohms: Quantity) -> F64 {
  scaled = tau * hertz * @part.value
  match (@placement, @part.kind) {
    (:series, :coil) => scaled / reference_ohms
    (:series, :capacitor) => -1.0 / (scaled * reference_ohms)
    (:parallel, :coil) => -reference_ohms / scaled
    (:parallel, :capacitor) => scaled * reference_ohms
  }
}

fn Terminal.through(self, element: Element, hertz: Quantity, reference_ohms: Quantity) -> Terminal {
  added = complex.imaginary(element.immittance(hertz, reference_ohms))
  match element.placement {
    :series => Terminal { ..self, voltage: @voltage + added * @current }
    :parallel => Terminal { ..self, current: @current + added * @voltage }
  }
}

fn Terminal.reflection(self) -> Complex { (@voltage - @current) / (@voltage + @current) }

// Returns the reflection that the radio sees with this pair fitted. It may not be finite if the
// sample reflects more than it's sent.
pub fn Pair.reflection(self, sample: Sample, reference_ohms: Quantity) -> Complex {
  antenna_terminal(sample)
    .through(@first, sample.hertz, reference_ohms)
    .through(@second, sample.hertz, reference_ohms)
    .reflection()
}

// Returns the reflection that the radio sees with the pair fitted, or with none.
pub fn seen_reflection(pair: Pair?, sample: Sample, reference_ohms: Quantity) -> Complex {
  if pair is some(fitted) { fitted.reflection(sample, reference_ohms) } else { sample.reflection }
}
