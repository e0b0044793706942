// What ideal coils and capacitors do to an antenna's reflection.
import math { tau }
import ./complex { Complex, one }
import ./stock { Limit, Part }
import ./sweep { Sample }
import ./units { Quantity }

pub type Placement = series | parallel
pub data Element { placement: Placement, part: Part }

// The first element is next to the antenna, and the second is next to the radio.
pub data Pair { first: Element, second: Element }

pub fn Pair.is_exact(self) -> Bool { @first.part.is_exact() and @second.part.is_exact() }

// A limit for each part of a pair.
//
// No values between the limits reflect more than the worst corner, if the antenna takes any power.
// The parts are lossless, so for a fixed power into the antenna, the reflection rises with the size
// of the reflected wave. That wave is linear in each part's immittance, so it's largest at an end.
pub data Corner { first: Limit, second: Limit }

// Low comes before high, and the first part counts first.
pub const corners = [
  Corner { first: :low, second: :low },
  Corner { first: :low, second: :high },
  Corner { first: :high, second: :low },
  Corner { first: :high, second: :high },
]

// An exact part is the same at both limits, so only its low one counts.
pub fn Pair.has_corner(self, corner: Corner) -> Bool {
  (corner.first is :low or not @first.part.is_exact())
    and (corner.second is :low or not @second.part.is_exact())
}

pub fn Element.at(self, limit: Limit) -> Element {
  Element { placement: @placement, part: @part.at(limit) }
}

// Returns the pair with an exact part at each of these limits.
pub fn Pair.at(self, corner: Corner) -> Pair {
  claim result.first.placement == @first.placement
    and identical(result.first.part, @first.part.at(corner.first))
  claim result.second.placement == @second.placement
    and identical(result.second.part, @second.part.at(corner.second))

  Pair { first: @first.at(corner.first), second: @second.at(corner.second) }
}

// The voltage and current at a point in the circuit, scaled so that their ratio is the normalized
// impedance. Unlike an impedance, this is finite for both an open and a short circuit.
data Terminal { voltage: Complex, current: Complex }

fn antenna_terminal(sample: Sample) -> Terminal {
  Terminal { voltage: one + sample.reflection, current: one - sample.reflection }
}

// Returns the normalized reactance that a series element adds, or the normalized susceptance that a
// parallel one adds.
fn Element.immittance(self, hertz: Quantity, reference_ohms: Quantity) -> F64 {
  scaled = tau * hertz * @part.value
  match (@placement, @part.kind) {
    (:series, :coil) => scaled / reference_ohms
    (:series, :capacitor) => -1.0 / (scaled * reference_ohms)
    (:parallel, :coil) => -reference_ohms / scaled
    (:parallel, :capacitor) => scaled * reference_ohms
  }
}

fn Terminal.through(self, element: Element, hertz: Quantity, reference_ohms: Quantity) -> Terminal {
  added = complex.imaginary(element.immittance(hertz, reference_ohms))
  match element.placement {
    :series => Terminal { ..self, voltage: @voltage + added * @current }
    :parallel => Terminal { ..self, current: @current + added * @voltage }
  }
}

fn Terminal.reflection(self) -> Complex { (@voltage - @current) / (@voltage + @current) }

// Returns the reflection that the radio sees with this pair fitted. It may not be finite if the
// sample reflects more than it's sent.
pub fn Pair.reflection(self, sample: Sample, reference_ohms: Quantity) -> Complex {
  antenna_terminal(sample)
    .through(@first, sample.hertz, reference_ohms)
    .through(@second, sample.hertz, reference_ohms)
    .reflection()
}

// Returns the reflection that the radio sees with the pair fitted, or with none.
pub fn seen_reflection(pair: Pair?, sample: Sample, reference_ohms: Quantity) -> Complex {
  if pair is some(fitted) { fitted.reflection(sample, reference_ohms) } else { sample.reflection }
}

// Returns the paths that the two parts move a sample along, each as `steps` equal steps. The
// antenna has to take some power at this frequency.
pub fn Pair.arcs(
  self,
  sample: Sample,
  reference_ohms: Quantity,
  steps: Size,
) -> (List<Complex>, List<Complex>) {
  require steps > 0, sample.reflection.magnitude() < 1.0

  antenna = antenna_terminal(sample)
  between = antenna.through(@first, sample.hertz, reference_ohms)
  (
    antenna.arc(@first.placement, @first.immittance(sample.hertz, reference_ohms), steps),
    between.arc(@second.placement, @second.immittance(sample.hertz, reference_ohms), steps),
  )
}

// A series part follows a circle of constant resistance. A parallel one does the same to the
// admittance, whose chart is the impedance's turned half way around.
fn Terminal.arc(self, placement: Placement, added: F64, steps: Size) -> List<Complex> {
  (start, orientation) = match placement {
    :series => (@voltage / @current, 1.0)
    :parallel => (@current / @voltage, -1.0)
  }

  // Equal steps of reactance would bunch up at one side of the circle, but those of its arctangent
  // are evenly spaced.
  scale = 1.0 + start.re
  (from, to) = ((start.im / scale).atan(), ((start.im + added) / scale).atan())
  List.filled_by(steps + 1, step => {
    angle = from + (to - from) * F64(step) / F64(steps)
    complex.reflection_of(Complex { re: start.re, im: scale * angle.tan() }) * orientation
  })
}
