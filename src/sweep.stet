// An antenna's measured sweep.
import ./complex { Complex }
import ./units { Quantity }

pub data Sample { hertz: Quantity, reflection: Complex }

pub data Sweep {
  reference_ohms: Quantity,  // The impedance at the chart's center.
  samples: List<Sample>,
  skipped_at_zero: Size = 0,  // How many measurements at 0 Hz were left out of the samples.
}
