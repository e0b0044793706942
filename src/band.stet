// A range of frequencies, such as the band to match or the span to show.
import ./numeral { Numeral }
import ./sweep { Sample, Sweep }
import ./units { Quantity }

// The edges are in hertz.
pub data Band { low: Quantity, high: Quantity } where low <= high

pub Band is Shown {
  fn text(self) -> Text { "{units.format(@low, "Hz")} - {units.format(@high, "Hz")}" }
}

pub Band is FromText {
  misfit = "must be a low and a high frequency, such as 863-870MHz or 900MHz-1.1GHz"

  fn read(text: Str) -> Band? {
    (low_text, high_text) = text.cut('-')
    (low_number, low_unit) = units.split_unit(low_text)
    (high_number, high_unit) = units.split_unit(try high_text)
    high_power = try units.frequency_power(high_unit)
    low_power = if low_unit.is_empty() { high_power } else { try units.frequency_power(low_unit) }
    low = try units.parse_frequency(low_number, low_power)
    high = try units.parse_frequency(high_number, high_power)
    if low <= high { Band { low, high } } else { none }
  }
}

pub fn Band.has(self, hertz: Quantity) -> Bool { @low <= hertz <= @high }

// Returns the samples that were measured in this band, edges included.
pub fn Band.samples(self, measured: Sweep) -> List<Sample> {
  claim every sample in result { sample.hertz >= @low and sample.hertz <= @high }
  claim every sample in result {
    any taken in measured.samples { identical(taken, sample) }
  }

  claim every sample in measured.samples {
    sample.hertz < @low or sample.hertz > @high or any kept in result { identical(kept, sample) }
  }

  measured.samples.filter(sample => @has(sample.hertz))
}

// This is in decimal, since floats could break a tie, or make an exact third look like more.
fn Band.width(self) -> Numeral {
  Numeral.of(@high).minus(Numeral.of(@low)) else panic("the edges are in order")
}

// Floats are good enough to rule out a stretch of under a quarter, and are much quicker.
fn Band.is_over_a_third_of(self, whole: Band) -> Bool {
  4.0 * (@high - @low) > whole.high - whole.low
    and whole.width().is_below(@width().times(Numeral.of(3.0)))
}

// A gap runs from one measured frequency to the next, cut to this band's edges. Returns the longest
// if it takes more than a third of the band, and the lowest of those that tie.
pub fn Band.long_gap(self, measured: Sweep) -> Band? {
  spec samples = measured.samples

  claim if result is some(gap) {
    @low <= gap.low < gap.high <= @high
      and gap.is_over_a_third_of(self)
      and any at in 1..samples.size {
        gap.low == max(samples[at - 1].hertz, @low) and gap.high == min(samples[at].hertz, @high)
      }
  }

  claim if result is none {
    every at in 1..samples.size {
      (low, high) = (max(samples[at - 1].hertz, @low), min(samples[at].hertz, @high))
      if low < high { not Band { low, high }.is_over_a_third_of(self) }
    }
  }

  var longest: Band? = none
  for at in 1..measured.samples.size {
    low = max(measured.samples[at - 1].hertz, @low)
    high = min(measured.samples[at].hertz, @high)
    if low >= high { continue }

    gap = Band { low, high }
    if not gap.is_over_a_third_of(self) { continue }
    if longest is some(lower) and not lower.width().is_below(gap.width()) { continue }
    longest = gap
  }

  longest
}

// Returns the band from the lowest of these frequencies to the highest.
pub fn spanning(samples: [Sample]) -> Band {
  require not samples.is_empty()

  claim every sample in samples { result.low <= sample.hertz <= result.high }
  claim any sample in samples { sample.hertz == result.low }
  claim any sample in samples { sample.hertz == result.high }

  var low = samples[0].hertz, high = samples[0].hertz
  for sample in samples {
    if sample.hertz < low { low = sample.hertz }
    if sample.hertz > high { high = sample.hertz }
  }

  Band { low, high }
}
