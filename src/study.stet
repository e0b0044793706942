// The result of one run: what was measured, the pair that was chosen, and how well it does.
import ./band { Band, spanning }
import ./matching { Verdict }
import ./network { Corner, Pair }
import ./stock { Part }
import ./sweep { Sample, Sweep }
import ./units { Quantity }

pub type Study {
  pub readonly measured: Sweep,  // The whole file, whatever the span.
  pub readonly band: Band,
  pub readonly span: Band?,
  pub readonly in_band: List<Sample>,
  pub readonly verdict: Verdict,
}
  claim identical(@in_band, @band.samples(@measured)) and not @in_band.is_empty()

// Returns none if nothing was measured in the band.
pub fn Study.of(take measured: Sweep, band: Band, parts: [Part], span: Band? = none) -> Study? {
  claim (result is none) == band.samples(old measured).is_empty()
  claim if result is some(found) {
    identical(found.measured, old measured) and identical(found.band, band)
  }

  claim if result is some(found) { identical(found.span, span) }

  // The span plays no part in the verdict.
  claim if result is some(found) {
    identical(found.in_band, band.samples(old measured))
      and identical(
        found.verdict,
        matching.recommend(found.in_band, (old measured).reference_ohms, parts),
      )
  }

  // The rules again, in terms of the pair and the figures that are shown. The margin is written
  // out, so that a change to the search's own can't change these.
  claim if result is some(found) and found.pair() is some(pair) {
    matching.uses_stock(pair, parts)
      and found.judged(pair).worst.reflection < found.worst(none).reflection - 0.001
  }

  claim if result is some(found) and found.pair() is some(pair) {
    every other: Pair {
      if matching.uses_stock(other, parts) {
        found.judged(other).worst.reflection >= found.judged(pair).worst.reflection
      }
    }
  }

  claim if result is some(found) and found.pair() is none {
    found.worst(none).reflection >= 1.0 - 1e-12 or every other: Pair {
      if matching.uses_stock(other, parts) {
        found.judged(other).worst.reflection >= found.worst(none).reflection - 0.001
      }
    }
  }

  in_band = band.samples(measured)
  if in_band.is_empty() { return none }
  verdict = matching.recommend(in_band, measured.reference_ohms, parts)
  Study { measured, band, span, in_band, verdict }
}

// The band's measurements stay even if they're outside the span, since a pair is judged at each.
pub fn Study.is_left_out(self, sample: Sample) -> Bool {
  claim result
    == if @span is some(span) {
      (sample.hertz < span.low or sample.hertz > span.high)
        and (sample.hertz < @band.low or sample.hertz > @band.high)
    } else {
      false
    }

  // No span can hide a measurement that the advice rests on.
  claim if result {
    every judged in @in_band { judged.hertz != sample.hertz }
  }

  @span is some(span) and not span.has(sample.hertz) and not @band.has(sample.hertz)
}

// A span, and how many measurements it leaves out.
pub data LeftOut { span: Band, count: Size }

// Returns none if nothing was left out.
pub fn Study.left_out(self) -> LeftOut? {
  span = try @span
  count = @measured.samples.count(sample => @is_left_out(sample))
  if count == 0 { none } else { LeftOut { span, count } }
}

pub fn Study.pair(self) -> Pair? {
  if @verdict is :fit(pair) { pair } else { none }
}

// Returns the sample nearest the middle of the band's measurements, where the arcs are drawn.
pub fn Study.middle_sample(self) -> Sample {
  judged = spanning(@in_band)
  middle = (judged.low + judged.high) / 2.0
  @in_band.min_by(sample => (sample.hertz - middle).abs()) else panic("the band has samples")
}

// The worst reflection in the band, and where it is.
pub data Worst { reflection: F64, hertz: Quantity }

// Returns the worst with the parts at their marked values, or with none.
pub fn Study.worst(self, pair: Pair?) -> Worst {
  spec reference = @measured.reference_ohms

  claim result.reflection == matching.worst_reflection(pair, @in_band, reference)

  // Nothing that was measured in the band is worse, and the frequency that's named is this bad.
  claim every sample in @measured.samples {
    if @band.low <= sample.hertz <= @band.high {
      matching.reflection_at(pair, sample, reference) <= result.reflection
    }
  }

  claim @band.low <= result.hertz <= @band.high
  claim any sample in @measured.samples {
    sample.hertz == result.hertz
      and matching.reflection_at(pair, sample, reference) == result.reflection
  }

  ohms = @measured.reference_ohms
  sample = @in_band[matching.find_worst(pair, @in_band, ohms)]
  Worst { reflection: matching.reflection_at(pair, sample, ohms), hertz: sample.hertz }
}

// The worst reflection with each part at either limit, and the limits that give it.
pub data Judged { worst: Worst, corner: Corner }

pub fn Study.judged(self, pair: Pair) -> Judged {
  spec reference = @measured.reference_ohms

  // This is the figure that the search judges by.
  claim result.worst.reflection == matching.judged_reflection(pair, @in_band, reference)

  // Nothing that was measured in the band is worse at any limits, and the frequency and the limits
  // that are named are this bad.
  claim every corner: Corner {
    every sample in @measured.samples {
      if @band.low <= sample.hertz <= @band.high {
        matching.reflection_at(pair.at(corner), sample, reference) <= result.worst.reflection
      }
    }
  }

  claim identical(result.worst, @worst(pair.at(result.corner)))

  corner = matching.judge(pair, @in_band, @measured.reference_ohms).trial.corner
  Judged { worst: @worst(pair.at(corner)), corner }
}

// Returns the offered pair, unless both its parts are exact.
pub fn Study.inexact_pair(self) -> Pair? {
  if @pair() is some(pair) and not pair.is_exact() { pair } else { none }
}
