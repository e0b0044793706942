// The result of one run, in the words that the report and the chart share.
import ./band { Band, spanning }
import ./matching { Verdict }
import ./network { Corner, Element, Pair }
import ./stock { Limit, Part }
import ./sweep { Sample, Sweep }
import ./units { Quantity }
import ./warnings

pub type Study {
  pub readonly measured: Sweep,  // The whole file, whatever the span.
  pub readonly band: Band,
  pub readonly span: Band?,
  pub readonly in_band: List<Sample>,
  pub readonly verdict: Verdict,
}
  claim identical(@in_band, @band.samples(@measured)) and not @in_band.is_empty()

// Returns none if nothing was measured in the band.
pub fn Study.of(take measured: Sweep, band: Band, parts: [Part], span: Band? = none) -> Study? {
  claim (result is none) == band.samples(old measured).is_empty()
  claim if result is some(found) {
    identical(found.measured, old measured) and identical(found.band, band)
  }

  claim if result is some(found) { identical(found.span, span) }

  // The span plays no part in the verdict.
  claim if result is some(found) {
    identical(found.in_band, band.samples(old measured))
      and identical(
        found.verdict,
        matching.recommend(found.in_band, (old measured).reference_ohms, parts),
      )
  }

  // The rules again, in terms of the pair and the figures that are shown. The margin is written
  // out, so that a change to the search's own can't change these.
  claim if result is some(found) and found.pair() is some(pair) {
    matching.uses_stock(pair, parts)
      and found.judged(pair).worst.reflection < found.worst(none).reflection - 0.001
  }

  claim if result is some(found) and found.pair() is some(pair) {
    every other: Pair {
      if matching.uses_stock(other, parts) {
        found.judged(other).worst.reflection >= found.judged(pair).worst.reflection
      }
    }
  }

  claim if result is some(found) and found.pair() is none {
    found.worst(none).reflection >= 1.0 - 1e-12 or every other: Pair {
      if matching.uses_stock(other, parts) {
        found.judged(other).worst.reflection >= found.worst(none).reflection - 0.001
      }
    }
  }

  in_band = band.samples(measured)
  if in_band.is_empty() { return none }
  verdict = matching.recommend(in_band, measured.reference_ohms, parts)
  Study { measured, band, span, in_band, verdict }
}

// The band's measurements stay even if they're outside the span, since a pair is judged at each.
pub fn Study.is_left_out(self, sample: Sample) -> Bool {
  claim result
    == if @span is some(span) {
      (sample.hertz < span.low or sample.hertz > span.high)
        and (sample.hertz < @band.low or sample.hertz > @band.high)
    } else {
      false
    }

  // No span can hide a measurement that the advice rests on.
  claim if result {
    every judged in @in_band { judged.hertz != sample.hertz }
  }

  @span is some(span) and not span.has(sample.hertz) and not @band.has(sample.hertz)
}

pub fn Study.pair(self) -> Pair? {
  if @verdict is :fit(pair) { pair } else { none }
}

// Returns the sample nearest the middle of the band's measurements, where the arcs are drawn.
pub fn Study.middle_sample(self) -> Sample {
  judged = spanning(@in_band)
  middle = (judged.low + judged.high) / 2.0
  @in_band.min_by(sample => (sample.hertz - middle).abs()) else panic("the band has samples")
}

// The worst reflection in the band, and where it is.
pub data Worst { reflection: F64, hertz: Quantity }

// Returns the worst with the parts at their marked values, or with none.
pub fn Study.worst(self, pair: Pair?) -> Worst {
  spec reference = @measured.reference_ohms

  claim result.reflection == matching.worst_mismatch(pair, @in_band, reference)

  // Nothing that was measured in the band is worse, and the frequency that's named is this bad.
  claim every sample in @measured.samples {
    if @band.low <= sample.hertz <= @band.high {
      matching.mismatch(pair, sample, reference) <= result.reflection
    }
  }

  claim @band.low <= result.hertz <= @band.high
  claim any sample in @measured.samples {
    sample.hertz == result.hertz and matching.mismatch(pair, sample, reference) == result.reflection
  }

  ohms = @measured.reference_ohms
  sample = @in_band[matching.find_worst(pair, @in_band, ohms)]
  Worst { reflection: matching.mismatch(pair, sample, ohms), hertz: sample.hertz }
}

// The worst reflection with each part at either limit, and the limits that give it.
pub data Judged { worst: Worst, corner: Corner }

pub fn Study.judged(self, pair: Pair) -> Judged {
  spec reference = @measured.reference_ohms

  // This is the figure that the search judges by.
  claim result.worst.reflection == matching.judged_mismatch(pair, @in_band, reference)

  // Nothing that was measured in the band is worse at any limits, and the frequency and the limits
  // that are named are this bad.
  claim every corner: Corner {
    every sample in @measured.samples {
      if @band.low <= sample.hertz <= @band.high {
        matching.mismatch(pair.at(corner), sample, reference) <= result.worst.reflection
      }
    }
  }

  claim identical(result.worst, @worst(pair.at(result.corner)))

  corner = matching.worst_trial(pair, @in_band, @measured.reference_ohms).corner
  Judged { worst: @worst(pair.at(corner)), corner }
}

// Returns the offered pair, unless both its parts are exact.
pub fn Study.inexact_pair(self) -> Pair? {
  if @pair() is some(pair) and not pair.is_exact() { pair } else { none }
}

pub fn Worst.reflection_text(self) -> Text { @reflection.to_fixed(3) }

pub fn Worst.swr_text(self) -> Text {
  if matching.is_total(@reflection) { return "∞" }
  ((1.0 + @reflection) / (1.0 - @reflection)).to_fixed(2)
}

pub fn Worst.return_loss_text(self) -> Text {
  if @reflection == 0.0 { return "∞ dB" }
  decibels = (-20.0 * @reflection.log10()).round_to(1)
  if decibels == 0.0 { "0.0 dB" } else { "{decibels.to_fixed(1)} dB" }  // Never -0.0.
}

pub Worst is Shown {
  fn text(self) -> Text {
    claim result.starts_with(
      "worst reflection {@reflection.to_fixed(3)} at {units.format(@hertz, "Hz")} ("
    )

    "worst reflection {@reflection_text()} at {units.format(@hertz, "Hz")}"
      + " (SWR {@swr_text()}, return loss {@return_loss_text()})"
  }
}

fn limit_name(part: Part, limit: Limit) -> Str {
  if part.is_exact() { "exact" } else { limit.name }
}

fn Study.limits_line(self, pair: Pair) -> Text {
  spec judged = @judged(pair)
  spec first = if pair.first.part.tolerance is none { "exact" } else { judged.corner.first.name }
  spec second = if pair.second.part.tolerance is none { "exact" } else { judged.corner.second.name }

  claim if pair.first.part.tolerance is none and pair.second.part.tolerance is none {
    result == ""
  } else {
    result == "Limits:  {judged.worst}, part 1 {first}, part 2 {second}\n"
  }

  if pair.is_exact() { return "" }
  Judged { worst, corner } = @judged(pair)
  "Limits:  {worst}, part 1 {limit_name(pair.first.part, corner.first)},"
    + " part 2 {limit_name(pair.second.part, corner.second)}\n"
}

pub fn describe(element: Element) -> Text { "{element.part} in {element.placement.name}" }

pub fn Study.band_text(self) -> Text {
  "{@band}, {@in_band.size.with_noun("measurement", "measurements")}"
}

// Returns none if nothing was left out.
pub fn Study.span_text(self) -> Text? {
  span = try @span
  count = @measured.samples.count(sample => @is_left_out(sample))
  if count == 0 { return none }
  "{span}, {count.with_noun("measurement", "measurements")} left out"
}

fn Study.span_line(self) -> Text {
  spec count = @measured.samples.count(sample => @is_left_out(sample))

  claim if count == 0 {
    result == ""
  } else {
    @span is some(span)
      and result == "Span:    {span}, {count.with_noun("measurement", "measurements")} left out\n"
  }

  if @span_text() is some(text) { "Span:    {text}\n" } else { "" }
}

pub fn Study.advice(self) -> Text {
  claim if @pair() is some(Pair { first, second }) {
    result
      == "From the antenna, fit {first.part} in {first.placement.name},"
        + " then {second.part} in {second.placement.name}."
  } else {
    result.starts_with("No pair ")
  }

  match @verdict {
    :fit(Pair { first, second }) =>
      "From the antenna, fit {describe(first)}, then {describe(second)}."
    :nothing_helps =>
      "No pair in stock lowers the worst reflection by more than {matching.min_improvement}."
    :only_if_exact => "No pair in stock is sure to help, though one would with exact parts."
    :total_reflection =>
      "No pair can help, since the antenna reflects all its power somewhere in the band."
  }
}

pub fn Study.report(self) -> Text {
  spec head = "Band:    {@band_text()}\n{@span_line()}Bare:    {@worst(none)}\n"

  claim if @pair() is some(pair) {
    result.starts_with("{head}Matched: {@worst(pair)}\n{@limits_line(pair)}{@advice()}")
  } else {
    result.starts_with("{head}{@advice()}")
  }

  // The report ends with all the warnings, each on its own line.
  claim result.ends_with(warnings.of(self).map(warning => "\nWarning: {warning}").join(""))

  var text = "Band:    {@band_text()}\n{@span_line()}Bare:    {@worst(none)}\n"
  if @pair() is some(pair) { text.add("Matched: {@worst(pair)}\n{@limits_line(pair)}") }
  text.add(@advice())
  text + warnings.of(self).map(warning => "\nWarning: {warning}").join("")
}
