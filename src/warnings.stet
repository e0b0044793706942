// The reasons to doubt a study, in the words that the report and the chart share.
import ./band { Band, spanning }
import ./matching
import ./study { Study }
import ./units { Quantity }

// Returns the warnings in the order that they're shown.
pub fn of(found: Study) -> List<Text> {
  spec different = first_frequencies(found).size

  // A band that has any width is never judged on fewer than five frequencies without a warning.
  claim if found.band.low < found.band.high and different < 5 {
    result.has(
      "Only {different.with_noun("frequency was", "frequencies were")} measured in the band, so sweep it more finely."
    )
  }

  // With five or more, a gap that takes over a third of the band is named.
  claim if different >= 5 and found.band.long_gap(found.measured) is some(Band { low, high }) {
    result.has(
      "Nothing was measured between {units.format(low, "Hz")} and {units.format(high, "Hz")}, so sweep the band more finely."
    )
  }

  var due = List<Text>()
  if past_the_sweep(found) is some(warning) { due.push(warning) }
  if reflection_above_one(found) is some(warning) { due.push(warning) }
  if (thin_band(found) else long_gap(found)) is some(warning) { due.push(warning) }
  if skipped_at_zero(found) is some(warning) { due.push(warning) }
  due
}

fn past_the_sweep(found: Study) -> Text? {
  swept = spanning(found.measured.samples)
  if swept.has(found.band.low) and swept.has(found.band.high) { return none }
  "The band reaches past the sweep, so only {spanning(found.in_band)} was judged."
}

fn reflection_above_one(found: Study) -> Text? {
  above = found.measured.samples.count(sample => {
    not found.is_left_out(sample) and sample.reflection.magnitude() > 1.0 + matching.rounding
  })

  if above == 0 { return none }
  count = above.with_noun("measurement", "measurements")
  "The reflection is above 1 in {count}, so check the calibration."
}

// A band that was measured at fewer frequencies than this may be much worse between them.
const enough_frequencies = 5

// Returns the different frequencies that were measured in the band, stopping once there are enough.
fn first_frequencies(found: Study) -> List<Quantity> {
  claim result.all_distinct(hertz => hertz)
  claim every hertz in result {
    found.band.low <= hertz <= found.band.high
      and any sample in found.measured.samples { sample.hertz == hertz }
  }

  // A list of fewer than five leaves none out.
  claim result.size >= 5 or every sample in found.measured.samples {
    if found.band.low <= sample.hertz <= found.band.high { result.has(sample.hertz) }
  }

  var different = List<Quantity>()
  for at, sample in found.in_band {
    invariant every earlier in found.in_band[..at] { different.has(earlier.hertz) }

    different.push_unique(sample.hertz)
    if different.size == enough_frequencies { break }
  }

  different
}

fn thin_band(found: Study) -> Text? {
  different = first_frequencies(found).size
  if found.band.low == found.band.high or different >= enough_frequencies { return none }
  count = different.with_noun("frequency was", "frequencies were")
  "Only {count} measured in the band, so sweep it more finely."
}

fn long_gap(found: Study) -> Text? {
  gap = try found.band.long_gap(found.measured)
  (low, high) = (units.format(gap.low, "Hz"), units.format(gap.high, "Hz"))
  "Nothing was measured between {low} and {high}, so sweep the band more finely."
}

fn skipped_at_zero(found: Study) -> Text? {
  skipped = found.measured.skipped_at_zero
  if skipped == 0 { return none }
  "Skipped {skipped.with_noun("measurement", "measurements")} at 0 Hz."
}
