// The report's lines.
import ./network { Pair }
import ./stock { Limit, Part }
import ./study { Judged, Study, Worst }
import ./units
import ./warnings
import ./wording

pub fn of(found: Study) -> Text {
  spec head =
    "Band:    {wording.band(found)}\n{span_line(found)}Bare:    {figures(found.worst(none))}\n"
  spec advice = wording.advice(found)

  claim if found.pair() is some(pair) {
    result.starts_with(
      "{head}Matched: {figures(found.worst(pair))}\n{limits_line(found, pair)}{advice}"
    )
  } else {
    result.starts_with("{head}{advice}")
  }

  // The report ends with all the warnings, each on its own line.
  claim result.ends_with(warnings.of(found).map(warning => "\nWarning: {warning}").join(""))

  var text =
    "Band:    {wording.band(found)}\n{span_line(found)}Bare:    {figures(found.worst(none))}\n"
  if found.pair() is some(pair) {
    text.add("Matched: {figures(found.worst(pair))}\n{limits_line(found, pair)}")
  }

  text.add(wording.advice(found))
  text + warnings.of(found).map(warning => "\nWarning: {warning}").join("")
}

fn span_line(found: Study) -> Text {
  spec count = found.measured.samples.count(sample => found.is_left_out(sample))

  claim if count == 0 {
    result == ""
  } else {
    found.span is some(span)
      and result == "Span:    {span}, {count.with_noun("measurement", "measurements")} left out\n"
  }

  left_out = found.left_out() else return ""
  "Span:    {left_out.span}, {wording.count_left_out(left_out)}\n"
}

fn figures(worst: Worst) -> Text {
  claim result.starts_with(
    "worst reflection {worst.reflection.to_fixed(3)} at {units.format(worst.hertz, "Hz")} ("
  )

  "worst reflection {wording.reflection(worst)} at {units.format(worst.hertz, "Hz")}"
    + " (SWR {wording.swr(worst)}, return loss {wording.return_loss(worst)})"
}

fn limit_name(part: Part, limit: Limit) -> Str {
  if part.is_exact() { "exact" } else { limit.name }
}

fn limits_line(found: Study, pair: Pair) -> Text {
  spec judged = found.judged(pair)
  spec first = if pair.first.part.tolerance is none { "exact" } else { judged.corner.first.name }
  spec second = if pair.second.part.tolerance is none { "exact" } else { judged.corner.second.name }

  claim if pair.first.part.tolerance is none and pair.second.part.tolerance is none {
    result == ""
  } else {
    result == "Limits:  {figures(judged.worst)}, part 1 {first}, part 2 {second}\n"
  }

  if pair.is_exact() { return "" }
  Judged { worst, corner } = found.judged(pair)
  "Limits:  {figures(worst)}, part 1 {limit_name(pair.first.part, corner.first)},"
    + " part 2 {limit_name(pair.second.part, corner.second)}\n"
}
