// The words and figures that the report and the chart's panel both show.
import ./matching
import ./network { Element, Pair }
import ./study { LeftOut, Study, Worst }

pub fn band(found: Study) -> Text {
  "{found.band}, {found.in_band.size.with_noun("measurement", "measurements")}"
}

pub fn count_left_out(left_out: LeftOut) -> Text {
  "{left_out.count.with_noun("measurement", "measurements")} left out"
}

pub fn reflection(worst: Worst) -> Text { worst.reflection.to_fixed(3) }

pub fn swr(worst: Worst) -> Text {
  if matching.is_total(worst.reflection) { return "∞" }
  ((1.0 + worst.reflection) / (1.0 - worst.reflection)).to_fixed(2)
}

pub fn return_loss(worst: Worst) -> Text {
  if worst.reflection == 0.0 { return "∞ dB" }
  decibels = (-20.0 * worst.reflection.log10()).round_to(1)
  if decibels == 0.0 { "0.0 dB" } else { "{decibels.to_fixed(1)} dB" }  // Never -0.0.
}

fn describe(element: Element) -> Text { "{element.part} in {element.placement.name}" }

pub fn advice(found: Study) -> Text {
  claim if found.pair() is some(Pair { first, second }) {
    result
      == "From the antenna, fit {first.part} in {first.placement.name},"
        + " then {second.part} in {second.placement.name}."
  } else {
    result.starts_with("No pair ")
  }

  match found.verdict {
    :fit(Pair { first, second }) =>
      "From the antenna, fit {describe(first)}, then {describe(second)}."
    :nothing_helps =>
      "No pair in stock lowers the worst reflection by more than {matching.min_improvement}."
    :only_if_exact => "No pair in stock is sure to help, though one would with exact parts."
    :total_reflection =>
      "No pair can help, since the antenna reflects all its power somewhere in the band."
  }
}
