// Finds the pair of stocked parts that best matches an antenna across a band.
import random
import ./network { Corner, Element, Pair, corners }
import ./stock { Part }
import ./sweep { Sample }
import ./units { Quantity }

// A pair has to lower the worst reflection by more than this. With no margin, rounding could pass
// off parts that do nothing as an improvement.
pub const min_improvement = 0.001

// A magnitude of exactly 1 in a file can come out up to this far from 1, depending on its angle.
pub const rounding = 1e-12

pub fn is_total(magnitude: F64) -> Bool { magnitude >= 1.0 - rounding }

pub type Verdict =
  | fit(Pair)
  | nothing_helps
  | only_if_exact     // No pair is sure to help, but one would if every part were exact.
  | total_reflection  // Somewhere in the band, the antenna takes no power, so no parts could help.

// Returns the magnitude of the reflection, with the pair fitted or with none. Dividing by zero
// gives NaN, which would drop out of a comparison unnoticed, so here it counts as infinite.
pub fn reflection_at(pair: Pair?, sample: Sample, reference_ohms: Quantity) -> F64 {
  spec seen = network.seen_reflection(pair, sample, reference_ohms).magnitude()

  claim result >= 0.0
  claim result == if seen.is_nan() { F64.infinity() } else { seen }

  magnitude = network.seen_reflection(pair, sample, reference_ohms).magnitude()
  if magnitude >= 0.0 { magnitude } else { F64.infinity() }
}

// Returns the position of the sample with the largest reflection.
pub fn find_worst(pair: Pair?, samples: [Sample], ohms: Quantity) -> Size {
  require not samples.is_empty()

  claim result < samples.size
  claim every sample in samples {
    reflection_at(pair, sample, ohms) <= reflection_at(pair, samples[result], ohms)
  }

  var worst = 0, largest = reflection_at(pair, samples[0], ohms)
  for at, sample in samples {
    invariant 0 <= worst < samples.size
      and identical(largest, reflection_at(pair, samples[worst], ohms))

    here = reflection_at(pair, sample, ohms)
    if here > largest {
      worst = at
      largest = here
    }
  }

  worst
}

// The worst reflection at the marked values, or that of the bare antenna.
pub fn worst_reflection(pair: Pair?, samples: [Sample], ohms: Quantity) -> F64 {
  require not samples.is_empty()

  claim result >= 0.0
  claim every sample in samples { reflection_at(pair, sample, ohms) <= result }
  claim any sample in samples { reflection_at(pair, sample, ohms) == result }

  reflection_at(pair, samples[find_worst(pair, samples, ohms)], ohms)
}

// A corner of a pair's tolerances, and the position of a sample.
pub data Trial { corner: Corner, at: Size }

// This takes the elements apart, since making a pair of them would copy their tolerances.
inline fn Trial.reflection(
  self,
  first: Element,
  second: Element,
  samples: [Sample],
  ohms: Quantity,
) -> F64 {
  require @at < samples.size

  claim result <= judged_reflection(Pair { first, second }, samples, ohms)

  exact = Pair { first: first.at(@corner.first), second: second.at(@corner.second) }
  prove identical(exact, Pair { first, second }.at(@corner))
  reflection_at(exact, samples[@at], ohms)
}

// Returns the trial with the largest reflection. If the samples are in order, a tie goes to the
// lowest frequency, and then to the first corner.
pub fn worst_trial(pair: Pair, samples: [Sample], ohms: Quantity) -> Trial {
  require not samples.is_empty()

  claim result.at < samples.size
  claim every corner: Corner {
    every sample in samples {
      reflection_at(pair.at(corner), sample, ohms)
        <= reflection_at(pair.at(result.corner), samples[result.at], ohms)
    }
  }

  var worst = Trial { corner: corners[0], at: 0 }
  var largest = reflection_at(pair.at(corners[0]), samples[0], ohms)
  for done, corner in corners {
    invariant worst.at < samples.size
      and identical(largest, reflection_at(pair.at(worst.corner), samples[worst.at], ohms))
    invariant every tried in corners[..done] {
      if pair.has_corner(tried) {
        every sample in samples { reflection_at(pair.at(tried), sample, ohms) <= largest }
      }
    }

    if not pair.has_corner(corner) { continue }
    at = find_worst(pair.at(corner), samples, ohms)
    here = reflection_at(pair.at(corner), samples[at], ohms)
    if here > largest or (here == largest and samples[at].hertz < samples[worst.at].hertz) {
      worst = Trial { corner, at }
      largest = here
    }
  }

  worst
}

// What a pair is judged by, which is its worst reflection with each part at either limit.
pub fn judged_reflection(pair: Pair, samples: [Sample], ohms: Quantity) -> F64 {
  require not samples.is_empty()

  claim result >= 0.0
  claim every corner: Corner {
    every sample in samples { reflection_at(pair.at(corner), sample, ohms) <= result }
  }

  claim if pair.is_exact() { result == worst_reflection(pair, samples, ohms) }
  claim any corner: Corner {
    any sample in samples { reflection_at(pair.at(corner), sample, ohms) == result }
  }

  worst = worst_trial(pair, samples, ohms)
  reflection_at(pair.at(worst.corner), samples[worst.at], ohms)
}

spec fn is_stocked(element: Element, parts: [Part]) -> Bool {
  any part in parts { identical(part, element.part) }
}

pub spec fn uses_stock(pair: Pair, parts: [Part]) -> Bool {
  is_stocked(pair.first, parts) and is_stocked(pair.second, parts)
}

// `samples` are the measurements in the band, and `ohms` is their reference impedance.
pub fn recommend(samples: [Sample], ohms: Quantity, parts: [Part]) -> Verdict {
  require not samples.is_empty()

  spec bare = worst_reflection(none, samples, ohms)

  claim (result is :total_reflection) == (bare >= 1.0 - rounding)

  // An offered pair is in stock, improves on the bare antenna, and is as good as any other.
  claim if result is :fit(pair) { uses_stock(pair, parts) }
  claim if result is :fit(pair) {
    judged_reflection(pair, samples, ohms) < bare - min_improvement
  }

  claim if result is :fit(pair) {
    every other: Pair {
      if uses_stock(other, parts) {
        judged_reflection(other, samples, ohms) >= judged_reflection(pair, samples, ohms)
      }
    }
  }

  // A pair that would help is never missed.
  claim if result is :nothing_helps | :only_if_exact {
    every other: Pair {
      if uses_stock(other, parts) {
        judged_reflection(other, samples, ohms) >= bare - min_improvement
      }
    }
  }

  // Tolerances are blamed just when some pair would help at its marked values.
  claim if result is :only_if_exact {
    any other: Pair {
      uses_stock(other, parts.map(part => part.marked()))
        and judged_reflection(other, samples, ohms) < bare - min_improvement
    }
  }

  claim if result is :nothing_helps {
    every other: Pair {
      if uses_stock(other, parts.map(part => part.marked())) {
        judged_reflection(other, samples, ohms) >= bare - min_improvement
      }
    }
  }

  // Whatever the margin, no frequency ends up as bad as the bare antenna's worst, or reflects all.
  claim if result is :fit(pair) {
    every corner: Corner {
      every sample in samples {
        reflection_at(pair.at(corner), sample, ohms) < bare
          and reflection_at(pair.at(corner), sample, ohms) < 1.0
      }
    }
  }

  unmatched = worst_reflection(none, samples, ohms)
  if is_total(unmatched) { return :total_reflection }
  limit = unmatched - min_improvement
  prove limit <= unmatched
  elements = placed(parts)
  best = best_pair(samples, ohms, elements, limit)

  prove every other: Pair {
    if uses_stock(other, parts) {
      is_listed(other.first, elements) and is_listed(other.second, elements)
    }
  }

  if best is some(pair) { return :fit(pair) }
  if parts.all(part => part.is_exact()) { return :nothing_helps }
  if_exact = best_pair(samples, ohms, placed(parts.map(part => part.marked())), limit)
  if if_exact is none { :nothing_helps } else { :only_if_exact }
}

spec fn is_listed(element: Element, elements: [Element]) -> Bool {
  any listed in elements { identical(listed, element) }
}

// Returns each part in series, and each in parallel.
fn placed(parts: [Part]) -> List<Element> {
  claim every element: Element { is_listed(element, result) == is_stocked(element, parts) }

  parts.map(part => Element { placement: :series, part })
    + parts.map(part => Element { placement: :parallel, part })
}

// No two of the elements do better than the pair, which is made of them and is below the limit. If
// there's no pair, no two are below the limit.
spec fn is_best(
  best: Pair?,
  samples: [Sample],
  ohms: Quantity,
  elements: [Element],
  limit: F64,
) -> Bool {
  require not samples.is_empty()

  lowest = if best is some(pair) { judged_reflection(pair, samples, ohms) } else { limit }
  (if best is some(pair) {
    is_listed(pair.first, elements) and is_listed(pair.second, elements) and lowest < limit
  })
    and every first in elements {
      every second in elements {
        judged_reflection(Pair { first, second }, samples, ohms) >= lowest
      }
    }
}

// Returns the elements' positions, in the order to try them. Each pair that's the best so far is
// tried across the whole band. In a sorted stock list there can be thousands of those, but in a
// shuffled one there are few.
fn search_order(elements: [Element]) -> List<Size> {
  claim every at in result { at < elements.size }
  claim every at in 0..elements.size { result.has(at) }

  var order: List<Size> = List.filled_by(elements.size, at => at), rng = random.new(0)
  rng.shuffle(edit order)

  // Elements that share a formula stay together, so that the processor can predict which is next.
  order.sort_by(at => (Int(elements[at].placement), Int(elements[at].part.kind)))
  order
}

// Returns the pair whose judged figure is lowest, if that's below `limit`. A tie goes to the
// pair whose first element is listed first, and then whose second is.
fn best_pair(samples: [Sample], ohms: Quantity, elements: [Element], limit: F64) -> Pair? {
  require not samples.is_empty(), not limit.is_nan()

  claim is_best(result, samples, ohms, elements, limit)

  order = search_order(elements)
  mixed = order.map(at => elements[at])
  prove every element in mixed { is_listed(element, elements) }
  prove every element in elements { is_listed(element, mixed) }

  // The few trials that were the worst for earlier pairs rule out nearly every later pair, which
  // then needn't be tried across the whole band.
  var best: Pair? = none, best_rank = 0, to_beat = limit, hardest = List<Trial>()
  for row, first in mixed {
    for column, second in mixed {
      invariant if best is some(pair) {
        is_listed(pair.first, elements)
          and is_listed(pair.second, elements)
          and to_beat == judged_reflection(pair, samples, ohms)
          and to_beat < limit
      } else {
        to_beat == limit and best_rank == 0
      }

      invariant every a in mixed[..row] {
        every b in mixed {
          judged_reflection(Pair { first: a, second: b }, samples, ohms) >= to_beat
        }
      }

      invariant every b in mixed[..column] {
        judged_reflection(Pair { first, second: b }, samples, ohms) >= to_beat
      }

      if hardest.any(trial => trial.reflection(first, second, samples, ohms) > to_beat) { continue }

      // A pair that can at best tie is only worth trying if it's listed before the best so far.
      rank = order[row] * elements.size + order[column]
      is_earlier = rank < best_rank
      can_only_tie = hardest.any(trial => trial.reflection(first, second, samples, ohms) == to_beat)
      if can_only_tie and not is_earlier { continue }

      pair = Pair { first, second }
      worst = worst_trial(pair, samples, ohms)
      hardest.push_unique(worst)
      score = reflection_at(pair.at(worst.corner), samples[worst.at], ohms)
      if score < to_beat or (score == to_beat and is_earlier) {
        best = pair
        best_rank = rank
        to_beat = score
      }
    }
  }

  best
}
