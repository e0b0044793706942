// Finds the pair of stocked parts that best matches an antenna across a band.
import random
import ./network { Corner, Element, Pair, corners }
import ./stock { Part }
import ./sweep { Sample }
import ./units { Quantity }

// A pair has to lower the worst reflection by more than this. With no margin, rounding could pass
// off parts that do nothing as an improvement.
pub const min_improvement = 0.001

// A magnitude of exactly 1 in a file can come out up to this far from 1, depending on its angle.
pub const rounding = 1e-12

pub fn is_total(magnitude: F64) -> Bool { magnitude >= 1.0 - rounding }

pub type Verdict =
  | fit(Pair)
  | nothing_helps
  | only_if_exact     // No pair is sure to help, but one would if every part were exact.
  | total_reflection  // Somewhere in the band, the antenna takes no power, so no parts could help.

// Returns the magnitude of the reflection, with the pair fitted or with none. Dividing by zero
// gives NaN, which would drop out of a comparison unnoticed, so here it counts as infinite.
pub fn reflection_at(pair: Pair?, sample: Sample, reference_ohms: Quantity) -> F64 {
  spec seen = network.seen_reflection(pair, sample, reference_ohms).magnitude()

  claim result >= 0.0
  claim result == if seen.is_nan() { F64.infinity() } else { seen }

  magnitude = network.seen_reflection(pair, sample, reference_ohms).magnitude()
  if magnitude >= 0.0 { magnitude } else { F64.infinity() }
}

// Returns the position of the sample with the largest reflection.
pub fn find_worst(pair: Pair?, samples: [Sample], ohms: Quantity) -> Size {
  require not samples.is_empty()

  claim result < samples.size
  claim every sample in samples {
    reflection_at(pair, sample, ohms) <= reflection_at(pair, samples[result], ohms)
  }

  var worst = 0, largest = reflection_at(pair, samples[0], ohms)
  for at, sample in samples {
    invariant 0 <= worst < samples.size
      and identical(largest, reflection_at(pair, samples[worst], ohms))

    here = reflection_at(pair, sample, ohms)
    if here > largest {
      worst = at
      largest = here
    }
  }

  worst
}

// The worst reflection at the marked values, or that of the bare antenna.
pub fn worst_reflection(pair: Pair?, samples: [Sample], ohms: Quantity) -> F64 {
  require not samples.is_empty()

  claim result >= 0.0
  claim every sample in samples { reflection_at(pair, sample, ohms) <= result }
  claim any sample in samples { reflection_at(pair, sample, ohms) == result }

  reflection_at(pair, samples[find_worst(pair, samples, ohms)], ohms)
}

// A corner of a pair's tolerances, and the position of a sample.
pub data Trial { corner: Corner, at: Size }

// This takes the elements apart, since making a pair of them would copy their tolerances.
inline fn Trial.reflection(
  self,
  first: Element,
  second: Element,
  samples: [Sample],
  ohms: Quantity,
) -> F64 {
  require @at < samples.size

  claim result <= judged_reflection(Pair { first, second }, samples, ohms)

  exact = Pair { first: first.at(@corner.first), second: second.at(@corner.second) }
  reflection_at(exact, samples[@at], ohms)
}

// A pair's worst reflection with each part at either limit, and the trial that gives it.
pub data Judgment { reflection: F64, trial: Trial }

// If the samples are in order, a tie between trials goes to the lowest frequency, and then to the
// first corner.
pub fn judge(pair: Pair, samples: [Sample], ohms: Quantity) -> Judgment {
  require not samples.is_empty()

  claim result.trial.at < samples.size
  claim identical(
    result.reflection,
    reflection_at(pair.at(result.trial.corner), samples[result.trial.at], ohms),
  )

  claim every corner: Corner {
    every sample in samples {
      reflection_at(pair.at(corner), sample, ohms) <= result.reflection
    }
  }

  var worst = Trial { corner: corners[0], at: 0 }
  var largest = reflection_at(pair.at(corners[0]), samples[0], ohms)
  for done, corner in corners {
    invariant worst.at < samples.size
      and identical(largest, reflection_at(pair.at(worst.corner), samples[worst.at], ohms))
    invariant every tried in corners[..done] {
      if pair.has_corner(tried) {
        every sample in samples { reflection_at(pair.at(tried), sample, ohms) <= largest }
      }
    }

    if not pair.has_corner(corner) { continue }
    at = find_worst(pair.at(corner), samples, ohms)
    here = reflection_at(pair.at(corner), samples[at], ohms)
    if here > largest or (here == largest and samples[at].hertz < samples[worst.at].hertz) {
      worst = Trial { corner, at }
      largest = here
    }
  }

  Judgment { reflection: largest, trial: worst }
}

// What a pair is judged by, which is its worst reflection with each part at either limit.
pub fn judged_reflection(pair: Pair, samples: [Sample], ohms: Quantity) -> F64 {
  require not samples.is_empty()

  claim result >= 0.0
  claim every corner: Corner {
    every sample in samples { reflection_at(pair.at(corner), sample, ohms) <= result }
  }

  claim if pair.is_exact() { result == worst_reflection(pair, samples, ohms) }
  claim any corner: Corner {
    any sample in samples { reflection_at(pair.at(corner), sample, ohms) == result }
  }

  judge(pair, samples, ohms).reflection
}

spec fn is_stocked(element: Element, parts: [Part]) -> Bool {
  any part in parts { identical(part, element.part) }
}

pub spec fn uses_stock(pair: Pair, parts: [Part]) -> Bool {
  is_stocked(pair.first, parts) and is_stocked(pair.second, parts)
}

// `samples` are the measurements in the band, and `ohms` is their reference impedance.
pub fn recommend(samples: [Sample], ohms: Quantity, parts: [Part]) -> Verdict {
  require not samples.is_empty()

  spec bare = worst_reflection(none, samples, ohms)

  claim (result is :total_reflection) == (bare >= 1.0 - rounding)

  // An offered pair is in stock, improves on the bare antenna, and is as good as any other.
  claim if result is :fit(pair) { uses_stock(pair, parts) }
  claim if result is :fit(pair) {
    judged_reflection(pair, samples, ohms) < bare - min_improvement
  }

  claim if result is :fit(pair) {
    every other: Pair {
      if uses_stock(other, parts) {
        judged_reflection(other, samples, ohms) >= judged_reflection(pair, samples, ohms)
      }
    }
  }

  // A pair that would help is never missed.
  claim if result is :nothing_helps | :only_if_exact {
    every other: Pair {
      if uses_stock(other, parts) {
        judged_reflection(other, samples, ohms) >= bare - min_improvement
      }
    }
  }

  // Tolerances are blamed just when some pair would help at its marked values.
  claim if result is :only_if_exact {
    any other: Pair {
      uses_stock(other, parts.map(part => part.marked()))
        and judged_reflection(other, samples, ohms) < bare - min_improvement
    }
  }

  claim if result is :nothing_helps {
    every other: Pair {
      if uses_stock(other, parts.map(part => part.marked())) {
        judged_reflection(other, samples, ohms) >= bare - min_improvement
      }
    }
  }

  // Whatever the margin, no frequency ends up as bad as the bare antenna's worst, or reflects all.
  claim if result is :fit(pair) {
    every corner: Corner {
      every sample in samples {
        reflection_at(pair.at(corner), sample, ohms) < bare
          and reflection_at(pair.at(corner), sample, ohms) < 1.0
      }
    }
  }

  unmatched = worst_reflection(none, samples, ohms)
  if is_total(unmatched) { return :total_reflection }
  limit = unmatched - min_improvement
  prove limit <= unmatched
  elements = placed(parts)
  best = best_pair(samples, ohms, elements, limit)

  prove every other: Pair {
    if uses_stock(other, parts) {
      is_listed(other.first, elements) and is_listed(other.second, elements)
    }
  }

  if best is some(pair) { return :fit(pair) }
  if parts.all(part => part.is_exact()) { return :nothing_helps }
  if_exact = best_pair(samples, ohms, placed(parts.map(part => part.marked())), limit)
  if if_exact is none { :nothing_helps } else { :only_if_exact }
}

spec fn is_listed(element: Element, elements: [Element]) -> Bool {
  any listed in elements { identical(listed, element) }
}

// Returns each part in series, and each in parallel.
fn placed(parts: [Part]) -> List<Element> {
  claim every element: Element { is_listed(element, result) == is_stocked(element, parts) }

  parts.map(part => Element { placement: :series, part })
    + parts.map(part => Element { placement: :parallel, part })
}

// No two of the elements do better than the pair, which is made of them and is below the limit. If
// there's no pair, no two are below the limit.
spec fn is_best(
  best: Pair?,
  samples: [Sample],
  ohms: Quantity,
  elements: [Element],
  limit: F64,
) -> Bool {
  require not samples.is_empty()

  lowest = if best is some(pair) { judged_reflection(pair, samples, ohms) } else { limit }
  (if best is some(pair) {
    is_listed(pair.first, elements) and is_listed(pair.second, elements) and lowest < limit
  })
    and every first in elements {
      every second in elements {
        judged_reflection(Pair { first, second }, samples, ohms) >= lowest
      }
    }
}

// An element, and its position in the list that the search was given.
data Candidate { element: Element, position: Size }

// Returns the elements in the order to try them. Each pair that's the best so far is tried across
// the whole band. In a sorted stock list there can be thousands of those, but in a shuffled one
// there are few.
fn search_order(elements: [Element]) -> List<Candidate> {
  claim every candidate in result { is_listed(candidate.element, elements) }
  claim every element in elements {
    any candidate in result { identical(candidate.element, element) }
  }

  var order: List<Size> = List.filled_by(elements.size, at => at), rng = random.new(0)
  rng.shuffle(edit order)

  // Elements that share a formula stay together, so that the processor can predict which is next.
  order.sort_by(at => (Int(elements[at].placement), Int(elements[at].part.kind)))
  order.map(position => Candidate { element: elements[position], position })
}

fn pair_of(first: Candidate, second: Candidate) -> Pair {
  Pair { first: first.element, second: second.element }
}

// The best pair so far, and the positions of its two elements.
data Leader { pair: Pair, positions: (Size, Size) }

data Search {
  to_beat: F64,  // The leader's judged figure, or the limit until there's a leader.
  leader: Leader? = none,
  hardest: List<Trial> = [],  // The worst trial of each pair that's been judged in full.
}

// A tie with the leader goes to the pair that's listed earlier. A tie with the limit never wins.
fn Search.would_lead(self, first: Candidate, second: Candidate, reflection: F64) -> Bool {
  if reflection > @to_beat { return false }  // This is first for speed, as nearly every pair loses.
  if reflection < @to_beat { return true }
  @leader is some(leader) and (first.position, second.position) < leader.positions
}

// A pair's judged figure is at least its reflection in any one trial. So the few hardest trials
// rule out nearly every pair, which then needn't be tried across the whole band.
fn Search.rules_out(
  self,
  first: Candidate,
  second: Candidate,
  samples: [Sample],
  ohms: Quantity,
) -> Bool {
  @hardest.any(trial => {
    not @would_lead(first, second, trial.reflection(first.element, second.element, samples, ohms))
  })
}

fn Search.judge_in_full(
  edit self,
  first: Candidate,
  second: Candidate,
  samples: [Sample],
  ohms: Quantity,
) {
  require not samples.is_empty()

  pair = pair_of(first, second)
  Judgment { reflection, trial } = judge(pair, samples, ohms)
  @hardest.push_unique(trial)
  if @would_lead(first, second, reflection) {
    @to_beat = reflection
    @leader = Leader { pair, positions: (first.position, second.position) }
  }
}

// Returns the pair whose judged figure is lowest, if that's below `limit`. A tie goes to the
// pair whose first element is listed first, and then whose second is.
fn best_pair(samples: [Sample], ohms: Quantity, elements: [Element], limit: F64) -> Pair? {
  require not samples.is_empty(), not limit.is_nan()

  claim is_best(result, samples, ohms, elements, limit)

  candidates = search_order(elements)
  var search = Search { to_beat: limit }
  for row, first in candidates {
    for column, second in candidates {
      invariant if search.leader is some(Leader { pair, .. }) {
        is_listed(pair.first, elements)
          and is_listed(pair.second, elements)
          and search.to_beat == judged_reflection(pair, samples, ohms)
          and search.to_beat < limit
      } else {
        search.to_beat == limit
      }

      invariant every a in candidates[..row] {
        every b in candidates {
          judged_reflection(pair_of(a, b), samples, ohms) >= search.to_beat
        }
      }

      invariant every b in candidates[..column] {
        judged_reflection(pair_of(first, b), samples, ohms) >= search.to_beat
      }

      if not search.rules_out(first, second, samples, ohms) {
        search.judge_in_full(first, second, samples, ohms)
      }
    }
  }

  search.leader?.pair
}
