// Finds the pair of stocked parts that best matches an antenna across a band.
import ./band { Band }
import ./network { Element, Pair }
import ./stock { Part }
import ./sweep { Sample, Sweep }
import ./units { Quantity }

// A pair has to lower the worst reflection by this much. With no margin, rounding could pass off
// parts that do nothing as an improvement.
pub const min_improvement = 0.001

pub type Verdict =
  | fit(Pair)
  | nothing_helps
  | total_reflection  // Somewhere in the band, the antenna takes no power, so no parts could help.

// Returns the magnitude of the reflection, with the pair fitted or with none. Dividing by zero
// gives NaN, which would drop out of a comparison unnoticed, so here it counts as infinite.
pub fn mismatch(pair: Pair?, sample: Sample, reference_ohms: Quantity) -> F64 {
  claim result >= 0.0

  magnitude = network.seen_reflection(pair, sample, reference_ohms).magnitude()
  if magnitude >= 0.0 { magnitude } else { F64.infinity() }
}

pub fn worst_sample(pair: Pair?, samples: [Sample], reference_ohms: Quantity) -> Sample {
  require not samples.is_empty()

  samples.max_by(sample => mismatch(pair, sample, reference_ohms)) else panic("there are samples")
}

pub fn recommend(measured: Sweep, band: Band, parts: [Part]) -> Verdict {
  samples = band.samples(measured)
  ohms = measured.reference_ohms
  bare = mismatch(none, worst_sample(none, samples, ohms), ohms)
  if bare >= 1.0 { return :total_reflection }
  if best_pair(samples, ohms, parts, bare - min_improvement) is some(pair) {
    :fit(pair)
  } else {
    :nothing_helps
  }
}

// Returns the pair whose worst reflection is lowest, if that's below `limit`. A tie goes to the
// pair that's tried first.
fn best_pair(samples: [Sample], ohms: Quantity, parts: [Part], limit: F64) -> Pair? {
  require not samples.is_empty()

  elements = parts.map(part => Element { placement: :series, part })
    + parts.map(part => Element { placement: :parallel, part })

  // The few samples that were the worst for earlier pairs rule out nearly every later pair, which
  // then needn't be tried across the whole band.
  var best: Pair? = none, to_beat = limit, hardest = List<Sample>()
  for first in elements {
    for second in elements {
      pair = Pair { first, second }
      if hardest.any(sample => mismatch(pair, sample, ohms) >= to_beat) { continue }

      worst = worst_sample(pair, samples, ohms)
      hardest.push_unique(worst)
      score = mismatch(pair, worst, ohms)
      if score < to_beat {
        best = pair
        to_beat = score
      }
    }
  }

  best
}
