import ./band { Band }
import ./circuit_model { Load, SomeLoad, SomePart, with_value }
import ./complex
import ./fixtures { in_series }
import ./network { Placement }
import ./stock { Limit }
import ./sweep { Sweep }
import ./tolerance { Tolerance }

const everywhere = Band { low: 1.0, high: 1e12 }

fn sweep_of(loads: [Load], reference_ohms: Quantity = 50.0) -> Sweep {
  Sweep { reference_ohms, samples: loads.map(load => load.sample(reference_ohms)) }
}

fn verdict_on(measured: Sweep, band: Band, parts: [Part]) -> Verdict {
  recommend(band.samples(measured), measured.reference_ohms, parts)
}

fn advice(loads: [Load], band: Band, stock_list: Str) -> Text {
  match verdict_on(sweep_of(loads), band, stock.parse(stock_list)) {
    :fit(Pair { first, second }) =>
      "{first.placement.name} {first.part}, {second.placement.name} {second.part}"
    :nothing_helps => "nothing helps"
    :only_if_exact => "only if exact"
    :total_reflection => "total reflection"
  }
}

// At 100 MHz, 39.8 nH is j25 ohms and 31.8 pF is -j50 ohms.
const low_load = Load { hertz: 100e6, resistance: 25.0, reactance: 0.0 }
const drawer = "10nH, 39nH, 150nH, 10pF, 33pF"

expect advice([low_load], everywhere, drawer) == "series 39 nH, parallel 33 pF"

test "two parts may go in the same way, and may have the same value" {
  short_whip = Load { hertz: 100e6, resistance: 50.0, reactance: -188.0 }
  expect advice([short_whip], everywhere, drawer) == "series 150 nH, series 150 nH"
}

test "one bad frequency counts if it's in the band, and not otherwise" {
  loads = [low_load, low_load, low_load, Load { hertz: 101e6, resistance: 100.0, reactance: 0.0 }]
  expect advice(loads, Band { low: 100e6, high: 101e6 }, drawer) == "nothing helps"
  expect advice(loads, Band { low: 100e6, high: 100.9e6 }, drawer) == "series 39 nH, parallel 33 pF"
}

test "nothing is offered for a perfect antenna, or from parts that do next to nothing" {
  expect advice([Load { ..low_load, resistance: 50.0 }], everywhere, drawer) == "nothing helps"
  expect advice([Load { ..low_load, reactance: -9.0 }], everywhere, "1pH, 1000mF")
    == "nothing helps"
  expect verdict_on(sweep_of([low_load]), everywhere, []) == :nothing_helps
}

// A huge capacitor in series, or a huge coil in parallel, does nothing, so these tie exactly.
test "a tie goes to series before parallel, and then to the value that's listed first" {
  whip = Load { hertz: 100e6, resistance: 50.0, reactance: -94.0 }
  expect advice([whip], everywhere, "1e21mH, 150nH, 1e21mF") == "series 150 nH, series 1 EF"
  expect advice([whip], everywhere, "1e21mH, 150nH") == "series 150 nH, parallel 1 EH"
  expect advice([whip], everywhere, "1e20mF, 1e21mF, 150nH") == "series 100 PF, series 150 nH"
  expect advice([whip], everywhere, "1e21mF, 1e20mF, 150nH") == "series 1 EF, series 150 nH"
}

// Parts could bring 1.5 nearer to 1, which would look like an improvement.
test "nothing is offered for an antenna that reflects everything, or more" {
  sample = Sample { hertz: 100e6, reflection: complex.one * each(1.0, -1.0, 1.5) }
  measured = Sweep { reference_ohms: 50.0, samples: [low_load.sample(50.0), sample] }
  expect verdict_on(measured, everywhere, stock.parse(drawer)) == :total_reflection
}

test "the verdict is that of trying every pair at every frequency in the model" (
  center: SomeLoad,
  drifts: [(i8, i8)],
  outside: SomeLoad,
  stocked: [SomePart; 5],
  other_reference: u8,
  percents: [u8; 5],
) {
  has_tolerances = each(false, true)
  parts =
    List.filled_by(5, at => stocked[at].within(if has_tolerances { percents[at] % 25 } else { 0 }))
  reference = each(50.0, 1.0 + F64(other_reference))
  var loads: List<Load> = [center.load()]
  for (megahertz, ohms) in drifts {
    hertz = center.load().hertz + F64(megahertz) * 1e6
    loads.push(Load { ..center.load(), hertz, reactance: center.load().reactance + F64(ohms) })
  }

  elements = parts.flat_map(part => Placement.all.map(placement => Element { placement, part }))
  lowest = circuit_model.best_reflection(loads, elements, reference)
  exact = stocked.flat_map(part => Placement.all.map(placement => part.placed(placement)))
  lowest_if_exact = circuit_model.best_reflection(loads, exact, reference)
  measured = sweep_of(loads + [Load { ..outside.load(), hertz: 3e9 }], reference)
  verdict = verdict_on(measured, Band { low: 1e6, high: 2e9 }, parts)
  if circuit_model.worst_reflection(loads, [], reference) - lowest > 0.001 {
    expect verdict is :fit(pair)
      and circuit_model.judged_reflection(loads, pair.first, pair.second, reference)
        .is_near(lowest, 1e-9)
  } else if circuit_model.worst_reflection(loads, [], reference) - lowest_if_exact > 0.001 {
    expect verdict == :only_if_exact
  } else {
    expect verdict == :nothing_helps
  }
}

test "a pair that's nearer on paper loses to one that's surer" {
  expect advice([low_load], everywhere, "36nH, 39nH, 33pF") == "series 39 nH, parallel 33 pF"
  expect advice([low_load], everywhere, "36nH, 39nH ±20%, 33pF") == "series 36 nH, parallel 33 pF"
  expect advice([low_load], everywhere, "39nH ±5%, 39nH ±2%, 39nH ±10%, 33pF")
    == "series 39 nH ±2%, parallel 33 pF"
}

test "tolerances are only blamed if exact parts would help" {
  near = Load { ..low_load, resistance: 50.0, reactance: -4.0 }
  expect advice([near], everywhere, "150nH, 18pF") == "series 150 nH, series 18 pF"
  expect advice([near], everywhere, each("150nH ±10%, 18pF", "150nH, 18pF ±10%")) == "only if exact"
  expect advice([near], everywhere, "150nH ±10%") == "nothing helps"
  expect advice([Load { ..near, resistance: 0.0 }], everywhere, "150nH ±10%, 18pF")
    == "total reflection"
}

test "of two ways to write one tolerance, the one that's listed first wins" {
  (first, second) = each(("39 nH ±7%", "39 nH ±2.73 nH"), ("39 nH ±2.73 nH", "39 nH ±7%"))
  expect advice([low_load], everywhere, "{first}, {second}, 33pF")
    == "series {first}, parallel 33 pF"
}

// The search only tries the limits, so this tries the values between them.
test "no values within the tolerances reflect more than the judged figure" (
  antenna: SomeLoad,
  parts: (SomePart, SomePart),
  percents: (u8, u8),
  other_reference: u8,
) {
  reference = 1.0 + F64(other_reference)
  first = Element { placement: each(Placement.all), part: parts.0.within(percents.0 % 100) }
  second = Element { placement: each(Placement.all), part: parts.1.within(percents.1 % 100) }
  judged = judged_reflection(Pair { first, second }, [antenna.load().sample(reference)], reference)
  for near in across(first) {
    for far in across(second) {
      expect circuit_model.worst_reflection([antenna.load()], [near, far], reference)
        <= judged + 1e-12
    }
  }
}

// Returns the element at evenly spaced values, with both limits and the marked value.
fn across(element: Element) -> List<Element> {
  Tolerance { low, high, .. } = element.part.tolerance else return [element]
  List.filled_by(13, step => with_value(element, low + (high - low) * F64(step) / 12.0))
}

// A huge capacitor in series does nothing at either limit.
test "a tie between limits goes to low, and one between frequencies to the lowest" {
  samples = [100e6, 101e6].map(hertz => Sample { hertz, reflection: complex.polar(0.5, 60.0) })
  (stock_list, first, second, at) = each(
    ("1e20mF ±5%, 1e20mF ±5%", Limit.low, Limit.low, 0),
    ("1nH ±5%, 1e20mF ±5%", Limit.high, Limit.low, 1),
    ("1e20mF ±5%, 1nH ±5%", Limit.low, Limit.high, 1),
  )

  expect judge(in_series(stock_list), samples, 50.0).trial
    == Trial { corner: Corner { first, second }, at }
}

// These coils are all but open circuits, so the reflections are 1 to within a few last bits.
test "a tie goes to the lowest frequency before the limits count, even if it's repeated" (
  points: [(i8, i8); 4],
) {
  samples = List.filled_by(4, at => Sample {
    hertz: 100e6 + 1e6 * F64(at / 2),
    reflection: complex.Complex { re: F64(points[at].0), im: F64(points[at].1) } / 200.0,
  })

  pair = in_series("70000mH ±10%, 30000mH ±10%")
  judged = judged_reflection(pair, samples, 50.0)
  var tied = List<(F64, Int, Int)>()
  for sample in samples {
    for first in Limit.all {
      for second in Limit.all {
        if reflection_at(pair.at(Corner { first, second }), sample, 50.0) == judged {
          tied.push((sample.hertz, Int(first), Int(second)))
        }
      }
    }
  }

  Trial { corner, at } = judge(pair, samples, 50.0).trial
  expect tied.min() == (F64(samples[at].hertz), Int(corner.first), Int(corner.second))
}

// Tries every pair across the whole band, in the order that settles ties.
fn first_best_pair(samples: [Sample], parts: [Part], limit: F64) -> Pair? {
  elements = Placement.all.flat_map(placement => parts.map(part => Element { placement, part }))
  var best: Pair? = none, lowest = limit
  for first in elements {
    for second in elements {
      judged = judged_reflection(Pair { first, second }, samples, 50.0)
      if judged < lowest {
        best = Pair { first, second }
        lowest = judged
      }
    }
  }

  best
}

// Most of these do nothing, so many pairs tie.
test "the search finds the same pair as trying each in turn, ties included" (
  antennas: [SomeLoad; 2],
  stocked: [SomePart; 3],
  seed: u8,
) {
  var parts = stock.parse("1e20mF ±5%, 1e20mF ±1%, 1e19mF, 1e20mH ±5%, 1e19mH ±5%")
    + stocked.map(part => part.within(2))
  if each(false, true) { parts = parts.map(part => part.marked()) }
  var rng = random.new(seed)
  rng.shuffle(edit parts)
  samples = antennas[..each(1, 2)].map(antenna => antenna.load().sample(50.0))
  offered = if recommend(samples, 50.0, parts) is :fit(pair) { pair } else { none }
  expect offered == first_best_pair(samples, parts, worst_reflection(none, samples, 50.0) - 0.001)
}
