import ./band { Band }
import ./circuit_model { Load, SomeLoad, SomePart }
import ./complex
import ./network { Placement }
import ./stock
import ./sweep { Sweep }

const everywhere = Band { low: 1.0, high: 1e12 }

fn sweep_of(loads: [Load]) -> Sweep {
  Sweep { reference_ohms: 50.0, samples: loads.map(load => load.sample(50.0)) }
}

fn verdict_on(measured: Sweep, band: Band, parts: [Part]) -> Verdict {
  recommend(band.samples(measured), measured.reference_ohms, parts)
}

fn advice(loads: [Load], band: Band, stock_list: Str) -> Text {
  match verdict_on(sweep_of(loads), band, stock.parse(stock_list)) {
    :fit(Pair { first, second }) =>
      "{first.placement.name} {first.part}, {second.placement.name} {second.part}"
    :nothing_helps => "nothing helps"
    :total_reflection => "total reflection"
  }
}

// At 100 MHz, 39.8 nH is j25 ohms and 31.8 pF is -j50 ohms.
const low_load = Load { hertz: 100e6, resistance: 25.0, reactance: 0.0 }
const drawer = "10nH, 39nH, 150nH, 10pF, 33pF"

expect advice([low_load], everywhere, drawer) == "series 39 nH, parallel 33 pF"

test "two parts may go in the same way, and may have the same value" {
  short_whip = Load { hertz: 100e6, resistance: 50.0, reactance: -188.0 }
  expect advice([short_whip], everywhere, drawer) == "series 150 nH, series 150 nH"
}

test "one bad frequency counts if it's in the band, and not otherwise" {
  loads = [low_load, low_load, low_load, Load { hertz: 101e6, resistance: 100.0, reactance: 0.0 }]
  expect advice(loads, Band { low: 100e6, high: 101e6 }, drawer) == "nothing helps"
  expect advice(loads, Band { low: 100e6, high: 100.9e6 }, drawer) == "series 39 nH, parallel 33 pF"
}

test "nothing is offered for a perfect antenna, or from parts that do next to nothing" {
  expect advice([Load { ..low_load, resistance: 50.0 }], everywhere, drawer) == "nothing helps"
  expect advice([Load { ..low_load, reactance: -9.0 }], everywhere, "1pH, 1F") == "nothing helps"
  expect verdict_on(sweep_of([low_load]), everywhere, []) == :nothing_helps
}

// Parts could bring 1.5 nearer to 1, which would look like an improvement.
test "nothing is offered for an antenna that reflects everything, or more" {
  sample = Sample { hertz: 100e6, reflection: complex.one * each(1.0, -1.0, 1.5) }
  measured = Sweep { reference_ohms: 50.0, samples: [low_load.sample(50.0), sample] }
  expect verdict_on(measured, everywhere, stock.parse(drawer)) == :total_reflection
}

fn model_worst(loads: [Load], elements: [Element]) -> F64 {
  var worst = 0.0
  for load in loads {
    var seen = load
    for element in elements { seen = seen.fitted(element) }
    point = seen.reflection(50.0)
    worst = max(worst, point.re.hypot(point.im))
  }

  worst
}

test "the verdict is that of trying every pair at every frequency in the model" (
  center: SomeLoad,
  drifts: [(i8, i8)],
  outside: SomeLoad,
  stocked: [SomePart; 5],
) {
  var loads: List<Load> = [center.load()]
  for (megahertz, ohms) in drifts {
    hertz = center.load().hertz + F64(megahertz) * 1e6
    loads.push(Load { ..center.load(), hertz, reactance: center.load().reactance + F64(ohms) })
  }

  elements = stocked.flat_map(part => Placement.all.map(placement => part.placed(placement)))
  var lowest = F64.infinity()
  for first in elements {
    for second in elements { lowest = min(lowest, model_worst(loads, [first, second])) }
  }

  measured = sweep_of(loads + [Load { ..outside.load(), hertz: 3e9 }])
  verdict = verdict_on(measured, Band { low: 1e6, high: 2e9 }, stocked.map(part => part.part()))
  if model_worst(loads, []) - lowest > 0.001 {
    expect verdict is :fit(pair)
      and model_worst(loads, [pair.first, pair.second]).is_near(lowest, 1e-9)
  } else {
    expect verdict == :nothing_helps
  }
}
