import ./band { Band }
import ./circuit_model { Load, SomeLoad, SomePart, best_reflection, worst_reflection }
import ./complex
import ./network { Placement }
import ./stock
import ./sweep { Sweep }

const everywhere = Band { low: 1.0, high: 1e12 }

fn sweep_of(loads: [Load], reference_ohms: Quantity = 50.0) -> Sweep {
  Sweep { reference_ohms, samples: loads.map(load => load.sample(reference_ohms)) }
}

fn verdict_on(measured: Sweep, band: Band, parts: [Part]) -> Verdict {
  recommend(band.samples(measured), measured.reference_ohms, parts)
}

fn advice(loads: [Load], band: Band, stock_list: Str) -> Text {
  match verdict_on(sweep_of(loads), band, stock.parse(stock_list)) {
    :fit(Pair { first, second }) =>
      "{first.placement.name} {first.part}, {second.placement.name} {second.part}"
    :nothing_helps => "nothing helps"
    :total_reflection => "total reflection"
  }
}

// At 100 MHz, 39.8 nH is j25 ohms and 31.8 pF is -j50 ohms.
const low_load = Load { hertz: 100e6, resistance: 25.0, reactance: 0.0 }
const drawer = "10nH, 39nH, 150nH, 10pF, 33pF"

expect advice([low_load], everywhere, drawer) == "series 39 nH, parallel 33 pF"

test "two parts may go in the same way, and may have the same value" {
  short_whip = Load { hertz: 100e6, resistance: 50.0, reactance: -188.0 }
  expect advice([short_whip], everywhere, drawer) == "series 150 nH, series 150 nH"
}

test "one bad frequency counts if it's in the band, and not otherwise" {
  loads = [low_load, low_load, low_load, Load { hertz: 101e6, resistance: 100.0, reactance: 0.0 }]
  expect advice(loads, Band { low: 100e6, high: 101e6 }, drawer) == "nothing helps"
  expect advice(loads, Band { low: 100e6, high: 100.9e6 }, drawer) == "series 39 nH, parallel 33 pF"
}

test "nothing is offered for a perfect antenna, or from parts that do next to nothing" {
  expect advice([Load { ..low_load, resistance: 50.0 }], everywhere, drawer) == "nothing helps"
  expect advice([Load { ..low_load, reactance: -9.0 }], everywhere, "1pH, 1F") == "nothing helps"
  expect verdict_on(sweep_of([low_load]), everywhere, []) == :nothing_helps
}

// A huge capacitor in series, or a huge coil in parallel, does nothing, so these tie exactly.
test "a tie goes to series before parallel, and then to the value that's listed first" {
  whip = Load { hertz: 100e6, resistance: 50.0, reactance: -94.0 }
  expect advice([whip], everywhere, "1e18H, 150nH, 1e18F") == "series 150 nH, series 1 EF"
  expect advice([whip], everywhere, "1e18H, 150nH") == "series 150 nH, parallel 1 EH"
  expect advice([whip], everywhere, "1e17F, 1e18F, 150nH") == "series 100 PF, series 150 nH"
  expect advice([whip], everywhere, "1e18F, 1e17F, 150nH") == "series 1 EF, series 150 nH"
}

// Parts could bring 1.5 nearer to 1, which would look like an improvement.
test "nothing is offered for an antenna that reflects everything, or more" {
  sample = Sample { hertz: 100e6, reflection: complex.one * each(1.0, -1.0, 1.5) }
  measured = Sweep { reference_ohms: 50.0, samples: [low_load.sample(50.0), sample] }
  expect verdict_on(measured, everywhere, stock.parse(drawer)) == :total_reflection
}

test "the verdict is that of trying every pair at every frequency in the model" (
  center: SomeLoad,
  drifts: [(i8, i8)],
  outside: SomeLoad,
  stocked: [SomePart; 5],
  other_reference: u8,
) {
  reference = each(50.0, 1.0 + F64(other_reference))
  var loads: List<Load> = [center.load()]
  for (megahertz, ohms) in drifts {
    hertz = center.load().hertz + F64(megahertz) * 1e6
    loads.push(Load { ..center.load(), hertz, reactance: center.load().reactance + F64(ohms) })
  }

  elements = stocked.flat_map(part => Placement.all.map(placement => part.placed(placement)))
  lowest = best_reflection(loads, elements, reference)
  measured = sweep_of(loads + [Load { ..outside.load(), hertz: 3e9 }], reference)
  verdict = verdict_on(measured, Band { low: 1e6, high: 2e9 }, stocked.map(part => part.part()))
  if worst_reflection(loads, [], reference) - lowest > 0.001 {
    expect verdict is :fit(pair)
      and worst_reflection(loads, [pair.first, pair.second], reference).is_near(lowest, 1e-9)
  } else {
    expect verdict == :nothing_helps
  }
}
