// A whole run's files, and the report that it has to print, worked out in ohms by the circuit
// model.
import ./circuit_model {
  Load, SomeLoad, SomePart, best_reflection, combinations, judged_reflection, with_value,
  worst_reflection,
}
import ./network { Element, Placement }
import ./stock { Part }
import ./text_reader { between, number }

// The loads are in order of frequency, and all but the first and the last are in the band.
pub data Job { reference_ohms: F64, loads: List<Load>, parts: List<Part>, span: Span? = none }

// The edges are in hertz.
pub data Span { low: F64, high: F64 }

// The steps are uneven, so that the band's middle frequency isn't its middle measurement.
const offsets_megahertz = [-30.0, -10.0, -9.0, -8.0, 1.0, 10.0, 30.0]

pub fn dipole(reference_ohms: F64) -> Job {
  coils = [2.2e-9, 5.6e-9, 12e-9, 22e-9].map(value => Part { kind: :coil, value })
  capacitors = [1e-12, 2.2e-12, 4.7e-12, 10e-12].map(value => Part { kind: :capacitor, value })
  loads = offsets_megahertz.map(offset => {
    Load {
      hertz: (868.0 + offset) * 1e6,
      resistance: 36.0 + 0.1 * offset,
      reactance: offset - 25.0,
    }
  })

  Job { reference_ohms, loads, parts: coils + capacitors }
}

pub data SomeJob { reference: u8, center: SomeLoad, drifts: [i8; 7], stocked: [SomePart; 4] }

pub fn SomeJob.job(self) -> Job {
  center = @center.load()
  loads = List.filled_by(7, at => Load {
    hertz: center.hertz + offsets_megahertz[at] * 1e6,
    resistance: center.resistance,
    reactance: center.reactance + F64(@drifts[at]) / 4.0,
  })

  Job {
    reference_ohms: 1.0 + 1.25 * F64(@reference),
    loads,
    parts: @stocked.map(part => part.part()),
  }
}

// About a quarter of the parts stay exact.
pub fn SomeJob.with_tolerances(self, percents: [u8; 4]) -> Job {
  parts =
    List.filled_by(4, at => @stocked[at].within(Int(percents[at]) % 4 * (1 + percents[at] / 32)))
  Job { ..@job(), parts }
}

// Each edge is on a measurement, or half a megahertz to one side. So the span may reach past the
// sweep, cut into the band or miss it.
pub fn Job.with_span(self, edges: [u8; 2]) -> Job {
  hertz = edges.map(edge => @loads[Int(edge) % 7].hertz + F64(Int(edge) / 7 % 3 - 1) * 0.5e6)
  Job { ..self, span: Span { low: min(hertz[0], hertz[1]), high: max(hertz[0], hertz[1]) } }
}

// The measurements are written from the highest frequency down, since any order has to do.
pub fn Job.sweep_file(self) -> Text {
  var file = "# Hz S RI R {@reference_ohms}\n"
  for load in @loads.reversed() {
    point = load.reflection(@reference_ohms)
    file.add("{load.hertz} {point.re} {point.im}\n")
  }

  file
}

pub fn Job.stock_file(self) -> Text {
  @parts
    .map(
      part => "{part.value}{if part.kind is :coil { "H" } else { "F" }}{part.tolerance?.label else ""}"
    )
    .join("\n")
}

pub fn Job.in_band(self) -> List<Load> { @loads[1..@loads.size - 1] }

// The load that's nearest the middle of the band, going by the offsets.
pub fn Job.middle(self) -> Load { @loads[4] }

pub fn Job.band_option(self) -> Text { "{@loads[1].hertz}-{@loads[@loads.size - 2].hertz}Hz" }

pub fn Job.span_option(self) -> Text {
  if @span is some(span) { " --span {span.low}-{span.high}Hz" } else { "" }
}

// Returns the band's loads, and the two beside it unless they're outside the span.
pub fn Job.staying(self) -> List<Load> {
  span = @span else return @loads
  @loads[..1].filter(load => span.low <= load.hertz <= span.high)
    + @in_band()
    + @loads[@loads.size - 1..].filter(load => span.low <= load.hertz <= span.high)
}

fn Job.elements(self) -> List<Element> {
  @parts.flat_map(part => Placement.all.map(placement => Element { placement, part }))
}

pub fn Job.worst(self, fitted: [Element]) -> F64 {
  worst_reflection(@in_band(), fitted, @reference_ohms)
}

fn Job.best(self) -> F64 { best_reflection(@in_band(), @elements(), @reference_ohms) }

pub fn Job.is_helped(self) -> Bool { @worst([]) - @best() > 0.001 }

fn Job.is_helped_if_exact(self) -> Bool {
  exact = @elements().map(element => with_value(element, element.part.value))
  @worst([]) - best_reflection(@in_band(), exact, @reference_ohms) > 0.001
}

pub fn Job.judged(self, fitted: [Element]) -> F64 {
  judged_reflection(@in_band(), fitted[0], fitted[1], @reference_ohms)
}

pub fn has_tolerance(fitted: [Element]) -> Bool {
  fitted.any(element => element.part.tolerance is not none)
}

fn is_rounded(text: Str, exact: F64, places: Int) -> Bool {
  text.cut('.').1?.size == places and number(text).is_near(exact, 0.500001 / F64(10).powi(places))
}

fn read_hertz(text: Str) -> F64 {
  (frequency, unit) = text.cut(' ')
  expect unit == "MHz" or unit == "GHz"
  number(frequency) * if unit == "MHz" { 1e6 } else { 1e9 }
}

fn Job.expect_figures(self, line: Str, label: Str, fitted: [Element]) {
  worst = @worst(fitted)
  expect line.starts_with(label)
  expect is_rounded(between(line, "worst reflection ", " at "), worst, 3)
  expect is_rounded(between(line, "(SWR ", ","), (1.0 + worst) / (1.0 - worst), 2)
  loss = between(line, "return loss ", " dB)")
  expect if loss == "∞" { worst < 1e-15 } else { is_rounded(loss, -20.0 * worst.log10(), 1) }

  hertz = read_hertz(between(line, " at ", " ("))
  named = @in_band().filter(load => load.hertz.is_near(hertz, 1.0))
  expect named.size == 1 and worst_reflection(named, fitted, @reference_ohms).is_near(worst, 1e-9)
}

fn Job.stocked_element(self, words: Str) -> Element {
  @elements().first_where(element => {
    words == "{element.part} in {if element.placement is :series { "series" } else { "parallel" }}"
  }) else panic("'{words}' isn't in stock")
}

// Going by the offsets, two gaps each take 9 of the band's 20 MHz, and the lower one is named.
pub fn Job.expect_gap_warning(self, warning: Str) {
  (low, high) = (between(warning, " between ", " and "), between(warning, " and ", ","))
  expect warning == "Nothing was measured between {low} and {high}, so sweep the band more finely."
  expect read_hertz(low).is_near(@loads[3].hertz, 1.0)
  expect read_hertz(high).is_near(@loads[4].hertz, 1.0)
}

pub fn Job.left_out(self) -> Int { @loads.size - @staying().size }

fn Job.expect_span_line(self, line: Str) {
  span = @span else panic("only a span leaves anything out")
  expect read_hertz(between(line, "Span:    ", " - ")).is_near(span.low, 1.0)
  expect read_hertz(between(line, " - ", ", ")).is_near(span.high, 1.0)
  expect line.ends_with(
    if @left_out() == 1 { ", 1 measurement left out" } else { ", 2 measurements left out" }
  )
}

// A job's report ends with one warning, and its second line is the span's if one is due. Returns
// the other lines.
pub fn Job.main_lines(self, report: Str) -> List<Str> {
  var lines = report.lines()
  _ = lines.pop()
  if @left_out() > 0 { _ = lines.remove(1) }
  lines
}

// Returns the elements that the report says to fit, which are two or none.
pub fn Job.expect_report(self, report: Str) -> List<Element> {
  printed = report.lines()
  @expect_gap_warning(printed.last()?.strip_prefix("Warning: ") else panic("there's no warning"))
  if @left_out() > 0 { @expect_span_line(printed[1]) }

  lines = @main_lines(report)
  expect lines[0].starts_with("Band: ") and lines[0].ends_with(", 5 measurements")
  @expect_figures(lines[1], "Bare:", [])
  if not @is_helped() {
    reason = if @is_helped_if_exact() {
      "No pair in stock is sure to help, though one would with exact parts."
    } else {
      "No pair in stock lowers the worst reflection by more than 0.001."
    }

    expect lines[2..] == [reason]
    return []
  }

  advice = lines[lines.size - 1].trim_prefix("From the antenna, fit ").trim_suffix(".")
  fitted = advice.split_text(", then ").map(words => @stocked_element(words))
  expect fitted.size == 2 and @judged(fitted).is_near(@best(), 1e-9)
  @expect_figures(lines[2], "Matched:", fitted)
  expect lines.size == if has_tolerance(fitted) { 5 } else { 4 }
  if has_tolerance(fitted) {
    named = combinations(fitted[0], fitted[1])
        .first_where(combination => lines[3].ends_with("), {combination.words}"))
      else panic("'{lines[3]}' names no limits of this pair")
    expect @worst(named.elements).is_near(@best(), 1e-9)
    @expect_figures(lines[3], "Limits:  ", named.elements)
  }

  fitted
}
