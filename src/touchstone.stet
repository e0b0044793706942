// Reads a one-port Touchstone file (.s1p, version 1), which is what network analyzers save.
import ./complex { Complex }
import ./line_error
import ./sweep { Sample, Sweep }
import ./units { Quantity }

// The cases of these two are named as the option line names them.
type Parameter = s | z | y
type Notation = ri | ma | db

// The defaults are Touchstone's.
data Options {
  frequency_power: i8 = 9,
  parameter: Parameter = :s,
  notation: Notation = :ma,
  reference_ohms: Quantity = 50.0,
}

table Problem     | message: Str {
  version_2       | "Touchstone 2 keywords aren't supported, so save the sweep as version 1"
  no_options      | "expected an option line, such as '# MHz S RI R 50', before the data"
  second_options  | "there's a second option line"
  unknown_option  | "the options are Hz, kHz, MHz or GHz; S, Z or Y; RI, MA or DB; and R with the ohms"
  repeated_option | "the option line sets the same thing twice"
  bad_reference   | "R has to be followed by a resistance from 1e-18 to 1e18 ohms"
  bad_columns     | "expected a frequency and two numbers, as in a one-port file"
  bad_frequency   | "the frequency has to be a number from 1e-18 to 1e18 Hz"
  bad_number      | "a measurement isn't a number"
  negative_size   | "a magnitude is negative, so the option line may name the wrong format"
  huge_reflection | "the reflection is too large to work with"
}

// Like the range of a Quantity, this keeps later arithmetic from overflowing.
const max_reflection = 1e18

// Returns the samples in order of frequency, without any at 0 Hz. There's at least one.
pub fn parse(text: Str) -> Sweep {
  claim if succeeds { not result.samples.is_empty() }
  claim if succeeds {
    every at in 1..result.samples.size { result.samples[at - 1].hertz <= result.samples[at].hertz }
  }

  var options: Options? = none, samples = List<Sample>(), skipped_at_zero = 0
  for index, line in text.lines() {
    content = line.cut('!').0.trim()
    if content.is_empty() { continue }

    {
      if content.starts_with("[") { fail Problem.version_2 }
      if content.strip_prefix("#") is some(words) {
        if options is not none { fail Problem.second_options }
        options = parse_options(words)
      } else if parse_sample(content, options else fail Problem.no_options) is some(sample) {
        samples.push(sample)
      } else {
        skipped_at_zero += 1
      }
    } catch problem {
      fail line_error.at(index + 1, problem.message)
    }
  }

  if options is some(found) and not samples.is_empty() {
    samples.sort_by(sample => sample.hertz)
    return Sweep { reference_ohms: found.reference_ohms, samples, skipped_at_zero }
  }

  fail line_error.whole_file("there are no measurements")
}

type Setting = unit | parameter | notation | reference

fn parse_options(line: Str) -> Options {
  lower = line.lower_ascii()
  var options = Options {}, seen = Set<Setting>(), words = lower.words()
  while words.next() is some(word) {
    setting: Setting = if units.frequency_power(word) is some(power) {
      options.frequency_power = power
      :unit
    } else if Parameter.from_name(word) is some(parameter) {
      options.parameter = parameter
      :parameter
    } else if Notation.from_name(word) is some(notation) {
      options.notation = notation
      :notation
    } else if word == "r" {
      ohms = words.next() else fail Problem.bad_reference
      options.reference_ohms = units.parse_scaled(ohms, 0) else fail Problem.bad_reference
      :reference
    } else {
      fail Problem.unknown_option
    }

    if seen.has(setting) { fail Problem.repeated_option }
    seen.add(setting)
  }

  options
}

// Returns none for a measurement at 0 Hz, whatever its two numbers are.
fn parse_sample(line: Str, options: Options) -> Sample? {
  [frequency, first_text, second_text] = line.words().list() else fail Problem.bad_columns
  scaled = units.parse_frequency(frequency, options.frequency_power)
  if scaled is none and not units.is_exactly_zero(frequency) { fail Problem.bad_frequency }
  first = first_text.to_float() else fail Problem.bad_number
  second = second_text.to_float() else fail Problem.bad_number
  hertz = try scaled

  value = match options.notation {
    :ri => Complex { re: first, im: second }
    :ma if first < 0.0 => fail Problem.negative_size
    :ma => complex.polar(first, second)
    :db => complex.polar(F64(10).pow(first / 20.0), second)
  }

  // Version 1 files hold impedances and admittances already normalized to the reference.
  reflection = match options.parameter {
    :s => value
    :z => complex.reflection_of(value)
    :y => -complex.reflection_of(value)
  }

  // This refuses NaN too, which is what an impedance of exactly -1 gives.
  if not (reflection.magnitude() <= max_reflection) { fail Problem.huge_reflection }
  Sample { hertz, reflection }
}
