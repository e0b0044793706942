// Lays out the chart's curved grid. Every line of it heads for the open-circuit point, where they
// would all merge, so each stops on a crossing line while it's still clear of its neighbors.
import ./complex { Complex }

pub type Family = resistance | reactance

// A line on which one part of the normalized impedance is `value`, while the other runs from 0 to
// `end`. It stands for its mirror image below the axis too.
pub data Line { family: Family, value: F64, end: F64, is_major: Bool }

// The outermost lines of the two families end on each other, which gives the rest somewhere to end.
const outermost = 20.0

// Earlier lines get the first claim on the room.
const majors = [10.0, 5.0, 2.0, 1.0, 3.0, 0.5, 0.2]

// The minor lines between two majors all end together, so that the grid thins out in even blocks.
// Each of these is in hundredths, so that a value that two rows share is exactly equal.
data Subdivision { from: Int, to: Int, step: Int }

const subdivisions = [
  Subdivision { from: 500, to: 1000, step: 250 },
  Subdivision { from: 300, to: 500, step: 100 },
  Subdivision { from: 300, to: 500, step: 50 },
  Subdivision { from: 200, to: 300, step: 50 },
  Subdivision { from: 200, to: 300, step: 25 },
  Subdivision { from: 100, to: 200, step: 50 },
  Subdivision { from: 100, to: 200, step: 25 },
  Subdivision { from: 50, to: 100, step: 10 },
  Subdivision { from: 20, to: 50, step: 10 },
  Subdivision { from: 20, to: 50, step: 5 },
  Subdivision { from: 0, to: 20, step: 10 },
  Subdivision { from: 0, to: 20, step: 5 },
]

// Returns the place on the chart where the other part of the impedance is `along`.
pub fn Line.point(self, along: F64) -> Complex {
  complex.reflection_of(match @family {
    :resistance => Complex { re: @value, im: along }
    :reactance => Complex { re: along, im: @value }
  })
}

pub fn Line.radius(self) -> F64 {
  match @family {
    :resistance => 1.0 / (1.0 + @value)
    :reactance => 1.0 / @value
  }
}

// Returns the distance from a point to the whole circle that this line lies on.
fn Line.distance(self, point: Complex) -> F64 {
  center = match @family {
    :resistance => Complex { re: 1.0 - @radius(), im: 0.0 }
    :reactance => Complex { re: 1.0, im: @radius() }
  }

  ((point - center).magnitude() - @radius()).abs()
}

// Lines of one family only get closer as they go, so it's enough to look at this one's end.
fn Line.is_clear_of(self, others: [Line], min_gap: F64) -> Bool {
  tip = @point(@end)
  to_border = match @family {
    :resistance => 1.0 - tip.magnitude()  // the rim
    :reactance => tip.im                  // the axis
  }

  to_border >= min_gap and others.all(other => {
    other.family != @family or other.value == @value or other.distance(tip) >= min_gap
  })
}

// Adds lines at these values, out to the farthest major line that crosses them all while they're
// still `min_gap` apart. If there's no such line, they're left out.
fn add_block(edit lines: List<Line>, family: Family, values: [F64], is_major: Bool, min_gap: F64) {
  stops = lines.filter(
    line => line.is_major and line.family != family and values.all(value => value <= line.end)
  )
  for stop in stops.sorted_by(line => -line.value) {
    block = values.map(value => Line { family, value, end: stop.value, is_major })
    if block.all(line => line.is_clear_of(lines, min_gap) and line.is_clear_of(block, min_gap)) {
      lines.extend(block)
      return
    }
  }
}

// A gap as a share of the chart's radius. A much larger one would crowd out the major lines.
pub type Gap = F64 where 0.0 < it <= 0.025

// Returns every line apart from the rim and the axis.
pub fn lay_out(min_gap: Gap) -> List<Line> {
  var lines =
    Family.all.map(family => Line { family, value: outermost, end: outermost, is_major: true })
  for value in majors {
    for family in Family.all { add_block(edit lines, family, [value], true, min_gap) }
  }

  for subdivision in subdivisions {
    for family in Family.all {
      var values = List<F64>()
      for hundredths in subdivision.from + subdivision.step..subdivision.to by subdivision.step {
        value = F64(hundredths) / 100.0
        if not lines.any(line => line.family == family and line.value == value) {
          values.push(value)
        }
      }

      add_block(edit lines, family, values, false, min_gap)
    }
  }

  lines
}
