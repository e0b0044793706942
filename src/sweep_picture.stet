// Draws a sweep on the chart.
import markup
import ./canvas { pixels, x, xy, y }
import ./complex { Complex }
import ./network { Pair }
import ./study { Study }
import ./sweep { Sample }

// Noise can put a measurement a little outside the rim. One beyond this would be drawn over the
// labels, so it leaves a break in the trace.
const max_drawn_reflection = 1.05

fn is_drawn(point: Complex) -> Bool { point.magnitude() <= max_drawn_reflection }

fn outline(points: [Complex]) -> Text {
  var steps = List<Text>(), is_joined = false
  for point in points {
    if is_drawn(point) {
      // The line to itself makes a point with no neighbors show as a dot.
      if not is_joined { steps.push("M{xy(point)}") }
      steps.push("L{xy(point)}")
    }

    is_joined = is_drawn(point)
  }

  steps.dedup()
  steps.join(" ")
}

fn marker(class: Str, point: Complex) -> Html {
  if not is_drawn(point) { return "" }
  "<circle class='{class}' cx='{x(point)}' cy='{y(point)}' r='4.5'/>"
}

// Draws the circle of all the points that reflect this much, if it's inside the rim.
fn ring(class: Str, reflection: F64) -> Html {
  if reflection >= 1.0 { return "" }
  center = complex.imaginary(0.0)
  "<circle class='{class}' cx='{x(center)}' cy='{y(center)}' r='{pixels(canvas.radius * reflection)}'/>"
}

fn reflections(found: Study, pair: Pair?, samples: [Sample]) -> List<Complex> {
  samples.map(sample => network.seen_reflection(pair, sample, found.measured.reference_ohms))
}

// Measurements that were left out between the span and the band leave a break too.
fn sweep_outline(found: Study, pair: Pair?) -> Text {
  stretches = found.measured.samples.split_where(sample => found.is_left_out(sample))
  stretches
    .map(stretch => outline(reflections(found, pair, stretch)))
    .filter(steps => not steps.is_empty())
    .join(" ")
}

// Draws the sweep that the radio sees with this pair fitted, or with none.
pub fn draw(found: Study, pair: Pair?) -> Html {
  in_band = reflections(found, pair, found.in_band)
  """
    <g class="{if pair is none { "bare" } else { "matched" }}">
    {ring("worst", found.worst(pair).reflection)}
    <path class="sweep" d="{sweep_outline(found, pair)}"/>
    <path class="band" d="{outline(in_band)}"/>
    {marker("low", in_band[0])}
    {marker("high", in_band[in_band.size - 1])}
    </g>
    """
}

// Draws the band at each combination of the pair's limits, and the circle that holds them all.
pub fn draw_limits(found: Study, pair: Pair) -> Html {
  traces: List<Html> = network.corners.filter(corner => pair.has_corner(corner)).map(corner => {
    "<path class='corner' d='{outline(reflections(found, pair.at(corner), found.in_band))}'/>\n"
  })

  """
    <g class="limits">
    {traces}{ring("judged", found.judged(pair).worst.reflection)}
    </g>
    """
}
