// Draws the path by which the two parts carry one measurement toward the center.
import markup
import ./canvas { x, xy, y }
import ./complex { Complex }
import ./network { Pair }
import ./study { Study }

// Even a full turn around the rim then stays within a fifth of a pixel of the true circle.
const steps = 120

const arrow_pixels = 14.0
const badge_offset_pixels = 19.0

// Returns a step of one pixel from one point toward another, or none if they're the same point.
fn heading(from: Complex, to: Complex) -> Complex? {
  distance = (to - from).magnitude()
  if distance > 0.0 { (to - from) / (distance * canvas.radius) } else { none }
}

// An arc that's shorter than an arrowhead gets none.
fn arrowhead(points: [Complex]) -> Html {
  tip = points[steps]
  base = points.last_where(point => (tip - point).magnitude() * canvas.radius >= arrow_pixels)
    else return ""
  back = (heading(tip, base) else panic("the base is away from the tip")) * arrow_pixels
  across = back * complex.imaginary(0.4)
  "<polygon class='arrow' points='{xy(tip)} {xy(tip + back + across)} {xy(tip + back - across)}'/>"
}

// Returns a place beside the middle of an arc, on the side that's farther from the other arc.
fn badge_place(points: [Complex], other: [Complex]) -> Complex {
  middle = points[steps / 2]
  along = heading(middle, points[steps / 2 + 1]) else complex.one / canvas.radius
  aside = along * complex.imaginary(badge_offset_pixels)
  away = middle - other[steps / 2]
  if (away + aside).magnitude() > (away - aside).magnitude() {
    middle + aside
  } else {
    middle - aside
  }
}

// The numbered disc that ties a part's arc to its symbol in the circuit.
pub fn badge(number: Int, center_x: Str, center_y: Str) -> Html {
  """
    <circle class="badge" cx="{center_x}" cy="{center_y}" r="10"/>
    <text class="number" x="{center_x}" y="{center_y}" dy="4.5">{number}</text>
    """
}

fn draw_arc(number: Int, points: [Complex], other: [Complex]) -> Html {
  place = badge_place(points, other)
  """
    <g class="part{number}">
    <polyline class="arc" points="{points.map(xy).join(" ")}"/>
    {arrowhead(points)}
    {badge(number, x(place), y(place))}
    </g>
    """
}

pub fn draw(found: Study, pair: Pair) -> Html {
  (first, second) = pair.arcs(found.middle_sample(), found.measured.reference_ohms, steps)
  "{draw_arc(1, first, second)}\n{draw_arc(2, second, first)}"
}
