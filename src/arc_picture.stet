// Draws the path by which the two parts carry one measurement toward the center.
import markup
import ./canvas { x, xy, y }
import ./complex { Complex }
import ./network { Pair }
import ./study { Study }

// Even a full turn around the rim then stays within a fifth of a pixel of the true circle.
const steps = 120

const arrow_pixels = 14.0
const badge_offset_pixels = 19.0

// Returns a step of one pixel from one point toward another, or none if they're the same point.
fn heading(from: Complex, to: Complex) -> Complex? {
  distance = (to - from).magnitude()
  if distance > 0.0 { (to - from) / (distance * canvas.radius) } else { none }
}

// An arc that's shorter than an arrowhead gets none.
fn arrowhead(points: [Complex]) -> Html {
  tip = points[steps]
  base = points.last_where(point => (tip - point).magnitude() * canvas.radius >= arrow_pixels)
    else return ""
  back = (heading(tip, base) else panic("the base is away from the tip")) * arrow_pixels
  across = back * complex.imaginary(0.4)
  "<polygon class='arrow' points='{xy(tip)} {xy(tip + back + across)} {xy(tip + back - across)}'/>"
}

// Returns the places on either side of an arc's middle.
fn sides(points: [Complex]) -> [Complex; 2] {
  middle = points[steps / 2]
  along = heading(middle, points[steps / 2 + 1]) else complex.one / canvas.radius
  aside = along * complex.imaginary(badge_offset_pixels)
  [middle + aside, middle - aside]
}

// The badges go as far apart as they can, since the second arc may run back along the first.
fn badge_places(first: [Complex], second: [Complex]) -> (Complex, Complex) {
  choices = sides(first).flat_map(place => sides(second).map(other => (place, other)))
  choices.max_by(((place, other)) => (place - other).magnitude()) else panic("there are four")
}

// The numbered disc that ties a part's arc to its symbol in the circuit.
pub fn badge(number: Int, center_x: Str, center_y: Str) -> Html {
  """
    <circle class="badge" cx="{center_x}" cy="{center_y}" r="10"/>
    <text class="number" x="{center_x}" y="{center_y}" dy="4.5">{number}</text>
    """
}

fn draw_arc(number: Int, points: [Complex], badge_place: Complex) -> Html {
  """
    <g class="part{number}">
    <polyline class="arc" points="{points.map(xy).join(" ")}"/>
    {arrowhead(points)}
    {badge(number, x(badge_place), y(badge_place))}
    </g>
    """
}

pub fn draw(found: Study, pair: Pair) -> Html {
  (first, second) = pair.arcs(found.middle_sample(), found.measured.reference_ohms, steps)
  (first_badge, second_badge) = badge_places(first, second)
  "{draw_arc(1, first, first_badge)}\n{draw_arc(2, second, second_badge)}"
}
