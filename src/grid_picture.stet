// Draws the grid and its labels.
import markup
import ./canvas { pixels, x, xy, y }
import ./complex { Complex, one }
import ./grid { Line }
import ./units { Quantity }

const min_gap_pixels = 6.0

fn mirrored(point: Complex) -> Complex { Complex { re: point.re, im: -point.im } }

// Each half of a line turns through less than half a circle, so it's always SVG's smaller arc.
fn outline(line: Line) -> Text {
  (start, end) = (line.point(0.0), line.point(line.end))
  radius = pixels(canvas.radius * line.radius())
  (upper_turn, lower_turn) = if line.family is :resistance { (1, 0) } else { (0, 1) }
  "M{xy(start)} A{radius},{radius} 0 0 {upper_turn} {xy(end)}"
    + " M{xy(mirrored(start))} A{radius},{radius} 0 0 {lower_turn} {xy(mirrored(end))}"
}

// Rounds to two places, or to as many more as it takes to keep four digits.
fn ohms_text(normalized: F64, reference_ohms: Quantity) -> Text {
  ohms = normalized * reference_ohms
  places = (3.0 - ohms.log10().floor()).to_int_clamped(2, 100)
  ohms.to_fixed(places).without_trailing_zeros()
}

fn labels(line: Line, reference_ohms: Quantity) -> Html {
  ohms = ohms_text(line.value, reference_ohms)
  start = line.point(0.0)
  match line.family {
    // The labels run up from the axis, since the last few lines are too close for level ones.
    :resistance => """
      <text class="ohms inside" transform="translate({xy(start)}) rotate(-90)" x="5" y="-4">{ohms}</text>
      """
    :reactance => {
      above = start * 1.025
      below = mirrored(above)
      anchor = if start.re < -0.1 { "end" } else if start.re > 0.1 { "start" } else { "middle" }
      lift = 6.0 * start.im
      """
        <text class="ohms" x="{x(above)}" y="{y(above)}" dy="{pixels(4.0 - lift)}" text-anchor="{anchor}">+j{ohms}</text>
        <text class="ohms" x="{x(below)}" y="{y(below)}" dy="{pixels(4.0 + lift)}" text-anchor="{anchor}">−j{ohms}</text>
        """
    }
  }
}

pub fn draw(reference_ohms: Quantity) -> Html {
  lines = grid.lay_out(min_gap_pixels / canvas.radius)
  (majors, minors) = (lines.filter(line => line.is_major), lines.filter(line => not line.is_major))
  center = complex.imaginary(0.0)
  """
    <circle class="disc" cx="{x(center)}" cy="{y(center)}" r="{pixels(canvas.radius)}"/>
    <path class="minor" d="{minors.map(outline).join("\n")}"/>
    <path class="major" d="{majors.map(outline).join("\n")}"/>
    <path class="major" d="M{xy(-one)} L{xy(one)}"/>
    <circle class="center" cx="{x(center)}" cy="{y(center)}" r="2.5"/>
    {majors.map(line => labels(line, reference_ohms))}
    <text class="ohms" x="{x(-one)}" y="{y(-one)}" dx="-10" dy="4" text-anchor="end">short</text>
    <text class="ohms" x="{x(one)}" y="{y(one)}" dx="10" dy="4">open</text>
    """
}
