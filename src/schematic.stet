// Draws the matching circuit, with the antenna on the left and the radio on the right.
import markup
import ./arc_picture { badge }
import ./network { Element, Pair }
import ./stock { Kind, Part }

// If either part has a tolerance, both values move up to make room for a line below them.
table Labels      | tolerance_room: Int {
  values_only     | 0
  with_tolerances | 17
}

fn labels_for(pair: Pair) -> Labels {
  if pair.is_exact() { :values_only } else { :with_tolerances }
}

pub fn height(pair: Pair) -> Int { 165 + labels_for(pair).tolerance_room }

// The parts are centered on these, along a wire at y = 60.
const first_x = 110
const second_x = 220

// Each symbol runs from x = -28 to 28, with its leads.
table symbol(kind: Kind) -> Str {
  :coil      => "M-28,0 h8 a5,7 0 0 1 10,0 a5,7 0 0 1 10,0 a5,7 0 0 1 10,0 a5,7 0 0 1 10,0 h8"
  :capacitor => "M-28,0 h24 m0,-12 v24 m8,0 v-24 m0,12 h24"
}

// This many characters fit between the parts' centers at the usual size, even in a wide font.
const label_characters = 9
const label_font_size = 15.0

// The baseline of a label's lowest line, from the wire.
const label_y = -22

// A longer line is set smaller, so that it can't reach the other part's or the antenna.
fn fitted_line(text: Str, y: Int) -> Html {
  size = label_font_size * F64(label_characters) / F64(max(text.char_count(), label_characters))
  "<text class='value' y='{y}' style='font-size: {size.round_to(2)}px'>{text}</text>"
}

fn value_line(value: Str, labels: Labels) -> Html {
  y = label_y - labels.tolerance_room

  // A fitted line would look the same here. This form only stays to keep the SVG's bytes.
  if labels is :values_only and value.char_count() <= label_characters {
    return "<text class=\"value\" y=\"{y}\">{value}</text>"
  }

  fitted_line(value, y)
}

fn label(part: Part, labels: Labels) -> Html {
  value = value_line(part.value_text(), labels)
  tolerance = part.tolerance else return value
  "{value}\n{fitted_line(tolerance.label, label_y)}"
}

fn draw_element(number: Int, element: Element, x: Int, labels: Labels) -> Html {
  outline = symbol(element.part.kind)
  body: Html = match element.placement {
    :series => "<path class='symbol' d='{outline}'/>"
    :parallel => """
      <path class="wire" d="M-28,0 h56 M0,0 v8 M0,64 v6 m-12,0 h24 m-20,5 h16 m-12,5 h8"/>
      <circle class="joint" r="3"/>
      <path class="symbol" transform="translate(0,36) rotate(90)" d="{outline}"/>
      """
  }

  """
    <g class="part{number}" transform="translate({x},60)">
    {body}
    {badge(number, "0", "{-51 - labels.tolerance_room}")}
    {label(element.part, labels)}
    </g>
    """
}

pub fn draw(pair: Pair) -> Html {
  labels = labels_for(pair)
  circuit: Html = """
    <path class="wire" d="M24,20 V60 H{first_x - 28} M10,20 h28 l-14,20 z"/>
    <path class="wire" d="M{first_x + 28},60 H{second_x - 28} M{second_x + 28},60 H296"/>
    <circle class="port" cx="301" cy="60" r="5"/>
    <text class="caption" x="24" y="82">antenna</text>
    <text class="caption" x="301" y="82">radio</text>
    {draw_element(1, pair.first, first_x, labels)}
    {draw_element(2, pair.second, second_x, labels)}
    """

  // A group that moved the circuit by 0 would look the same. It's left out to keep the SVG's bytes.
  if labels is :values_only { return circuit }
  "<g transform='translate(0,{labels.tolerance_room})'>{circuit}</g>"
}
