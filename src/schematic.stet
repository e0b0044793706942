// Draws the matching circuit, with the antenna on the left and the radio on the right.
import markup
import ./arc_picture { badge }
import ./network { Element, Pair }
import ./stock { Kind, Part }

const label_line_height = 17

// Tolerances go on a line of their own, below the values.
fn tolerance_room(pair: Pair) -> Int {
  if pair.is_exact() { 0 } else { label_line_height }
}

pub fn height(pair: Pair) -> Int { 165 + tolerance_room(pair) }

// The parts are centered on these, along a wire at y = 60.
const first_x = 110
const second_x = 220

// Each symbol runs from x = -28 to 28, with its leads.
table symbol(kind: Kind) -> Str {
  :coil      => "M-28,0 h8 a5,7 0 0 1 10,0 a5,7 0 0 1 10,0 a5,7 0 0 1 10,0 a5,7 0 0 1 10,0 h8"
  :capacitor => "M-28,0 h24 m0,-12 v24 m8,0 v-24 m0,12 h24"
}

// This many characters fit between the parts' centers at the usual size, even in a wide font.
const label_characters = 9
const label_font_size = 15.0

// A longer line is set smaller, so that it can't reach the other part's or the antenna.
fn fitted_line(text: Str, y: Int) -> Html {
  size = label_font_size * F64(label_characters) / F64(max(text.char_count(), label_characters))
  "<text class='value' y='{y}' style='font-size: {size.round_to(2)}px'>{text}</text>"
}

fn label(part: Part, room: Int) -> Html {
  if room == 0 and part.value_text().char_count() <= label_characters {
    return "<text class=\"value\" y=\"-22\">{part.value_text()}</text>"
  }

  value = fitted_line(part.value_text(), -22 - room)
  if part.tolerance is some(tolerance) {
    "{value}\n{fitted_line(tolerance.label, -22)}"
  } else {
    value
  }
}

fn draw_element(number: Int, element: Element, x: Int, room: Int) -> Html {
  outline = symbol(element.part.kind)
  body: Html = match element.placement {
    :series => "<path class='symbol' d='{outline}'/>"
    :parallel => """
      <path class="wire" d="M-28,0 h56 M0,0 v8 M0,64 v6 m-12,0 h24 m-20,5 h16 m-12,5 h8"/>
      <circle class="joint" r="3"/>
      <path class="symbol" transform="translate(0,36) rotate(90)" d="{outline}"/>
      """
  }

  """
    <g class="part{number}" transform="translate({x},60)">
    {body}
    {badge(number, "0", "{-51 - room}")}
    {label(element.part, room)}
    </g>
    """
}

pub fn draw(pair: Pair) -> Html {
  room = tolerance_room(pair)
  circuit: Html = """
    <path class="wire" d="M24,20 V60 H{first_x - 28} M10,20 h28 l-14,20 z"/>
    <path class="wire" d="M{first_x + 28},60 H{second_x - 28} M{second_x + 28},60 H296"/>
    <circle class="port" cx="301" cy="60" r="5"/>
    <text class="caption" x="24" y="82">antenna</text>
    <text class="caption" x="301" y="82">radio</text>
    {draw_element(1, pair.first, first_x, room)}
    {draw_element(2, pair.second, second_x, room)}
    """

  if room == 0 { circuit } else { "<g transform='translate(0,{room})'>{circuit}</g>" }
}
