// Draws the column beside the chart: the advice, the circuit, the figures and the key.
import markup
import unicode/wrapping
import ./arc_picture { badge }
import ./schematic
import ./study { Study, Worst }
import ./units
import ./warnings
import ./wording

const left = 955
const top = 50
const line_height = 21
const section_gap = 22

// A warning's lines are closer than the others, so that four warnings fit with gaps between them.
const warning_line_height = 18
const warning_gap = 8

// The viewer picks the font, so this leaves room for a wide one.
const line_characters = 42.0

// Stacks blocks from the top down. Each is drawn with its own top left corner at 0,0.
type Column { blocks: List<Html> = [], bottom: Int = top }

fn Column.add(edit self, height: Int, block: Html) {
  @blocks.push("<g transform='translate({left},{@bottom})'>{block}</g>\n")
  @bottom += height
}

fn Column.add_gap(edit self) { @bottom += section_gap }

fn Column.add_paragraph(edit self, class: Str, text: Str, spacing: Int = line_height) {
  for line in wrapping.at_spaces(text, line_characters, word => F64(word.char_count())) {
    @add(spacing, "<text class='{class}' y='15'>{line}</text>")
  }
}

fn Column.add_warning(edit self, warning: Str) {
  @add_paragraph("warning", warning, warning_line_height)
  @bottom += warning_gap
}

// One column of the table of figures, which is blank if there's no `worst`.
data Figures { class: Text, heading: Text, right: Int, worst: Worst? }

fn figures_of(found: Study) -> List<Figures> {
  (bare, matched) = (found.worst(none), found.pair().map(pair => found.worst(pair)))
  pair = found.inexact_pair() else return [
    Figures { class: "bare", heading: "Bare", right: 215, worst: bare },
    Figures { class: "matched", heading: "Matched", right: 320, worst: matched },
  ]

  [
    Figures { class: "bare", heading: "Bare", right: 164, worst: bare },
    Figures { class: "matched", heading: "Matched", right: 246, worst: matched },
    Figures { class: "limits", heading: "Limits", right: 320, worst: found.judged(pair).worst },
  ]
}

fn Column.add_row(
  edit self,
  class: Str,
  label: Str,
  columns: [Figures],
  cell: fn(Str, Worst) -> Text,
) {
  cells: List<Html> = columns.map(column => {
    text = column.worst.map(worst => cell(column.heading, worst)) else ""
    "\n<text class=\"{class} cell {column.class}\" x=\"{column.right}\" y=\"15\">{text}</text>"
  })

  @add(line_height + 5, "<text class=\"{class}\" y=\"15\">{label}</text>{cells}")
}

fn Column.add_figures(edit self, columns: [Figures]) {
  @add_row("strong", "Worst in band", columns, (heading, _) => heading)
  @add(6, "<path class='major' d='M0,-2 h320'/>")
  @add_row("plain", "Reflection", columns, (_, worst) => wording.reflection(worst))
  @add_row("plain", "SWR", columns, (_, worst) => wording.swr(worst))
  @add_row("plain", "Return loss", columns, (_, worst) => wording.return_loss(worst))
}

fn Column.add_key_entry(edit self, class: Str, swatch: Html, meaning: Str) {
  @add(line_height + 5, "<g class='{class}'>{swatch}</g><text x='56' y='15'>{meaning}</text>")
}

fn Column.add_key(edit self, found: Study) {
  sweep: Html = "<path class='sweep' d='M0,10 h44'/>"
  @add_key_entry("bare", sweep, "Bare sweep")
  if found.pair() is not none { @add_key_entry("matched", sweep, "Matched sweep") }

  band: Html = """
    <path class="band" d="M5,10 h34"/>
    <circle class="low" cx="5" cy="10" r="4.5"/><circle class="high" cx="39" cy="10" r="4.5"/>
    """
  @add_key_entry("neutral", band, "The band, from low to high")
  @add_key_entry("neutral", "<path class='worst' d='M0,10 h44'/>", "Worst reflection in the band")

  if found.inexact_pair() is not none {
    @add_key_entry("limits", "<path class='corner' d='M0,10 h44'/>", "The band at the limits")
    @add_key_entry(
      "limits",
      "<path class='judged' d='M0,10 h44'/>",
      "Worst reflection at the limits",
    )
  }

  if found.pair() is not none {
    badges: Html = """
      <g class="part1">{badge(1, "10", "10")}</g><g class="part2">{badge(2, "34", "10")}</g>
      """
    @add_key_entry("neutral", badges, "Arcs at {units.format(found.middle_sample().hertz, "Hz")}")
  }
}

// Returns the blocks, and how far down the picture they reach.
pub fn draw(found: Study) -> (List<Html>, Int) {
  var column = Column {}
  column.add(36, "<text class='title' y='22'>Antenna match</text>")
  column.add_paragraph("quiet", wording.band(found))
  if found.left_out() is some(left_out) {
    // The count gets its own line, or it could wrap as "4 measurements left".
    column.add_paragraph("quiet", "Span: {left_out.span},")
    column.add_paragraph("quiet", wording.count_left_out(left_out))
  }

  column.add_paragraph(
    "quiet",
    "The grid is in ohms, centered on {units.format(found.measured.reference_ohms, "Ω")}.",
  )
  column.add_gap()
  column.add_paragraph("strong", wording.advice(found))
  column.add_gap()
  if found.pair() is some(pair) { column.add(schematic.height(pair), schematic.draw(pair)) }
  column.add_figures(figures_of(found))
  column.add_gap()
  column.add_key(found)
  column.add_gap()
  for warning in warnings.of(found) { column.add_warning(warning) }
  (take column.blocks, column.bottom)
}
