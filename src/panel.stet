// Draws the column beside the chart: the advice, the circuit, the figures and the key.
import markup
import unicode/wrapping
import ./arc_picture { badge }
import ./schematic
import ./study { Study, Worst }
import ./units
import ./warnings
import ./wording

const left = 955
const top = 50
const line_height = 21
const section_gap = 22

// A warning's lines are closer than the others, so that four warnings fit with gaps between them.
const warning_line_height = 18
const warning_gap = 8

// The viewer picks the font, so this leaves room for a wide one.
const line_characters = 42.0

// Stacks blocks from the top down. Each is drawn with its own top left corner at 0,0.
type Column { blocks: List<Html> = [], bottom: Int = top }

fn Column.add(edit self, height: Int, block: Html) {
  @blocks.push("<g transform='translate({left},{@bottom})'>{block}</g>\n")
  @bottom += height
}

fn Column.add_gap(edit self) { @bottom += section_gap }

fn Column.add_paragraph(edit self, class: Str, text: Str, spacing: Int = line_height) {
  for line in wrapping.at_spaces(text, line_characters, word => F64(word.char_count())) {
    @add(spacing, "<text class='{class}' y='15'>{line}</text>")
  }
}

fn Column.add_warning(edit self, warning: Str) {
  @add_paragraph("warning", warning, warning_line_height)
  @bottom += warning_gap
}

// One column of the table of figures, which is blank if there's no `worst`. Its empty cells are
// still written, to keep the SVG's bytes.
data Figures { class: Text, heading: Text, worst: Worst? }

fn figures_of(found: Study) -> List<Figures> {
  matched = found.pair().map(pair => found.worst(pair))
  var columns: List<Figures> = [
    Figures { class: "bare", heading: "Bare", worst: found.worst(none) },
    Figures { class: "matched", heading: "Matched", worst: matched },
  ]

  if found.inexact_pair() is some(pair) {
    columns.push(Figures { class: "limits", heading: "Limits", worst: found.judged(pair).worst })
  }

  columns
}

const table_width = 320

// Cells are aligned on their right edges. No one spacing gives both of these sets, so they're
// listed to keep the SVG's bytes.
const edges_of_two_columns: List<Int> = [215, table_width]
const edges_of_three_columns: List<Int> = [164, 246, table_width]

fn Column.add_row(edit self, class: Str, label: Str, columns: [Figures], texts: [Text]) {
  require texts.size == columns.size

  edges = if columns.size == 2 { edges_of_two_columns } else { edges_of_three_columns }
  cells: List<Html> = List.filled_by(columns.size, at => {
    "\n<text class=\"{class} cell {columns[at].class}\" x=\"{edges[at]}\" y=\"15\">{texts[at]}</text>"
  })

  @add(line_height + 5, "<text class=\"{class}\" y=\"15\">{label}</text>{cells}")
}

fn Column.add_headings(edit self, columns: [Figures]) {
  headings: List<Text> =
    columns.map(column => if column.worst is none { "" } else { column.heading })
  @add_row("strong", "Worst in band", columns, headings)
  @add(6, "<path class='major' d='M0,-2 h{table_width}'/>")
}

fn Column.add_figure(edit self, label: Str, columns: [Figures], spell: fn(Worst) -> Text) {
  @add_row("plain", label, columns, columns.map(column => column.worst.map(spell) else ""))
}

fn Column.add_table(edit self, columns: [Figures]) {
  @add_headings(columns)
  @add_figure("Reflection", columns, wording.reflection)
  @add_figure("SWR", columns, wording.swr)
  @add_figure("Return loss", columns, wording.return_loss)
}

fn Column.add_key_entry(edit self, class: Str, swatch: Html, meaning: Str) {
  @add(line_height + 5, "<g class='{class}'>{swatch}</g><text x='56' y='15'>{meaning}</text>")
}

fn Column.add_key(edit self, found: Study) {
  sweep: Html = "<path class='sweep' d='M0,10 h44'/>"
  @add_key_entry("bare", sweep, "Bare sweep")
  if found.pair() is not none { @add_key_entry("matched", sweep, "Matched sweep") }

  band: Html = """
    <path class="band" d="M5,10 h34"/>
    <circle class="low" cx="5" cy="10" r="4.5"/><circle class="high" cx="39" cy="10" r="4.5"/>
    """
  @add_key_entry("neutral", band, "The band, from low to high")
  @add_key_entry("neutral", "<path class='worst' d='M0,10 h44'/>", "Worst reflection in the band")

  if found.inexact_pair() is not none {
    @add_key_entry("limits", "<path class='corner' d='M0,10 h44'/>", "The band at the limits")
    @add_key_entry(
      "limits",
      "<path class='judged' d='M0,10 h44'/>",
      "Worst reflection at the limits",
    )
  }

  if found.pair() is not none {
    badges: Html = """
      <g class="part1">{badge(1, "10", "10")}</g><g class="part2">{badge(2, "34", "10")}</g>
      """
    @add_key_entry("neutral", badges, "Arcs at {units.format(found.middle_sample().hertz, "Hz")}")
  }
}

// Returns the blocks, and how far down the picture they reach.
pub fn draw(found: Study) -> (List<Html>, Int) {
  var column = Column {}
  column.add(36, "<text class='title' y='22'>Antenna match</text>")
  column.add_paragraph("quiet", wording.band(found))
  if found.left_out() is some(left_out) {
    // The count gets its own line, or it could wrap as "4 measurements left".
    column.add_paragraph("quiet", "Span: {left_out.span},")
    column.add_paragraph("quiet", wording.count_left_out(left_out))
  }

  column.add_paragraph(
    "quiet",
    "The grid is in ohms, centered on {units.format(found.measured.reference_ohms, "Ω")}.",
  )
  column.add_gap()
  column.add_paragraph("strong", wording.advice(found))
  column.add_gap()
  if found.pair() is some(pair) { column.add(schematic.height(pair), schematic.draw(pair)) }
  column.add_table(figures_of(found))
  column.add_gap()
  column.add_key(found)
  column.add_gap()
  for warning in warnings.of(found) { column.add_warning(warning) }
  (take column.blocks, column.bottom)
}
