// Puts the whole picture together.
import markup
import ./arc_picture
import ./canvas { width }
import ./grid_picture
import ./panel
import ./report
import ./study { Study }
import ./sweep_picture

const style: Html = embed "style.html"

// This is apart from the rest, so that a chart of exact parts has nothing of tolerances in it.
// One style sheet would look the same, but would change that SVG's bytes.
const limits_style: Html = embed "limits_style.html"

// Returns the text of an SVG file.
pub fn draw(found: Study) -> Text {
  matched: Html = if found.pair() is some(pair) {
    "{arc_picture.draw(found, pair)}\n{sweep_picture.draw(found, pair)}"
  } else {
    ""
  }

  limits: Html = if found.inexact_pair() is some(pair) {
    "{limits_style}{sweep_picture.draw_limits(found, pair)}\n"
  } else {
    ""
  }

  // With the limits or a span, and several warnings, the panel can outgrow the usual height.
  (blocks, bottom) = panel.draw(found)
  height = max(canvas.height, bottom)
  picture: Html = """
    <svg xmlns="http://www.w3.org/2000/svg" width="{width}" height="{height}" viewBox="0 0 {width} {height}">
    <title>Smith chart for {found.band.text()}</title>
    <desc>{report.of(found)}</desc>
    {style}
    <rect class="paper" width="{width}" height="{height}"/>
    {grid_picture.draw(found.measured.reference_ohms)}
    {sweep_picture.draw(found, none)}
    {limits}{matched}
    {blocks}
    </svg>

    """

  picture.xml()
}
