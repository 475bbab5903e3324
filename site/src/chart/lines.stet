// The trains' lines while the chart is being drawn. What's shown and what a press can get both come
// from here, so they agree on where each departure time is.
import ../rules/ink { Drawn }
import ../state/drawing
import ../state/press
import ../state/session
import ./labels

// A line has the same position as its train has in `drawing.all`.
pub live at_rest = labels.label(drawing.saved_chart, session.season)

// A train that's being ruled comes after the rest, at this position.
pub live being_ruled = press.ruled.map(_ => @at_rest.size)

pub live shown = if press.ruled is some(train) {
  labels.label(drawing.all + [Drawn { train }], session.season)
} else if press.dragged is not none {
  labels.label(drawing.all, session.season)
} else {
  @at_rest
}
