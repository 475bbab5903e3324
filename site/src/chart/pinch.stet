// A finger may land anywhere on the page, so the chart's own handlers can't count them.
import browser
import ./gesture

// This is heard just after the finger's own press, so it doesn't matter which finger is on the
// chart.
pub fn listen() {
  document.on_touchstart(
    event => if event.touches.size > 1 { gesture.give_way_to_a_pinch() },
    passive: true,
  )
}
