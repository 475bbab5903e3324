// A finger may land anywhere on the page, so the chart's own handlers can't count them.
import browser
import ../state/press

// This is heard just after the finger's own press, so it doesn't matter which finger is on the
// chart.
pub fn listen() {
  document.on_touchstart(event => if event.touches.size > 1 { give_way() }, passive: true)
}

// A drag that's under way stays with its finger. Any other press ends, and the browser can zoom.
fn give_way() {
  if press.current is some(held) and held.to is none { press.end() }
}
